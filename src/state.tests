test is_lower_and_trimmed {
  "tax law"  => true
  "français" => true
  "SQL"      => false
  "État"     => false
  "sql "     => false
}
