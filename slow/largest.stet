// Reaches every limit at once, which takes about a minute. Run it in an empty folder, with the
// built server's path in PROGRAM, a free port in PORT, and that port's address in URL.
import ../test/support/company
import ../test/support/load

fn main() {
  load.run(item_count: company.max_items, conflicts_each: 50, long_skills_each: 39)
}
