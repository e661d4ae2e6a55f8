import ./state { Employee, Reset }

fn add_reset(edit state: State, person: Str, id: Str) {
  state.resets.insert((person, id), Reset { by: "hana", at: Moment.epoch() })
}

// Flo, whose account is "m2", was hired at time 2. Pat's code for her was saved with no id.
fn older_code_works(pat_reset_at: Text?, flo_reset_at: Text?) -> Bool {
  var state = State {}
  state.employees.insert("pat", Employee { name: "Pat", is_personnel: true })
  state.employees.insert("m2", Employee { name: "Flo", invited_by: "pat" })
  if pat_reset_at is some(id) { add_reset(edit state, "pat", id) }
  if flo_reset_at is some(id) { add_reset(edit state, "m2", id) }
  check_invitation(state, "m2") catch _ { return false }
  true
}

test older_code_works {
  none, none => true
  "1", none  => true
  "3", none  => false
  "3", "4"   => true
  "5", "4"   => false
}
