// Tests of invitations. resets.tests has those of resets, and codes.tests has a model of both.
import server/scenarios { day, wait }
import ./scenes { hire_personnel, invite, log_in, refusal, reinvite, set_personnel, with_server }

with scenarios

test "an expired code can be replaced, but not once its owner has joined" {
  with_server(() => {
    hana = log_in("hana")
    first = invite(hana, "ann")
    wait(day * 8)
    expect refusal(scenes.join("ann", first.text_at("code"))) == "403 bad_code"

    id = first.text_at("id")
    expect scenes.join("ann", reinvite(hana, id).text_at("code")).status() == 204
    expect refusal(reinvite(hana, id)) == "409 joined"
  })
}

test "an invitation ends when its sender leaves personnel" {
  with_server(() => {
    hana = log_in("hana")
    pat = hire_personnel(hana, "pat")
    invited = invite(pat, "ann")
    code = invited.text_at("code")
    set_personnel(hana, pat, false)
    expect refusal(scenes.join("ann", code)) == "403 bad_code"

    // A new invitation doesn't bring the old code back.
    renewed = reinvite(hana, invited.text_at("id"))
    expect refusal(scenes.join("ann", code)) == "403 bad_code"
    expect scenes.join("ann", renewed.text_at("code")).status() == 204
  })
}

fn put_reset(edit state: State, person: Str, id: Str) {
  state.resets.insert((person, id), Reset { by: "hana", at: Moment.epoch() })
}

// Flo, whose account is "m2", was hired at time 2. Pat's code for her was saved with no id.
fn older_code_works(pat_reset_at: Text?, flo_reset_at: Text?) -> Bool {
  var state = State {}
  state.employees.insert("pat", Employee { name: "Pat", is_personnel: true })
  state.employees.insert("m2", Employee { name: "Flo", invited_by: "pat" })
  if pat_reset_at is some(id) { put_reset(edit state, "pat", id) }
  if flo_reset_at is some(id) { put_reset(edit state, "m2", id) }
  check_sender(state, "m2") catch _ { return false }
  true
}

test older_code_works {
  none, none => true
  "1", none  => true
  "3", none  => false
  "3", "4"   => true
  "5", "4"   => false
}
