// These tests break each rule in rules.stet on purpose. The routes never do, so nothing else would
// notice if a rule were weakened or removed.
import ./states { add_clearance, add_conflict, add_departure }

fn duty(owner: Str) -> Item {
  Item { about: Description { name: "Duty", kind: :signing_duty }, owner }
}

// Hana is in personnel, and Mia manages Ann, who pays the bills. Lee is leaving, and still signs
// the orders. Gus has gone.
fn company() -> State {
  var state = State {}
  state.employees.insert("hana", Employee { name: "Hana", is_personnel: true })
  state.employees.insert("mia", Employee { name: "Mia" })
  state.employees.insert("ann", Employee { name: "Ann", manager: "mia" })
  state.items.insert("pay", duty("ann"))
  state.employees.insert("lee", Employee { name: "Lee", manager: "mia" })
  state.items.insert("sign", duty("lee"))
  add_departure(edit state, "lee")
  state.employees.insert("gus", Employee { name: "Gus" })
  add_departure(edit state, "gus")
  add_clearance(edit state, "gus")
  state
}

// Returns the name of the first rule that `user_id` would break by this edit, or "" if none.
fn broken_rule(user_id: Str, make_edit: fn(edit State)) -> Text {
  broken_rule_after(_ => {}, user_id, make_edit)
}

fn broken_rule_after(set_up: fn(edit State), user_id: Str, make_edit: fn(edit State)) -> Text {
  var before = company()
  set_up(edit before)
  var after = copy before, tx = saved_state.fake_tx(user_id, Moment.epoch())
  make_edit(edit after)
  saved_state.run_rules(before, after, edit tx)
  if tx.broken_rule is some(failure) { "{failure.text()}" } else { "" }
}

fn broken_rule_by_leaving_personnel(make_edit: fn(edit State)) -> Text {
  broken_rule_after(state => add_departure(edit state, "hana"), "hana", make_edit)
}

test "an employee is never removed" {
  expect broken_rule("hana", state => state.employees.remove("ann"))
    == "an employee is never removed"
}

test "only staying personnel add or edit an employee" {
  rule = "only staying personnel add or edit an employee"
  promoted = Employee { name: "Ann", is_personnel: true }
  expect broken_rule("hana", state => state.employees.put("ann", promoted)) == ""
  expect broken_rule(each("ann", "mia", ""), state => state.employees.put("ann", promoted)) == rule
  expect broken_rule("eve", state => state.employees.put("eve", promoted)) == rule
  expect broken_rule_by_leaving_personnel(state => {
    state.employees.put(each("eve", "ann", "hana"), promoted)
  }) == rule
}

test "an item's owner works here" {
  expect broken_rule("hana", state => state.items.insert("audit", duty("mia"))) == ""
  expect broken_rule("hana", state => state.items.insert("audit", duty(each("nobody", "gus"))))
    == "an item's owner works here"
}

test "only personnel add, edit or remove an item" {
  rule = "only personnel add, edit or remove an item"
  expect broken_rule("mia", state => state.items.insert("audit", duty("mia"))) == rule
  expect broken_rule("mia", state => {
    _ = state.items.update("pay", item => { item.about.effort = 9 })
  }) == rule
}

fn broken_rule_once_hana_has_keys(make_edit: fn(edit State)) -> Text {
  broken_rule_after(state => state.items.insert("keys", duty("hana")), "hana", make_edit)
}

test "nobody edits or removes an item that they own" {
  (id, expected) = each(("pay", ""), ("keys", "nobody edits or removes an item that they own"))
  expect broken_rule_once_hana_has_keys(state => state.items.remove(id)) == expected
  expect broken_rule_once_hana_has_keys(state => {
    _ = state.items.update(id, item => { item.about.effort = 9 })
  }) == expected
}

test "only personnel mark or lift a conflict" {
  expect broken_rule("hana", state => add_conflict(edit state, "pay", "audit")) == ""
  expect broken_rule("ann", state => add_conflict(edit state, "pay", "audit"))
    == "only personnel mark or lift a conflict"
}

test "a conflict is between two items, both ways" {
  pair = ("pay", each("pay", "audit"))
  expect broken_rule("hana", state => state.conflicts.put(pair, Conflict { marked_by: "hana" }))
    == "a conflict is between two items, both ways"
}

test "only the leaver or staying personnel record a resignation" {
  rule = "only the leaver or staying personnel record a resignation"
  expect broken_rule(each("ann", "hana"), state => add_departure(edit state, "ann")) == ""
  expect broken_rule("mia", state => add_departure(edit state, "ann")) == rule
  expect broken_rule_by_leaving_personnel(state => add_departure(edit state, "ann")) == rule
}

test "only a leaver who owns nothing is cleared" {
  expect broken_rule("hana", state => add_clearance(edit state, each("lee", "mia")))
    == "only a leaver who owns nothing is cleared"
}

test "a leaver who owns nothing is cleared at once" {
  expect broken_rule("mia", state => add_departure(edit state, "mia"))
    == "a leaver who owns nothing is cleared at once"
}

test "a leaver's record is never rewritten" {
  rule = "a leaver's record is never rewritten"
  expect broken_rule("hana", state => state.departures.remove("lee")) == rule
  renamed = Clearance { name: "Someone else", cleared_at: Moment.epoch() }
  expect broken_rule("hana", state => state.clearances.put("gus", renamed)) == rule
}

fn offer_to(edit state: State, id: Str, successor: Str) {
  _ = state.items.update(id, item => { item.offer = Offer { id: "offer", successor } })
}

test "nothing is offered to someone who is leaving" {
  rule = "nothing is offered or handed to someone who is leaving"
  expect broken_rule("mia", state => offer_to(edit state, "sign", "ann")) == ""
  expect broken_rule("mia", state => offer_to(edit state, "sign", each("lee", "gus", "nobody")))
    == rule
  expect broken_rule_after(
    state => offer_to(edit state, "sign", "ann"),
    "ann",
    state => add_departure(edit state, "ann"),
  ) == rule
}

test "nobody is offered conflicting duties" {
  rule = "nobody is offered or handed conflicting duties"
  expect broken_rule_after(
    state => add_conflict(edit state, "sign", "pay"),
    "mia",
    state => offer_to(edit state, "sign", "ann"),
  ) == rule
  expect broken_rule_after(
    state => offer_to(edit state, "sign", "ann"),
    "hana",
    state => add_conflict(edit state, "sign", "pay"),
  ) == rule
}

fn add_duties(edit state: State, owner: Str, count: Int) {
  for n in 0..count { state.items.insert("duty {n}", duty(owner)) }
}

test "nobody owns or is offered too many items" {
  (count, expected) = each((999, ""), (1_000, "nobody owns or is offered too many items"))
  expect broken_rule_after(
    state => add_duties(edit state, "mia", count),
    "mia",
    state => offer_to(edit state, "sign", "mia"),
  ) == expected
  expect broken_rule_after(
    state => offer_to(edit state, "sign", "mia"),
    "hana",
    state => add_duties(edit state, "mia", count),
  ) == expected
}

// Gives Lee's only item to a successor, with all that has to go with that.
fn move_to(edit state: State, successor: Str) {
  state.items.put("sign", duty(successor))
  add_clearance(edit state, "lee")
  state.handovers.put(("lee", "sign"), Handover {
    item_name: "Duty",
    kind: :signing_duty,
    successor,
    successor_name: successor,
    decision: :accepted,
    decided_by: successor,
    at: Moment.epoch(),
  })
}

fn broken_rule_once_offered(user_id: Str, make_edit: fn(edit State)) -> Text {
  broken_rule_after(state => offer_to(edit state, "sign", "ann"), user_id, make_edit)
}

test "a leaver's item moves only when it's accepted or settled" {
  rule = "a leaver's item moves only when it's accepted or settled"
  expect broken_rule_once_offered("ann", state => move_to(edit state, "ann")) == ""
  expect broken_rule_once_offered(each("lee", "hana"), state => move_to(edit state, "ann")) == rule
  expect broken_rule_once_offered("ann", state => move_to(edit state, "mia")) == rule
  expect broken_rule("ann", state => move_to(edit state, "ann")) == rule
  expect broken_rule("hana", state => state.items.remove("sign")) == rule
}

test "a handover is recorded for good, and the last one brings the clearance" {
  expect broken_rule_once_offered("ann", state => {
    move_to(edit state, "ann")
    state.handovers.clear()
  }) == "every handover is on the leaver's record"

  expect broken_rule_once_offered("ann", state => {
    move_to(edit state, "ann")
    state.clearances.remove("lee")
  }) == "a leaver who owns nothing is cleared at once"

  expect broken_rule_after(
    state => move_to(edit state, "ann"),
    "hana",
    state => state.handovers.remove(("lee", "sign")),
  ) == "a leaver's record is never rewritten"
}

test "a settlement is held to the same rules as an offer" {
  expect broken_rule("mia", state => move_to(edit state, "ann")) == ""
  expect broken_rule("mia", state => state.items.put("pay", duty("hana")))
    == "a leaver's item moves only when it's accepted or settled"
  expect broken_rule_after(
    state => add_departure(edit state, "ann"),
    "mia",
    state => move_to(edit state, "ann"),
  ) == "nothing is offered or handed to someone who is leaving"
  expect broken_rule_after(
    state => add_conflict(edit state, "sign", "pay"),
    "mia",
    state => move_to(edit state, "ann"),
  ) == "nobody is offered or handed conflicting duties"
}

fn add_reason(edit state: State, decliner: Str) {
  state.reasons.put(("sign", decliner), Reason { text: "Too busy", leavers: ["lee"] })
}

test "only an item's successor gives a reason, in their own name" {
  rule = "only an item's successor gives a reason, in their own name"
  expect broken_rule_once_offered("ann", state => add_reason(edit state, "ann")) == ""
  expect broken_rule_once_offered("mia", state => add_reason(edit state, each("ann", "mia")))
    == rule
}

fn broken_rule_once_declined(make_edit: fn(edit State)) -> Text {
  broken_rule_after(state => add_reason(edit state, "hana"), "mia", make_edit)
}

test "a reason is kept until its item is handed over, and no longer" {
  rule = "a reason is kept until its item is handed over, and no longer"
  expect broken_rule_once_declined(state => state.reasons.clear()) == rule
  expect broken_rule_once_declined(state => move_to(edit state, "ann")) == rule
  expect broken_rule_once_declined(state => {
    move_to(edit state, "ann")
    state.reasons.clear()
  }) == ""
}

fn add_reset(edit state: State, by: Str, at: Moment = Moment.epoch()) {
  state.resets.put(("ann", "first"), Reset { by, at })
}

test "only staying personnel record a reset, in their own name" {
  rule = "only staying personnel record a reset, in their own name"
  expect broken_rule("hana", state => add_reset(edit state, "hana")) == ""
  expect broken_rule("hana", state => add_reset(edit state, "mia")) == rule
  expect broken_rule("mia", state => add_reset(edit state, each("mia", "hana"))) == rule
  expect broken_rule_by_leaving_personnel(state => add_reset(edit state, "hana")) == rule
}

test "a reset's record is never rewritten" {
  is_removed = each(true, false)
  expect broken_rule_after(state => add_reset(edit state, "hana"), "hana", state => {
    if is_removed {
      state.resets.clear()
    } else {
      add_reset(edit state, "hana", Moment.epoch() + 1s)
    }
  }) == "a reset's record is never rewritten"
}
