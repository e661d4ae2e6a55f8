// Most of these play a scene twice, with a secret about Ann and without it. Those who don't oversee
// her then try every route, and have to be sent the same bytes both times. workloads.tests has the
// tests of who sees a workload.
import server/saved_state
import server/scenarios
import server/two_worlds
import ./companies { add_leaver, two_successors, TwoSuccessors, with_outsiders, WithOutsiders }
import ./handover
import ./scenes {
  answer, decline_because, decline_naming, first_offer, hire, invite, log_in, offers_of, refusal,
  register, reinvite, resign, resignation, set_manager, set_personnel, settle, with_server,
}
import ./state { Description, Employee, Item, max_items_each, Offer }
import ./states { add_conflict, add_departure, IdsAsLogins }

with scenarios

test "a colleague can't tell that someone has resigned" {
  set_time_limit(5m)
  two_worlds.run(with_server, worlds => {
    WithOutsiders { hana, ann, cy, outsiders, .. } = with_outsiders()
    _ = register(hana, ann, "Lawsuits", ["law"])
    _ = worlds.secretly(ann.client, outsiders + [cy.client], () => resignation(ann))
  })
}

test "a colleague can't tell that someone owns anything, or that it's offered, declined or handed on" {
  set_time_limit(5m)
  two_worlds.run(with_server, worlds => {
    WithOutsiders { hana, ann, cy, outsiders, .. } = with_outsiders()
    _ = worlds.secretly(ann.client, outsiders, () => {
      for effort in [1, 2, 4] { _ = register(hana, ann, "Returns", ["tax"], effort) }
      reply = resignation(ann)
      for verb in ["accept", "decline"] { expect answer(cy, first_offer(cy), verb) == 204 }
      reply
    })
  })
}

test "a manager's pages of departures have no trace of anyone else's" {
  set_time_limit(5m)

  // Settling an item on Ann does tell, but only if it would have gone through.
  two_worlds.run(with_server, except: ["POST /departures/:id/settlements"], scene: worlds => {
    hana = log_in("hana")
    max = hire(hana, "max")
    (bo, ann) = (hire(hana, "bo", manager: max.id), hire(hana, "ann"))
    (cy, di) = (hire(hana, "cy", manager: max.id), hire(hana, "di"))
    for person in [bo, ann, cy, di] { _ = register(hana, person, "Lawsuits", ["law"]) }
    for leaver in [bo, cy] { resign(leaver) }

    // Rows are in order of hiring, so Ann's comes between the two that Max sees, and Di's after.
    _ = worlds.secretly(ann.client, [max.client, bo.client], () => {
      resign(di)
      resignation(ann)
    })

    next = max.client.get("/departures?limit=1").text_at("next")
    worlds.also_get(["/departures?limit=1&from={next}", "/departures?limit=2"])
  })
}

test "neither the leaver, even in personnel, nor a colleague can tell what a decline's reason is" {
  set_time_limit(5m)
  two_worlds.run(with_server, worlds => {
    hana = log_in("hana")
    (ann, bo, cy) = (hire(hana, "ann"), hire(hana, "bo", ["sql"]), hire(hana, "cy", ["sql", "tax"]))
    set_personnel(hana, ann, true)
    ids = ["sql", "tax"].map(skill => register(hana, ann, skill, [copy skill], group: "acme"))
    resign(ann)
    _ = worlds.secretly_either(
      hana.client,
      [ann.client, bo.client],
      () => decline_because(cy, "Badly kept"),
      () => decline_because(cy, "Too busy"),
    )

    newcomer = invite(hana, "di").text_at("id")
    for outsider in [ann, bo] {
      _ = reinvite(outsider, newcomer)
      _ = outsider.client.patch("/items/{ids[1]}", `{"effort":2}`)
      _ = outsider.client.delete("/items/{ids[1]}")
      _ = outsider.client.delete("/items/{ids[1]}/conflicts/{ids[0]}")
    }
  })
}

test "naming a colleague in a decline doesn't tell that they have resigned" {
  set_time_limit(5m)
  two_worlds.run(with_server, worlds => {
    WithOutsiders { hana, ann, cy, outsiders, .. } = with_outsiders()
    lee = hire(hana, "lee")
    (pay, _) = (register(hana, lee, "Pay", ["tax"]), register(hana, lee, "Returns", ["tax"]))
    _ = register(hana, ann, "Lawsuits", ["law"])
    resign(lee)
    _ = worlds.secretly(ann.client, outsiders + [cy.client], () => resignation(ann))

    // The other offer is left for the writes that Cy tries afterwards.
    expect decline_naming(cy, ann.id, [pay]).status() == 204
  })
}

test "what a colleague can still learn, as README.md lists it" {
  with_server(() => {
    WithOutsiders { hana, ann, cy, max, .. } = with_outsiders()
    di = hire(hana, "di")
    set_manager(hana, cy, di)
    _ = register(hana, ann, "Returns", ["tax"], effort: 3)
    resign(ann)
    expect cy.client.get("/offers").text_at("results.0.items.0.owner") == ann.id

    (lee, keys) = add_leaver(hana, max)
    expect max.client.get("/employees/{cy.id}").int_at("workload") == 3
    expect refusal(settle(max, lee, ann, [keys])) == "409 not_staying"

    expect max.client.get("/employees/{ann.id}").status() == 200
    expect answer(cy, first_offer(cy), "accept") == 204
    expect max.client.get("/employees/{ann.id}").status() == 404
    expect di.client.get("/employees/{cy.id}/items").text_at("results.0.name") == "Returns"
  })
}

test "a reassigned offer can point its new successor to who has resigned" {
  with_server(() => {
    TwoSuccessors { hana, ann, bo, cy, .. } = two_successors()
    for name in ["Billing", "Contract"] { _ = register(hana, ann, name, ["sql"]) }
    resign(ann)
    expect offers_of(cy) == ["Contract"]

    // Billing comes late, though nobody has declined it, and only Bo could have had it before.
    _ = register(hana, bo, "Van", ["driving"])
    resign(bo)
    expect offers_of(cy) == ["Billing", "Contract"]
    expect cy.client.get("/offers").json_at("results.0.items.0.declined_by") == "[]"
  })
}

// Lee is leaving, and Max tries to settle his keys on Ann, along with each duty that `is_named`.
data Duty { is_named: Bool, is_leavers: Bool, clashes_with_anns: Bool }
type Position = Int where 0 <= it < 3

fn add_item(edit state: State, id: Str, owner: Str) {
  about = Description { name: "Duty", kind: :signing_duty, skills: ["law"] }
  state.items.insert(id, Item { about, owner })
}

// The code of the refusal, or "" if the settlement goes through.
fn try_settling(take state: State, ids: Set<Text>) -> Text {
  var tx = saved_state.fake_tx("max", Moment.epoch())
  handover.settle(edit state, edit tx, "lee", "ann", ids) catch refusal {
    return copy refusal.client_code()
  }

  ""
}

test "a resignation changes a settlement's answer only if it would have gone through" (
  duties: [Duty; 3],
  conflicts: [(Position, Position); 2],
  room: Position?,
) {
  var state = State {}, ids = Set<Text>(), tx = saved_state.fake_tx("max", Moment.epoch())
  for name in ["max", "lee", "ann"] { state.employees.insert(name, Employee { name }) }
  anns_count = if room is some(left) { max_items_each - left } else { 1 }
  for n in 0..anns_count { add_item(edit state, "ann's {n}", "ann") }
  add_item(edit state, "keys", "lee")
  ids.add("keys")
  for n, duty in duties {
    add_item(edit state, "duty {n}", if duty.is_leavers { "lee" } else { "max" })
    if duty.is_named { ids.add("duty {n}") }
    if duty.clashes_with_anns { add_conflict(edit state, "duty {n}", "ann's 0") }
  }

  for (a, b) in conflicts {
    if a != b { add_conflict(edit state, "duty {a}", "duty {b}") }
  }

  handover.resign(edit state, edit tx, "lee")
  if_staying = try_settling(copy state, ids)
  handover.resign(edit state, edit tx, "ann")
  expect try_settling(state, ids) == if if_staying == "" { "not_staying" } else { if_staying }
}

// Each of five colleagues owns one item, and has a drawn manager and place in personnel.
type Who = Int where 0 <= it < 5
data Colleague { manager: Who?, is_personnel: Bool, is_leaving: Bool }

fn company_of(colleagues: [Colleague]) -> State {
  var state = State {}
  for at, one in colleagues {
    (id, manager) = ("{at}", one.manager.map(other => "{other}"))
    state.employees.insert(id, Employee { name: id, manager, is_personnel: one.is_personnel })
    add_item(edit state, id, id)
    if one.is_leaving { add_departure(edit state, id) }
  }

  state
}

fn all_read_by(state: State, reader: Int) -> List<Text> {
  var gets: List<Get> = [:me, :directory(Paging {}), :offers, :clearances(Paging {})]
  for id in state.employees.all().keys() {
    gets += [:profile(id), :resets(id, Paging {}), :owned_items(id, Paging {}), :item(id)]
    gets += [:departure(id), :leftovers(id, Paging {}), :clearance(id)]
  }

  gets.map(get => reply_to(state, IdsAsLogins {}, "{reader}", get) catch refused { "{refused}" })
}

// Where an offer goes can tell who has resigned.
test "only its leaver, its successor, personnel and leavers' managers can tell that there's an offer" (
  drawn: [Colleague; 5],
  leaver: Who,
  successor: Who,
) {
  var colleagues = copy drawn
  colleagues[leaver].is_leaving = true
  before = company_of(colleagues)
  var after = copy before
  expect after.items.update("{leaver}", item => {
    item.offer = Offer { id: "offer", successor: "{successor}" }
  })

  for reader in 0..colleagues.size {
    may_tell = reader == leaver
      or reader == successor
      or colleagues[reader].is_personnel
      or colleagues.any(one => one.is_leaving and one.manager == reader)
    if not may_tell {
      expect all_read_by(after, reader) == all_read_by(before, reader)
    }
  }
}
