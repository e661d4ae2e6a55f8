// Tests of who sees a workload, and of what it tells them.
import json
import server/scenarios { Reply }
import server/two_worlds
import ./companies {
  add_leaver, one_successor, OneSuccessor, three_in_personnel, ThreeInPersonnel, with_outsiders,
  WithOutsiders,
}
import ./scenes {
  answer, decline_naming, first_offer, hire, log_in, mark_conflict, Person, register, resign,
  resignation, set_manager, settle, whereabouts, with_server,
}

with scenarios

// The workloads that the directory shows someone, as in "mia 0, ann 7". Each profile has to be the
// same when it's read by itself.
fn workloads_shown(reader: Person) -> Text {
  var shown = List<Text>()
  page = json.parse(reader.client.get("/employees").body)
  for entry in page.at("results").items() {
    expect reader.client.get("/employees/{entry.at("id").text()}").body == entry.json()
    workload = entry.at("workload").opt_int() else continue
    shown.push("{entry.at("name").text()} {workload}")
  }

  shown.join(", ")
}

test "an offer to someone else changes nothing in a colleague's directory" {
  with_server(() => {
    OneSuccessor { hana, ann, bo, cy, .. } = one_successor()
    paths: List<Text> = ["/employees", "/employees/{ann.id}", "/employees/{bo.id}"]
    before = paths.map(path => cy.client.get(path).body)
    resign(ann)
    expect paths.map(path => cy.client.get(path).body) == before
    expect workloads_shown(cy) == "cy 0"
    expect not cy.client.get("/employees/{bo.id}").contains("workload")
    expect workloads_shown(hana) == "hana 0, pat 0, mia 0, ann 7, bo 7, cy 0"
  })
}

test "a manager sees every workload, but no more statuses, until their leaver is cleared" {
  with_server(() => {
    OneSuccessor { mia, ann, bo, .. } = one_successor()
    expect workloads_shown(mia) == "mia 0"

    resign(ann)
    expect workloads_shown(mia) == "hana 0, pat 0, mia 0, ann 7, bo 7, cy 0"
    expect not mia.client.get("/employees/{bo.id}").contains("status")
    expect workloads_shown(ann) == "ann 7"

    expect answer(bo, first_offer(bo), "accept") == 204
    expect workloads_shown(mia) == "mia 0"
  })
}

test "a manager sees their report's workload only while they manage a leaver" {
  with_server(() => {
    ThreeInPersonnel { hana, bo, .. } = three_in_personnel()
    cy = hire(hana, "cy")
    ed = hire(hana, "ed", manager: cy.id)
    laptop = register(hana, ed, "Laptop", ["it"], effort: 3)
    expect workloads_shown(cy) == "cy 0"
    expect cy.client.get("/employees/{ed.id}/items").text_at("results.0.id") == laptop

    resign(ed)
    expect workloads_shown(cy) == "hana 0, mia 0, pat 0, quin 0, bo 0, cy 0, ed 3"
    expect settle(cy, ed, bo, [laptop]).text_at("status") == "cleared"
    expect workloads_shown(cy) == "cy 0"
  })
}

test "a leaver's new manager sees every workload, and the old one stops" {
  with_server(() => {
    OneSuccessor { hana, mia, ann, cy, .. } = one_successor()
    resign(ann)
    set_manager(hana, ann, cy)
    expect workloads_shown(cy) == "hana 0, pat 0, mia 0, ann 7, bo 7, cy 0"
    expect workloads_shown(mia) == "mia 0"
  })
}

test "a decliner can't tell from a report's profile that the colleague they named has resigned" {
  with_server(() => {
    hana = log_in("hana")
    (mia, cy) = (hire(hana, "mia"), hire(hana, "cy", ["sql"]))
    (ann, di) = (hire(hana, "ann", manager: mia.id), hire(hana, "di", manager: mia.id))
    ed = hire(hana, "ed", ["sql"], cy.id)
    billing = register(hana, ann, "Billing", ["sql"], effort: 7)
    _ = register(hana, di, "Laptop", ["it"])
    paths: List<Text> = [
      "/employees",
      "/employees/{ed.id}",
      "/employees/{ed.id}/items",
      "/employees/{di.id}",
    ]
    before = paths.map(path => cy.client.get(path).body)

    is_leaving = each(true, false)
    if is_leaving { resign(di) }
    resign(ann)
    expect decline_naming(cy, di.id).status() == 204
    expect whereabouts(hana, billing) == if is_leaving { "ann -> ed" } else { "ann -> di" }
    expect paths.map(path => cy.client.get(path).body) == before

    seen = cy.client.get("/employees/{ed.id}")
    expect seen.text_at("status") == "employed" and not seen.contains("workload")
    for reader in [ed, mia, hana] {
      expect reader.client.get("/employees/{ed.id}").int_at("workload")
        == if is_leaving { 7 } else { 0 }
    }
  })
}

test "a decliner who manages a leaver can tell from a workload whether a colleague was passed over" {
  with_server(() => {
    WithOutsiders { hana, ann, cy, .. } = with_outsiders()
    (lee, _) = add_leaver(hana, cy)
    _ = register(hana, lee, "Returns", ["tax"], effort: 3)
    _ = register(hana, ann, "Lawsuits", ["law"])
    is_leaving = each(true, false)
    if is_leaving { resign(ann) }
    expect decline_naming(cy, ann.id).status() == 204
    expect cy.client.get("/employees/{ann.id}").int_at("workload") == if is_leaving { 1 } else { 4 }
  })
}

// ## Scenes that are played twice, as in privacy.tests

fn new_item(hana: Person, owner: Person, name: Str, kind: Str, effort: Int) -> Reply {
  body = json.object().put("owner", owner.id).put("name", name).put("kind", kind)
  hana.client.post("/items", body.put("effort", effort).put("group", name.lower_ascii()).finish())
}

test "to another leaver's manager, an offer shows only as workload, which new work would add too" {
  set_time_limit(5m)

  // Settling an item on Ann does tell, but only if it would have gone through.
  two_worlds.run(with_server, except: ["POST /departures/:id/settlements"], scene: worlds => {
    WithOutsiders { hana, ann, cy, max, outsiders, .. } = with_outsiders()
    _ = add_leaver(hana, max)
    _ = register(hana, ann, "Returns", ["tax"], effort: 3)
    _ = worlds.secretly_either(
      ann.client,
      outsiders,
      () => resignation(ann),
      () => new_item(hana, cy, "Audit", "signing_duty", 3),
    )
  })
}

test "another leaver's manager can't tell what someone owns, but only the total effort" {
  set_time_limit(5m)
  two_worlds.run(with_server, worlds => {
    WithOutsiders { hana, ann, cy, max, outsiders, .. } = with_outsiders()
    _ = add_leaver(hana, max)
    _ = worlds.secretly_either(
      ann.client,
      outsiders + [cy.client],
      () => new_item(hana, ann, "Acme", "customer", 3),
      () => {
        mark_conflict(hana, register(hana, ann, "Pay", ["tax"]), register(hana, ann, "Audit"))
        new_item(hana, ann, "Laptop", "equipment", 1)
      },
    )
  })
}
