import json
import server/scenarios
import ./companies {
  Acme, four_successors, FourSuccessors, register_acme, two_successors, TwoSuccessors,
}
import ./scenes {
  answer, ask_for_proposals, edit_employee, first_offer, hire, invite, log_in, mark_conflict,
  offers_of, refusal, register, resign, settle, whereabouts, with_server,
}

with scenarios

test "items go to those with the skills, and the load is evened out" {
  with_server(() => {
    TwoSuccessors { hana, ann, bo, .. } = two_successors()
    _ = register(hana, bo, "Backups", effort: 2)
    ids = [
      register(hana, ann, "Reports", ["sql"], effort: 1),
      register(hana, ann, "Warehouse", ["sql"], effort: 6),
      register(hana, ann, "Returns", ["tax"], effort: 3),
      register(hana, ann, "Lawsuits", ["law"]),
    ]

    resign(ann)
    expect ids.map(id => whereabouts(hana, id)) == ["ann -> cy", "ann -> bo", "ann -> cy", "ann"]
    expect bo.client.get("/me").int_at("workload") == 8
  })
}

test "related items go together, to someone who can take them all" {
  with_server(() => {
    TwoSuccessors { hana, ann, .. } = two_successors()
    account = register(hana, ann, "Acme", ["tax"], effort: 50, group: "acme")
    portal = register(hana, ann, "Acme's portal", ["sql"], group: "acme")
    resign(ann)

    // This one only comes to light later.
    key = register(hana, ann, "Acme's key", group: "acme")
    for id in [account, portal, key] { expect whereabouts(hana, id) == "ann -> cy" }
  })
}

test "conflicting duties are kept apart, even if they're related" {
  with_server(() => {
    TwoSuccessors { hana, ann, .. } = two_successors()
    pay = register(hana, ann, "Pay", ["sql"], group: "bills")
    audit = register(hana, ann, "Audit", ["tax"], group: "bills")
    mark_conflict(hana, pay, audit)
    resign(ann)
    expect whereabouts(hana, pay) == "ann -> bo" and whereabouts(hana, audit) == "ann -> cy"
  })
}

test "nobody is offered a duty that conflicts with one of their own" {
  with_server(() => {
    TwoSuccessors { hana, ann, cy, .. } = two_successors()
    pay = register(hana, ann, "Pay", ["tax"])
    mark_conflict(hana, pay, register(hana, cy, "Audit"))
    resign(ann)
    expect whereabouts(hana, pay) == "ann"
  })
}

test "a conflict that's marked later undoes the offer that it rules out" {
  with_server(() => {
    TwoSuccessors { hana, ann, bo, cy, .. } = two_successors()
    audit = register(hana, bo, "Audit")
    _ = register(hana, cy, "Backups", effort: 9)
    ids = ["Pay", "Bank"].map(name => register(hana, ann, name, ["sql"], group: "bills"))
    resign(ann)
    expect ids.all(id => whereabouts(hana, id) == "ann -> bo")

    if each(true, false) {
      mark_conflict(hana, ids[0], audit)
    } else {
      mark_conflict(hana, audit, ids[0])
    }

    expect ids.all(id => whereabouts(hana, id) == "ann -> cy")
  })
}

test "a conflict between two offers to one person withdraws that of the first item in the path" {
  with_server(() => {
    hana = log_in("hana")
    (ann, bo, cy) = (hire(hana, "ann"), hire(hana, "bo", ["sql"]), hire(hana, "cy", ["sql"]))
    _ = register(hana, cy, "Van", effort: 5)
    (pay, audit) = (register(hana, ann, "Pay", ["sql"]), register(hana, ann, "Audit", ["sql"]))
    resign(ann)
    expect offers_of(bo) == ["Pay", "Audit"]
    offer = first_offer(bo)

    mark_conflict(hana, audit, pay)
    expect offers_of(cy) == ["Audit"] and offers_of(bo) == ["Pay"] and first_offer(bo) == offer
  })
}

test "what was promised to someone who then resigns is reassigned" {
  with_server(() => {
    TwoSuccessors { hana, ann, bo, cy, .. } = two_successors()
    reports = register(hana, ann, "Reports", ["sql"])
    resign(ann)
    expect whereabouts(hana, reports) == "ann -> bo"
    resign(bo)
    expect whereabouts(hana, reports) == "ann -> cy"
    resign(cy)
    expect whereabouts(hana, reports) == "ann"
  })
}

test "a group is shared out, to whoever can take the most of it first" {
  with_server(() => {
    FourSuccessors { hana, ann, bo, cy, di, ed, .. } = four_successors()
    _ = register_acme(hana, ann)
    vault = register(hana, ann, "Vault", ["crypto"], group: "acme")
    resign(ann)
    expect [bo, cy, di, ed].map(one => offers_of(one))
      == [[], ["Billing Returns"], [], ["Contract"]]
    expect whereabouts(hana, vault) == "ann"
  })
}

test "workload decides only between those who can take as many" {
  with_server(() => {
    FourSuccessors { hana, ann, cy, di, ed, .. } = four_successors()
    _ = register_acme(hana, ann)
    _ = register(hana, ann, "Vault", ["crypto"], group: "acme")
    if each(true, false) {
      _ = register(hana, cy, "Van", effort: 5)
      resign(ann)
      expect offers_of(ed) == ["Billing Contract"] and offers_of(cy) == ["Returns"]
    } else {
      edit_employee(hana, di, `{"skills":["sql","tax","law"]}`)
      _ = register(hana, di, "Van", effort: 50)
      resign(ann)
      expect offers_of(di) == ["Billing Returns Contract"]
    }
  })
}

test "a share of one lot makes its successor the first choice for the group's next lot" {
  with_server(() => {
    FourSuccessors { hana, ann, cy, ed, .. } = four_successors()
    Acme { contract, .. } = register_acme(hana, ann)
    mark_conflict(hana, contract, register(hana, ann, "Audit", ["sql"], group: "acme"))
    resign(ann)
    expect offers_of(cy) == ["Billing Returns", "Audit"] and offers_of(ed) == ["Contract"]
  })
}

test "someone short of room gets the items that were registered first, whoever owns them" {
  set_time_limit(2m)
  with_server(() => {
    TwoSuccessors { hana, ann, bo, cy, .. } = two_successors()
    edit_employee(hana, bo, `{"skills":["tax"]}`)
    for _ in 0..998 { _ = register(hana, cy, "Key") }
    for (owner, name) in [(bo, "A"), (ann, "B"), (ann, "C"), (ann, "D")] {
      _ = register(hana, owner, name, ["tax"], group: "acme")
    }

    resign(ann)
    expect offers_of(bo) == ["B C D"]
    resign(bo)
    expect offers_of(cy) == ["A B"]
  })
}

test "a tie goes to the first by name, whoever is shorter or was hired first" {
  with_server(() => {
    hana = log_in("hana")
    for name in ["zo", "bea", "abigail", "christopher"] { _ = invite(hana, name, ["sql"]) }
    ids = List.filled_by(4, _ => register(hana, hana, "Reports", ["sql"]))
    resign(hana)
    expect ids.map(id => whereabouts(hana, id))
      == ["hana -> abigail", "hana -> bea", "hana -> christopher", "hana -> zo"]
  })
}

test "names are ordered by code point, so capitals come first and accents last" {
  with_server(() => {
    hana = log_in("hana")
    for at, name in ["Émile", "adam", "Zoe"] {
      body = json.object().put("login", "hire{at}").put("name", name).put("skills", ["sql"])
      expect hana.client.post("/employees", body.finish()).status() == 201
    }

    ann = hire(hana, "ann")
    ids = ["A", "B", "C"].map(name => register(hana, ann, name, ["sql"]))
    resign(ann)
    expect ids.map(id => whereabouts(hana, id)) == ["ann -> Zoe", "ann -> adam", "ann -> Émile"]
  })
}

test "someone who declined an item can be offered it in its next owner's departure" {
  with_server(() => {
    TwoSuccessors { hana, mia, ann, bo, cy } = two_successors()
    reports = register(hana, ann, "Reports", ["sql"])
    resign(ann)
    expect answer(bo, first_offer(bo), "decline") == 204
    if each(true, false) {
      expect settle(mia, ann, cy, [reports]).status() == 200
    } else {
      expect answer(cy, first_offer(cy), "accept") == 204
    }

    expect cy.client.get("/items/{reports}").json_at("declined_by") == "[]"
    resign(cy)
    expect whereabouts(hana, reports) == "cy -> bo"
  })
}

test "what someone has been offered counts toward their 1,000 items" {
  set_time_limit(2m)
  with_server(() => {
    TwoSuccessors { hana, mia, ann, cy, .. } = two_successors()
    for _ in 0..998 { _ = register(hana, cy, "Key") }
    ids = List.filled_by(3, _ => register(hana, ann, "Returns", ["tax"]))
    resign(ann)
    ask_for_proposals(mia, ann)
    expect ids.map(id => whereabouts(hana, id)) == ["ann -> cy", "ann -> cy", "ann"]

    key = json.object().put("owner", cy.id).put("name", "Key").put("kind", "equipment").finish()
    expect refusal(hana.client.post("/items", key)) == "409 too_many_items"
    expect refusal(settle(mia, ann, cy, [ids[2]])) == "409 too_many_items"

    // Taking what was offered needs no more room, and declining it makes some.
    expect settle(mia, ann, cy, [ids[0]]).status() == 200
    expect answer(cy, first_offer(cy), "decline") == 204
    expect settle(mia, ann, cy, [ids[2]]).status() == 200
  })
}

test "a skill that someone lists twice is no less rare" {
  with_server(() => {
    hana = log_in("hana")
    for (name, skills) in [("bo", "sql tax tax tax"), ("cy", "sql")] {
      _ = invite(hana, name, skills.words().map(skill => copy skill))
    }

    (reports, returns) =
      (register(hana, hana, "Reports", ["sql"]), register(hana, hana, "Returns", ["tax"]))
    mark_conflict(hana, reports, returns)
    resign(hana)
    expect [reports, returns].map(id => whereabouts(hana, id)) == ["hana -> cy", "hana -> bo"]
  })
}

// Keyboards and systems differ in whether they send an accent as a character of its own.
fn cafe_either_way() -> Text { each("caf\u{e9}", "cafe\u{301}") }

test "a skill matches, however its accents were typed" {
  with_server(() => {
    hana = log_in("hana")
    _ = invite(hana, "bo", [cafe_either_way()])
    till = register(hana, hana, "Till", [cafe_either_way()])
    resign(hana)
    expect whereabouts(hana, till) == "hana -> bo"
  })
}

test "items are related, however their group's accents were typed" {
  with_server(() => {
    TwoSuccessors { hana, ann, cy, .. } = two_successors()
    _ = register(hana, cy, "Lease", effort: 9, group: cafe_either_way())
    for name in ["Till", "Keys"] { _ = register(hana, ann, name, group: cafe_either_way()) }
    resign(ann)
    expect cy.client.get("/offers").int_at("results.size") == 1
    expect cy.client.get("/offers").int_at("results.0.items.size") == 2
  })
}
