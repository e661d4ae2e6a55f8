import server/scenarios
import ./scenes { hire_team, mark_conflict, register, resign, Team, whereabouts, with_server }

with scenarios

test "items go to those with the skills, and the load is evened out" {
  with_server(() => {
    Team { hana, ann, bo, .. } = hire_team()
    _ = register(hana, bo, "Backups", effort: 2)
    ids = [
      register(hana, ann, "Reports", ["sql"], effort: 1),
      register(hana, ann, "Warehouse", ["sql"], effort: 6),
      register(hana, ann, "Returns", ["tax"], effort: 3),
      register(hana, ann, "Lawsuits", ["law"]),
    ]

    resign(ann)
    expect ids.map(id => whereabouts(hana, id)) == ["ann -> cy", "ann -> bo", "ann -> cy", "ann"]
    expect bo.client.get("/me").int_at("workload") == 8
  })
}

test "related items go together, to someone who can take them all" {
  with_server(() => {
    Team { hana, ann, .. } = hire_team()
    account = register(hana, ann, "Acme", ["tax"], effort: 50, group: "acme")
    portal = register(hana, ann, "Acme's portal", ["sql"], group: "acme")
    resign(ann)

    // This one only comes to light later.
    key = register(hana, ann, "Acme's key", group: "acme")
    for id in [account, portal, key] { expect whereabouts(hana, id) == "ann -> cy" }
  })
}

test "conflicting duties are kept apart, even if they're related" {
  with_server(() => {
    Team { hana, ann, .. } = hire_team()
    pay = register(hana, ann, "Pay", ["sql"], group: "bills")
    audit = register(hana, ann, "Audit", ["tax"], group: "bills")
    mark_conflict(hana, pay, audit)
    resign(ann)
    expect whereabouts(hana, pay) == "ann -> bo" and whereabouts(hana, audit) == "ann -> cy"
  })
}

test "nobody is offered a duty that conflicts with one of their own" {
  with_server(() => {
    Team { hana, ann, cy, .. } = hire_team()
    pay = register(hana, ann, "Pay", ["tax"])
    mark_conflict(hana, pay, register(hana, cy, "Audit"))
    resign(ann)
    expect whereabouts(hana, pay) == "ann"
  })
}

test "a conflict that's marked later undoes the offer that it rules out" {
  with_server(() => {
    Team { hana, ann, bo, cy, .. } = hire_team()
    audit = register(hana, bo, "Audit")
    _ = register(hana, cy, "Backups", effort: 9)
    ids = ["Pay", "Bank"].map(name => register(hana, ann, name, ["sql"], group: "bills"))
    resign(ann)
    expect ids.all(id => whereabouts(hana, id) == "ann -> bo")

    if each(true, false) {
      mark_conflict(hana, ids[0], audit)
    } else {
      mark_conflict(hana, audit, ids[0])
    }

    expect ids.all(id => whereabouts(hana, id) == "ann -> cy")
  })
}

test "what was promised to someone who then resigns is reassigned" {
  with_server(() => {
    Team { hana, ann, bo, cy, .. } = hire_team()
    reports = register(hana, ann, "Reports", ["sql"])
    resign(ann)
    expect whereabouts(hana, reports) == "ann -> bo"
    resign(bo)
    expect whereabouts(hana, reports) == "ann -> cy"
    resign(cy)
    expect whereabouts(hana, reports) == "ann"
  })
}

test "a group that nobody has all the skills for is left whole for the manager" {
  with_server(() => {
    Team { hana, ann, .. } = hire_team()
    ids = ["sql", "law"].map(skill => register(hana, ann, skill, [copy skill], group: "acme"))
    resign(ann)
    expect ids.all(id => whereabouts(hana, id) == "ann")
  })
}
