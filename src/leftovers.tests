import json
import server/scenarios
import ./companies { Acme, four_successors, FourSuccessors, register_acme }
import ./scenes {
  answer, answer_part, ask_for_proposals, decline_because, edit_employee, first_offer, leftovers_of,
  mark_conflict, offers_of, Person, refusal, register, resign, restart, set_personnel, settle,
  whereabouts, with_server,
}

with scenarios

// Each leftover's name and `why`, as in "Vault no_skills".
fn whys(reader: Person, leaver: Person) -> List<Text> {
  leftovers_of(reader, leaver).map(left => "{left.name} {left.why.name}")
}

test "an item is left with no_skills until someone else who works here has them all" {
  with_server(() => {
    FourSuccessors { hana, mia, ann, bo, di, .. } = four_successors()
    _ = register_acme(hana, ann)
    vault = register(hana, ann, "Vault", ["crypto"], group: "acme")
    for person in [ann, di] { edit_employee(hana, person, `{"skills":["crypto"]}`) }
    for leaver in [di, ann] { resign(leaver) }
    expect mia.client.get("/departures/{ann.id}/leftovers").body
      == `{"results":[{"id":"` + vault + `","name":"Vault","declines":[],"why":"no_skills"}]}`

    _ = register(hana, ann, "Caf\u{e9}", ["caf\u{e9}", "sql"])
    _ = register(hana, ann, "Appeals", ["tax", "law"])
    edit_employee(hana, bo, `{"skills":["sql","cafe\u0301"]}`)
    expect whys(mia, ann) == ["Vault no_skills", "Caf\u{e9} unplaced", "Appeals no_skills"]
  })
}

test "nothing is left while all is on offer, or after the clearance" {
  with_server(() => {
    FourSuccessors { hana, mia, ann, cy, ed, .. } = four_successors()
    Acme { billing, .. } = register_acme(hana, ann)
    resign(ann)
    expect answer_part(cy, first_offer(cy), "decline", [billing]).status() == 204
    expect leftovers_of(mia, ann).is_empty()
    for person in [cy, ed, ed] { expect answer(person, first_offer(person), "accept") == 204 }
    expect leftovers_of(mia, ann).is_empty()
    expect refusal(ann.client.get("/departures/{ann.id}/leftovers")) == "403 cleared"
  })
}

test "an item with three declines or more is left as declined, unless nobody has its skills" {
  with_server(() => {
    FourSuccessors { hana, mia, ann, bo, cy, di, ed } = four_successors()
    id = register(hana, ann, "Billing", ["sql"])
    resign(ann)
    expect decline_because(bo, "Too busy").status() == 204
    for person in [cy, di] { expect answer(person, first_offer(person), "decline") == 204 }
    declines: List<Decline> = [
      Decline { by: bo.id, reason: "Too busy" },
      Decline { by: cy.id },
      Decline { by: di.id },
    ]
    expect mia.client.get("/departures/{ann.id}/leftovers").json_at("results.0.declines.1")
      == json.object().put("by", cy.id).finish()
    for _ in 0..2 {
      expect leftovers_of(mia, ann) == [Leftover { id, name: "Billing", declines, why: :declined }]
      restart()
    }

    ask_for_proposals(mia, ann)
    expect answer(ed, first_offer(ed), "decline") == 204
    expect leftovers_of(mia, ann)[0].declines == declines + [Decline { by: ed.id }]
    for person in [bo, cy, di, ed] {
      expect whys(mia, ann) == ["Billing declined"]
      edit_employee(hana, person, `{"skills":[]}`)
    }

    expect whys(mia, ann) == ["Billing no_skills"]
  })
}

test "the leaver's manager and personnel read the leftovers, but never the leaver" {
  with_server(() => {
    FourSuccessors { hana, mia, ann, bo, cy, di, ed } = four_successors()
    Acme { billing, returns, .. } = register_acme(hana, ann)
    set_personnel(hana, ann, each(true, false))
    path = "/departures/{ann.id}/leftovers"
    for reader in [hana, mia, ann] { expect reader.client.get(path).status() == 404 }
    expect hana.client.get("/departures/nobody/leftovers").status() == 404

    for leaver in [di, ann] { resign(leaver) }
    expect decline_because(cy, "Badly kept").status() == 204
    expect offers_of(ed) == ["Billing", "Contract"]
    declines: List<Decline> = [Decline { by: cy.id, reason: "Badly kept" }]
    for reader in [hana, mia] {
      expect leftovers_of(reader, ann)
        == [Leftover { id: returns, name: "Returns", declines, why: :declined }]
    }

    anns_reads = ["/departures/{ann.id}", "/employees/{ann.id}/items", "/items/{billing}"]
    for reply in anns_reads.map(one => ann.client.get(one)) + [ed.client.get("/offers")] {
      expect reply.contains(cy.id) and not reply.contains("Badly kept")
    }

    expect refusal(ann.client.get(path)) == "403 not_allowed"
    expect refusal(di.client.get(path)) == "403 cleared"
    for other in [bo, cy] { expect other.client.get(path).status() == 404 }
  })
}

test "a conflict leaves an item unplaced, until the manager asks for proposals" {
  with_server(() => {
    FourSuccessors { hana, mia, ann, cy, ed, .. } = four_successors()
    Acme { returns, .. } = register_acme(hana, ann)
    audit = register(hana, cy, "Audit", ["audit"])
    mark_conflict(hana, audit, returns)
    resign(ann)
    expect offers_of(ed) == ["Billing Contract"] and whys(mia, ann) == ["Returns unplaced"]
    expect hana.client.delete("/items/{audit}/conflicts/{returns}").status() == 204
    expect whys(mia, ann) == ["Returns unplaced"]
    ask_for_proposals(mia, ann)
    expect whereabouts(hana, returns) == "ann -> cy"
  })
}

test "a colleague who is leaving still counts as having the skills, until they're cleared" {
  with_server(() => {
    FourSuccessors { hana, mia, ann, cy, .. } = four_successors()
    Acme { returns, .. } = register_acme(hana, ann)
    audit = register(hana, cy, "Audit", ["audit"])
    for leaver in [cy, ann] { resign(leaver) }
    expect leftovers_of(mia, ann)
      == [Leftover { id: returns, name: "Returns", declines: [], why: :unplaced }]
    expect settle(hana, cy, hana, [audit]).text_at("status") == "cleared"
    expect whys(mia, ann) == ["Returns no_skills"]
  })
}

test "what was promised to someone who is cleared is passed on, or left with no_skills" {
  with_server(() => {
    FourSuccessors { hana, mia, ann, cy, ed, .. } = four_successors()
    _ = register_acme(hana, ann)
    for leaver in [ann, cy] { resign(leaver) }
    expect offers_of(ed) == ["Billing", "Contract"] and whys(mia, ann) == ["Returns no_skills"]
  })
}

test "an item that doesn't fit is left unplaced" {
  set_time_limit(2m)
  with_server(() => {
    FourSuccessors { hana, mia, ann, cy, .. } = four_successors()
    for _ in 0..998 { _ = register(hana, cy, "Key") }
    for name in ["A", "B", "C"] { _ = register(hana, ann, name, ["tax"], group: "acme") }
    resign(ann)
    expect offers_of(cy) == ["A B"] and whys(mia, ann) == ["C unplaced"]
  })
}

// The reasons on a leaver's first leftover.
fn reasons(reader: Person, leaver: Person) -> List<Text?> {
  leftovers_of(reader, leaver)[0].declines.map(decline => decline.reason)
}

test "a reason has 1 to 200 characters, isn't blank, and is only for a decline" {
  with_server(() => {
    FourSuccessors { hana, mia, ann, cy, .. } = four_successors()
    _ = register_acme(hana, ann)
    resign(ann)
    for reason in ["", " ", "\n\u{3000}", "x".repeat(201)] {
      expect decline_because(cy, reason).status() == 400
    }

    expect cy.client.post("/offers/{first_offer(cy)}/accept", `{"reason":"Gladly"}`).status() == 400
    expect offers_of(cy) == ["Billing Returns"]

    reason = each("x", "\u{20000}".repeat(200))
    expect decline_because(cy, reason).status() == 204 and reasons(mia, ann) == [some(reason)]
  })
}

test "a reason is kept with just the items that were declined, until each is handed over" {
  with_server(() => {
    FourSuccessors { hana, mia, ann, bo, cy, .. } = four_successors()
    ids = ["A", "B", "C"].map(name => register(hana, ann, name, ["tax"], group: "acme"))
    resign(ann)
    body = json.object().put("items", [ids[0], ids[1]]).put("reason", "Too busy").finish()
    expect cy.client.post("/offers/{first_offer(cy)}/decline", body).status() == 204
    expect answer(cy, first_offer(cy), "decline") == 204
    expect leftovers_of(mia, ann).map(left => left.declines[0].reason)
      == [some("Too busy"), some("Too busy"), none]

    // Cy declines it again in its next owner's departure, this time with no reason.
    expect settle(mia, ann, bo, [ids[0]]).status() == 200
    resign(bo)
    expect answer(cy, first_offer(cy), "decline") == 204
    expect reasons(hana, bo) == [none] and reasons(hana, ann) == [some("Too busy")]
  })
}

test "a reason that's given for two leavers' items is shown to neither, even as the other's manager" {
  with_server(() => {
    FourSuccessors { hana, mia, ann, cy, .. } = four_successors()
    _ = register(hana, ann, "Returns", ["tax"], group: "acme")
    _ = register(hana, mia, "Appeals", ["tax"], group: "acme")
    _ = register(hana, ann, "Audit", ["tax", "sql"])
    edit_employee(hana, mia, `{"skills":["tax"]}`)
    for leaver in [ann, mia] { resign(leaver) }
    expect offers_of(cy) == ["Returns Appeals", "Audit"]
    for reason in ["Badly kept", "Too busy"] { expect decline_because(cy, reason).status() == 204 }
    expect reasons(hana, ann) == [some("Badly kept")] and reasons(hana, mia) == [some("Badly kept")]
    expect leftovers_of(mia, ann).map(left => left.declines)
      == [[Decline { by: cy.id }], [Decline { by: cy.id, reason: "Too busy" }]]
  })
}
