// Tests of a decline that names the colleague who should be asked next.
import json
import server/scenarios
import ./companies { Acme, four_successors, FourSuccessors, register_acme }
import ./leftovers { Decline, Leftover }
import ./scenes {
  answer, answer_part, ask_for_proposals, decline_naming, edit_employee, first_offer, invite, join,
  leftovers_of, log_in, mark_conflict, offers_of, refusal, register, resign, restart, whereabouts,
  with_server,
}

with scenarios

test "the colleague who is named gets an offer, and owns nothing until they accept it" {
  with_server(() => {
    FourSuccessors { hana, ann, cy, di, .. } = four_successors()
    Acme { billing, .. } = register_acme(hana, ann)
    resign(ann)
    offer = first_offer(cy)
    expect decline_naming(cy, di.id, [billing]).status() == 204
    expect offers_of(di) == ["Billing"] and whereabouts(hana, billing) == "ann -> di"
    expect first_offer(cy) == offer and offers_of(cy) == ["Returns"]

    expect answer(di, first_offer(di), "accept") == 204
    record = hana.client.get("/departures/{ann.id}")
    expect record.int_at("handovers.size") == 1 and record.text_at("handovers.0.item") == billing
    expect record.text_at("handovers.0.successor") == di.id
    expect record.text_at("handovers.0.decision") == "accepted"
  })
}

test "a colleague who already has an offer gets a second one" {
  with_server(() => {
    FourSuccessors { hana, ann, cy, ed, .. } = four_successors()
    Acme { billing, .. } = register_acme(hana, ann)
    resign(ann)
    expect decline_naming(cy, ed.id, [billing]).status() == 204
    expect offers_of(ed) == ["Billing", "Contract"]
  })
}

test "a colleague who is named needs no skills, and may decline in turn" {
  with_server(() => {
    FourSuccessors { hana, mia, ann, bo, cy, .. } = four_successors()
    Acme { billing, returns, .. } = register_acme(hana, ann)
    resign(ann)
    body = json.object().put("reason", "Too busy").put("pass_to", bo.id).finish()
    expect cy.client.post("/offers/{first_offer(cy)}/decline", body).status() == 204
    expect offers_of(bo) == ["Billing Returns"] and leftovers_of(mia, ann).is_empty()

    expect answer(bo, first_offer(bo), "decline") == 204
    expect whereabouts(hana, billing) == "ann -> ed"
    declines: List<Decline> = [Decline { by: cy.id, reason: "Too busy" }, Decline { by: bo.id }]
    expect leftovers_of(mia, ann)
      == [Leftover { id: returns, name: "Returns", declines, why: :declined }]
  })
}

test "an item isn't passed back to someone who has declined it" {
  with_server(() => {
    FourSuccessors { hana, ann, cy, di, .. } = four_successors()
    Acme { billing, .. } = register_acme(hana, ann)
    resign(ann)
    expect decline_naming(cy, di.id, [billing]).status() == 204
    expect decline_naming(di, cy.id).status() == 204
    expect whereabouts(hana, billing) == "ann -> ed" and offers_of(cy) == ["Returns"]
  })
}

test "a colleague who has declined one of the items is offered the others" {
  with_server(() => {
    FourSuccessors { hana, ann, cy, di, ed, .. } = four_successors()
    Acme { billing, .. } = register_acme(hana, ann)
    resign(ann)
    expect answer_part(cy, first_offer(cy), "decline", [billing]).status() == 204
    expect whereabouts(hana, billing) == "ann -> ed"
    edit_employee(hana, di, `{"skills":["sql","law"]}`)
    resign(ed)
    expect offers_of(di) == ["Billing Contract"]
    expect decline_naming(di, cy.id).status() == 204
    expect offers_of(cy) == ["Returns", "Contract"] and whereabouts(hana, billing) == "ann -> bo"
  })
}

test "an item waits after its third decline, whoever is named" {
  with_server(() => {
    FourSuccessors { hana, mia, ann, bo, cy, di, ed } = four_successors()
    id = register(hana, ann, "Billing", ["sql"], group: "acme")
    resign(ann)
    for (decliner, next) in [(bo, ed), (ed, di), (di, cy)] {
      expect decline_naming(decliner, next.id).status() == 204
    }

    declines = [bo, ed, di].map(person => Decline { by: person.id })
    expect offers_of(cy).is_empty()
    expect leftovers_of(mia, ann) == [Leftover { id, name: "Billing", declines, why: :declined }]
    ask_for_proposals(mia, ann)
    expect whereabouts(hana, id) == "ann -> cy"
  })
}

test "the name has to be someone else's who works here, and other refusals come first" {
  with_server(() => {
    FourSuccessors { hana, mia, ann, bo, cy, di, .. } = four_successors()
    Acme { billing, returns, contract } = register_acme(hana, ann)
    for leaver in [di, ann] { resign(leaver) }  // Di owns nothing, so she's cleared.
    (offer, before) = (first_offer(cy), hana.client.get("/departures/{ann.id}").body)
    for id in ["unknown", "", cy.id, di.id] {
      expect refusal(decline_naming(cy, id)) == "400 bad_colleague"
    }

    path = "/offers/{offer}/decline"
    (good, bad) = (json.object().put("pass_to", bo.id).finish(), `{"pass_to":"unknown"}`)
    expect cy.client.post("/offers/{offer}/accept", good).status() == 400
    expect cy.client.post(path, `{"pass_to":7}`).status() == 400
    expect refusal(decline_naming(cy, "unknown", [contract])) == "409 not_offered"
    expect bo.client.post(path, bad).status() == 404
    expect refusal(di.client.post(path, bad)) == "403 cleared"
    expect hana.client.get("/departures/{ann.id}").body == before
    expect first_offer(cy) == offer and offers_of(cy) == ["Billing Returns"]

    expect cy.client.post(path, `{"pass_to":null}`).status() == 204
    expect whereabouts(hana, billing) == "ann -> ed"
    declines: List<Decline> = [Decline { by: cy.id }]
    expect leftovers_of(mia, ann)
      == [Leftover { id: returns, name: "Returns", declines, why: :declined }]
  })
}

test "someone who hasn't joined can be named, and their offer outlasts a restart" {
  with_server(() => {
    FourSuccessors { hana, ann, cy, .. } = four_successors()
    Acme { returns, .. } = register_acme(hana, ann)
    resign(ann)
    invited = invite(hana, "flo")
    expect decline_naming(cy, invited.text_at("id"), [returns]).status() == 204
    expect whereabouts(hana, returns) == "ann -> flo"
    restart()
    expect whereabouts(hana, returns) == "ann -> flo"

    expect join("flo", invited.text_at("code")).status() == 204
    flo = log_in("flo")
    expect answer(flo, first_offer(flo), "accept") == 204 and whereabouts(hana, returns) == "flo"
  })
}

test "a colleague who is leaving can be named, but is offered nothing" {
  with_server(() => {
    FourSuccessors { hana, ann, bo, cy, .. } = four_successors()
    Acme { billing, returns, .. } = register_acme(hana, ann)
    _ = register(hana, bo, "Van", ["driving"])
    for leaver in [bo, ann] { resign(leaver) }
    expect decline_naming(cy, each(bo.id, ann.id)).status() == 204
    expect whereabouts(hana, billing) == "ann -> ed" and whereabouts(hana, returns) == "ann"
  })
}

test "a colleague isn't offered an item that conflicts with one that they own or are offered" {
  with_server(() => {
    FourSuccessors { hana, ann, cy, ed, .. } = four_successors()
    Acme { billing, .. } = register_acme(hana, ann)
    mark_conflict(hana, billing, register(hana, each(ed, ann), "Audit", ["law"]))
    resign(ann)
    expect decline_naming(cy, ed.id).status() == 204
    expect whereabouts(hana, billing) == "ann -> bo" and offers_of(ed).has("Returns")
  })
}

test "a colleague who is short of room gets the first that they may have, or none if they're full" {
  set_time_limit(2m)
  with_server(() => {
    FourSuccessors { hana, mia, ann, bo, cy, di, .. } = four_successors()
    keys = List.filled_by(998, _ => register(hana, mia, "Key"))
    ids = ["A", "B", "C", "D", "E"].map(name => register(hana, ann, name, ["sql"], group: "acme"))
    mark_conflict(hana, ids[0], keys[0])
    resign(ann)
    expect decline_naming(bo, mia.id, ids[..4].reversed()).status() == 204
    expect offers_of(mia) == ["B C"] and offers_of(cy) == ["A D"]
    expect decline_naming(bo, mia.id).status() == 204
    expect offers_of(mia) == ["B C"] and offers_of(cy) == ["A D", "E"] and offers_of(di).is_empty()
  })
}

test "the name plays no part once its offer is withdrawn" {
  with_server(() => {
    FourSuccessors { hana, ann, bo, cy, .. } = four_successors()
    Acme { billing, returns, .. } = register_acme(hana, ann)
    audit = register(hana, bo, "Audit")
    resign(ann)
    expect decline_naming(cy, bo.id).status() == 204
    mark_conflict(hana, billing, audit)
    expect offers_of(bo).is_empty()
    expect whereabouts(hana, billing) == "ann -> ed" and whereabouts(hana, returns) == "ann"
  })
}
