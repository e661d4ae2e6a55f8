import server/scenarios
import ./companies {
  Acme, four_successors, FourSuccessors, register_acme, two_successors, TwoSuccessors,
}
import ./scenes {
  answer, answer_part, ask_for_proposals, edit_employee, first_offer, mark_conflict, offers_of,
  refusal, register, resign, status_of, whereabouts, with_server,
}

with scenarios

test "the leaver is cleared when the last offer is accepted" {
  with_server(() => {
    TwoSuccessors { hana, ann, bo, cy, .. } = two_successors()
    related = ["Acme", "Portal"].map(name => register(hana, ann, name, ["sql"], group: "acme"))
    returns = register(hana, ann, "Returns", ["tax"])
    resign(ann)
    offers = bo.client.get("/offers")
    expect offers.int_at("results.size") == 1 and offers.int_at("results.0.items.size") == 2

    expect answer(bo, first_offer(bo), "accept") == 204
    expect related.all(id => whereabouts(hana, id) == "bo") and status_of(ann) == "leaving"
    expect answer(cy, first_offer(cy), "accept") == 204
    expect whereabouts(hana, returns) == "cy" and status_of(ann) == "cleared"
  })
}

test "only its successor answers an offer, and only once" {
  with_server(() => {
    TwoSuccessors { hana, mia, ann, bo, cy } = two_successors()
    _ = register(hana, ann, "Reports", ["sql"])
    resign(ann)
    (offer, verb) = (first_offer(bo), each("accept", "decline"))
    for other in [hana, mia, ann, cy] { expect answer(other, offer, verb) == 404 }
    expect answer(bo, offer, verb) == 204
    expect answer(bo, offer, "accept") == 404 and answer(bo, offer, "decline") == 404
  })
}

test "a declined item stays with the leaver, and is offered to someone else" {
  with_server(() => {
    TwoSuccessors { hana, mia, ann, bo, .. } = two_successors()
    reports = register(hana, ann, "Reports", ["sql"])
    resign(ann)
    expect bo.client.get("/items/{reports}").status() == 200
    expect answer(bo, first_offer(bo), "decline") == 204
    expect whereabouts(hana, reports) == "ann -> cy" and status_of(ann) == "leaving"
    expect mia.client.get("/departures/{ann.id}").text_at("items.0.declined_by.0") == bo.id
    expect bo.client.get("/items/{reports}").status() == 404
  })
}

test "a successor who resigns can't accept, and hands on what they had accepted" {
  with_server(() => {
    TwoSuccessors { hana, ann, bo, .. } = two_successors()
    ids = ["Reports", "Backups", "Archive"].map(name => register(hana, ann, name, ["sql"]))
    resign(ann)
    expect answer(bo, first_offer(bo), "accept") == 204
    unanswered = first_offer(bo)
    resign(bo)
    expect answer(bo, unanswered, "accept") == 404
    expect ids.map(id => whereabouts(hana, id)) == ["bo -> cy", "ann -> cy", "ann -> cy"]
  })
}

test "part of an offer is accepted, and the rest stays on offer under the same id" {
  with_server(() => {
    FourSuccessors { hana, ann, cy, .. } = four_successors()
    Acme { billing, returns, .. } = register_acme(hana, ann)
    resign(ann)
    offer = first_offer(cy)
    expect answer_part(cy, offer, "accept", [billing, billing]).status() == 204
    expect whereabouts(hana, billing) == "cy"
    expect hana.client.get("/departures/{ann.id}").int_at("handovers.size") == 1
    expect first_offer(cy) == offer and offers_of(cy) == ["Returns"]

    // A body that names no items is for all that's left.
    expect cy.client.post("/offers/{offer}/accept", each(`{}`, `{"items":null}`)).status() == 204
    expect whereabouts(hana, returns) == "cy" and offers_of(cy).is_empty()
  })
}

test "an answer that's refused changes nothing" {
  with_server(() => {
    FourSuccessors { hana, ann, bo, cy, di, .. } = four_successors()
    Acme { billing, returns, contract } = register_acme(hana, ann)
    audit = register(hana, ann, "Audit", ["tax"])
    for leaver in [di, ann] { resign(leaver) }
    (offer, verb) = (first_offer(cy), each("accept", "decline"))
    expect answer_part(cy, offer, "accept", [billing]).status() == 204
    before = hana.client.get("/departures/{ann.id}").body

    // Audit is in another offer to Cy.
    for other in [contract, billing, audit, "unknown"] {
      expect refusal(answer_part(cy, offer, verb, [other])) == "409 not_offered"
      expect refusal(answer_part(cy, offer, verb, [returns, other])) == "409 not_offered"
    }

    for id in [returns, "unknown"] {
      expect answer_part(bo, offer, verb, [id]).status() == 404
      expect refusal(answer_part(di, offer, verb, [id])) == "403 cleared"
    }

    for body in [`{"items":[]}`, `{"item":["unknown"]}`, `{"items":"all"}`, `{"items":`, `[]`] {
      for caller in [cy, bo, di] {
        expect caller.client.post("/offers/{offer}/{verb}", body).status() == 400
      }
    }

    expect hana.client.get("/departures/{ann.id}").body == before
    expect first_offer(cy) == offer and offers_of(cy) == ["Returns", "Audit"]
    expect cy.client.get("/items/{returns}").json_at("declined_by") == "[]"
  })
}

test "part of an offer is declined, and goes to someone who is offered a related item" {
  with_server(() => {
    FourSuccessors { hana, ann, cy, ed, .. } = four_successors()
    Acme { billing, .. } = register_acme(hana, ann)
    resign(ann)
    offer = first_offer(cy)
    expect answer_part(cy, offer, "decline", [billing]).status() == 204
    expect first_offer(cy) == offer and offers_of(cy) == ["Returns"]
    expect offers_of(ed) == ["Billing", "Contract"]

    for person in [cy, ed, ed] { expect answer(person, first_offer(person), "accept") == 204 }
    expect hana.client.get("/clearances/{ann.id}").int_at("handovers.size") == 3
  })
}

test "a decline's items are passed on together, and other waiting items are untouched" {
  with_server(() => {
    FourSuccessors { hana, ann, cy, di, .. } = four_successors()
    _ = register_acme(hana, ann)
    vault = register(hana, ann, "Vault", ["crypto"], group: "acme")
    resign(ann)
    edit_employee(hana, di, `{"skills":["sql","tax","crypto"]}`)
    expect answer(cy, first_offer(cy), "decline") == 204
    expect offers_of(di) == ["Billing Returns"] and whereabouts(hana, vault) == "ann"
  })
}

test "an item waits after its third decline, but is always proposed afresh if it's withdrawn" {
  with_server(() => {
    FourSuccessors { hana, mia, ann, bo, cy, di, ed } = four_successors()
    billing = register(hana, ann, "Billing", ["sql"])
    audit = register(hana, ed, "Audit", ["audit"])
    resign(ann)
    for person in [bo, cy, di] { expect answer(person, first_offer(person), "decline") == 204 }
    expect whereabouts(hana, billing) == "ann"
    ask_for_proposals(mia, ann)
    expect whereabouts(hana, billing) == "ann -> ed"

    edit_employee(hana, mia, `{"skills":["sql"]}`)
    way = each("resignation", "conflict", "decline")
    match way {
      "resignation" => resign(ed)
      "conflict" => mark_conflict(hana, billing, audit)
      else => expect answer(ed, first_offer(ed), "decline") == 204
    }

    expect whereabouts(hana, billing) == if way == "decline" { "ann" } else { "ann -> mia" }
  })
}

test "declines are counted for each item, so only part of a decline may be passed on" {
  with_server(() => {
    FourSuccessors { hana, ann, bo, cy, di, ed, .. } = four_successors()
    billing = register(hana, ann, "Billing", ["sql"], group: "acme")
    resign(ann)
    for person in [bo, cy] { expect answer(person, first_offer(person), "decline") == 204 }

    // Di's resignation puts her own item in one offer with the one that she was promised.
    portal = register(hana, di, "Portal", ["sql"], group: "acme")
    resign(di)
    edit_employee(hana, hana, `{"skills":["sql"]}`)  // So someone could still take Billing.
    expect offers_of(ed) == ["Billing Portal"] and answer(ed, first_offer(ed), "decline") == 204
    expect whereabouts(hana, billing) == "ann" and whereabouts(hana, portal) == "di -> bo"
  })
}
