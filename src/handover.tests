import server/scenarios
import ./companies { two_successors, TwoSuccessors }
import ./scenes {
  answer, ask_for_proposals, first_offer, hire, refusal, register, status_of, whereabouts,
  with_server,
}

with scenarios

test "the manager settles what was declined, unanswered or never offered" {
  with_server(() => {
    TwoSuccessors { hana, mia, ann, bo, cy } = two_successors()
    ids = ["sql", "tax", "law"].map(skill => register(hana, ann, skill, [copy skill]))
    scenes.resign(ann)
    for person in [bo, cy] { expect answer(person, first_offer(person), "decline") == 204 }
    unanswered = first_offer(cy)

    expect scenes.settle(mia, ann, bo, [ids[0], ids[1], ids[0]]).int_at("items_left") == 1
    expect answer(cy, unanswered, "accept") == 404
    expect scenes.settle(mia, ann, mia, [ids[2]]).text_at("status") == "cleared"
    expect ids.map(id => whereabouts(hana, id)) == ["bo", "bo", "mia"]
  })
}

test "a settlement that would break a rule moves nothing" {
  with_server(() => {
    TwoSuccessors { hana, mia, ann, bo, cy } = two_successors()
    (pay, audit) = (register(hana, ann, "Pay", ["tax"]), register(hana, ann, "Audit", ["law"]))
    van = register(hana, bo, "Van", ["driving"])
    scenes.mark_conflict(hana, pay, audit)
    for leaver in [ann, bo] { scenes.resign(leaver) }

    expect refusal(scenes.settle(mia, ann, mia, [pay, audit])) == "409 conflicting_duties"
    expect refusal(scenes.settle(mia, ann, cy, [audit])) == "409 conflicting_duties"
    expect refusal(scenes.settle(mia, ann, bo, [pay])) == "409 not_staying"
    expect refusal(scenes.settle(mia, ann, ann, [pay])) == "409 not_staying"
    expect refusal(scenes.settle(mia, ann, mia, [pay, van])) == "409 not_owned"
    expect [pay, audit, van].map(id => whereabouts(hana, id)) == ["ann -> cy", "ann", "bo"]
  })
}

test "a settlement that names the wrong item tells nothing about its successor" {
  with_server(() => {
    TwoSuccessors { hana, ann, bo, cy, .. } = two_successors()
    max = hire(hana, "max")
    lee = hire(hana, "lee", manager: max.id)
    pay = register(hana, lee, "Pay", ["law"])
    scenes.mark_conflict(hana, pay, register(hana, cy, "Audit"))
    _ = register(hana, ann, "Van", ["law"])
    for leaver in [ann, lee] { scenes.resign(leaver) }

    // Max oversees none of them, so he mustn't learn that Ann is leaving, or that Cy audits.
    for successor in [ann, bo, cy] {
      expect refusal(scenes.settle(max, lee, successor, [pay, "made up"])) == "409 not_owned"
    }
  })
}

test "a settlement that nobody could take doesn't tell who is leaving" {
  with_server(() => {
    TwoSuccessors { hana, ann, bo, .. } = two_successors()
    max = hire(hana, "max")
    lee = hire(hana, "lee", manager: max.id)
    (pay, audit) = (register(hana, lee, "Pay", ["law"]), register(hana, lee, "Audit", ["law"]))
    scenes.mark_conflict(hana, pay, audit)
    _ = register(hana, ann, "Van", ["law"])
    for leaver in [ann, lee] { scenes.resign(leaver) }

    // Nothing moves, so Max could try this on the whole directory.
    for successor in [bo, ann] {
      expect refusal(scenes.settle(max, lee, successor, [pay, audit])) == "409 conflicting_duties"
    }
  })
}

test "personnel settle only once the manager has gone, and never for themselves" {
  with_server(() => {
    TwoSuccessors { hana, mia, ann, bo, .. } = two_successors()
    (van, files) = (register(hana, ann, "Van", ["law"]), register(hana, hana, "Files", ["law"]))
    expect scenes.settle(mia, ann, bo, [van]).status() == 404
    scenes.resign(ann)
    expect scenes.settle(bo, ann, bo, [van]).status() == 404
    for other in [ann, hana] {
      expect refusal(scenes.settle(other, ann, bo, [van])) == "403 not_allowed"
    }

    scenes.resign(mia)
    expect refusal(scenes.settle(mia, ann, bo, [van])) == "403 cleared"
    expect scenes.settle(hana, ann, bo, [van]).status() == 200 and status_of(ann) == "cleared"

    scenes.resign(hana)
    expect refusal(scenes.settle(hana, hana, bo, [files])) == "403 not_allowed"
  })
}

test "fresh proposals pass over those who declined, and leave open offers alone" {
  with_server(() => {
    TwoSuccessors { hana, mia, ann, bo, cy } = two_successors()
    ids = ["sql", "tax", "law"].map(skill => register(hana, ann, skill, [copy skill]))
    scenes.resign(ann)
    for person in [bo, cy] { expect answer(person, first_offer(person), "decline") == 204 }
    open_offer = first_offer(cy)
    _ = hire(hana, "di", ["sql", "law"])

    expect refusal(ann.client.post("/departures/{ann.id}/proposals", "")) == "403 not_allowed"
    ask_for_proposals(mia, ann)
    expect ids.map(id => whereabouts(hana, id)) == ["ann -> di", "ann -> cy", "ann -> di"]
    expect answer(cy, open_offer, "accept") == 204
  })
}
