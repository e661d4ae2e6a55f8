import server/scenarios
import ./scenes {
  answer, first_offer, hire_team, register, resign, status_of, Team, whereabouts, with_server,
}

with scenarios

test "the leaver is cleared when the last offer is accepted" {
  with_server(() => {
    Team { hana, ann, bo, cy, .. } = hire_team()
    related = ["Acme", "Portal"].map(name => register(hana, ann, name, ["sql"], group: "acme"))
    returns = register(hana, ann, "Returns", ["tax"])
    resign(ann)
    offers = bo.client.get("/offers")
    expect offers.int_at("results.size") == 1 and offers.int_at("results.0.items.size") == 2

    expect answer(bo, first_offer(bo), "accept") == 204
    expect related.all(id => whereabouts(hana, id) == "bo") and status_of(ann) == "leaving"
    expect answer(cy, first_offer(cy), "accept") == 204
    expect whereabouts(hana, returns) == "cy" and status_of(ann) == "cleared"
  })
}

test "only its successor answers an offer, and only once" {
  with_server(() => {
    Team { hana, mia, ann, bo, cy } = hire_team()
    _ = register(hana, ann, "Reports", ["sql"])
    resign(ann)
    (offer, verb) = (first_offer(bo), each("accept", "decline"))
    for other in [hana, mia, ann, cy] { expect answer(other, offer, verb) == 404 }
    expect answer(bo, offer, verb) == 204
    expect answer(bo, offer, "accept") == 404 and answer(bo, offer, "decline") == 404
  })
}

test "a declined item stays with the leaver" {
  with_server(() => {
    Team { hana, mia, ann, bo, .. } = hire_team()
    reports = register(hana, ann, "Reports", ["sql"])
    resign(ann)
    expect bo.client.get("/items/{reports}").status() == 200
    expect answer(bo, first_offer(bo), "decline") == 204
    expect whereabouts(hana, reports) == "ann" and status_of(ann) == "leaving"
    expect mia.client.get("/departures/{ann.id}").text_at("items.0.declined_by.0") == bo.id
    expect bo.client.get("/items/{reports}").status() == 404
  })
}

test "a successor who resigns can't accept, and hands on what they had accepted" {
  with_server(() => {
    Team { hana, ann, bo, .. } = hire_team()
    ids = ["Reports", "Backups", "Archive"].map(name => register(hana, ann, name, ["sql"]))
    resign(ann)
    expect answer(bo, first_offer(bo), "accept") == 204
    unanswered = first_offer(bo)
    resign(bo)
    expect answer(bo, unanswered, "accept") == 404
    expect ids.map(id => whereabouts(hana, id)) == ["bo -> cy", "ann -> cy", "ann -> cy"]
  })
}
