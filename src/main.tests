// Tests of the server as a whole.
import json
import tasks
import server/access_test { Customer }
import server/request_search
import server/scenarios { anonymous }
import ./companies { two_successors, TwoSuccessors }
import ./scenes {
  answer, answer_part, ask_for_proposals, decline_because, decline_naming, edit_employee,
  first_offer, hire, log_in, mark_conflict, offers_of, register, reinvite, reset, resign, restart,
  settle, status_of, whereabouts, with_server,
}

test "the admin is added once, as a member of personnel" with scenarios {
  with_server(() => {
    hana = log_in("hana")
    restart()
    me = hana.client.get("/me")
    expect me.text_at("id") == hana.id and me.json_at("is_personnel") == "true"
    expect anonymous().get("/me").status() == 401
  })
}

test "an acceptance, a settlement and the successor's resignation can come in any order"
    with scenarios {
  with_server(() => {
    TwoSuccessors { hana, mia, ann, bo, .. } = two_successors()
    reports = register(hana, ann, "Reports", ["sql"])
    resign(ann)
    offer = first_offer(bo)
    statuses = simulate(only: [], () => tasks.map_index(3, turn => match turn {
      0 => answer(bo, offer, "accept")
      1 => settle(mia, ann, mia, [reports]).status()
      else => hana.client.post("/employees/{bo.id}/resignation", "").status()
    }))

    if statuses[0] == 204 {
      expect statuses == [204, 409, 201] and whereabouts(hana, reports) == "bo -> cy"
      expect status_of(bo) == "leaving"
    } else {
      // Bo gets 403 if he has been cleared by then, and otherwise finds the offer gone.
      expect statuses == [403, 200, 201] or statuses == [404, 200, 201]
      expect whereabouts(hana, reports) == "mia" and status_of(bo) == "cleared"
    }

    expect hana.client.get("/clearances/{ann.id}").int_at("handovers.size") == 1
  })
}

test "two leavers who resign together don't give one person conflicting duties" with scenarios {
  with_server(() => {
    TwoSuccessors { hana, ann, bo, .. } = two_successors()
    (pay, audit) = (register(hana, ann, "Pay", ["tax"]), register(hana, bo, "Audit", ["tax"]))
    mark_conflict(hana, pay, audit)
    _ = simulate(only: [], () => tasks.map([ann, bo], leaver => resign(leaver)))
    found = [pay, audit].map(id => whereabouts(hana, id))
    expect found == ["ann -> cy", "bo"] or found == ["ann", "bo -> cy"]
  })
}

test "whatever fails, a handover and its clearance are saved together, and once" with scenarios {
  set_time_limit(5m)
  with_server(() => {
    hana = log_in("hana")
    ann = hire(hana, "ann")
    ids = ["Acme", "Portal"].map(name => register(hana, ann, name, group: "acme"))
    resign(ann)
    (client, path) =
      (hana.client.with_header("idempotency-key", "k"), "/offers/{first_offer(hana)}/accept")
    reply = simulate(() => client.post(path, ""))

    is_saved = status_of(ann) == "cleared"
    if reply.end is :status(204) { expect is_saved }
    expect ids.all(id => whereabouts(hana, id) == if is_saved { "hana" } else { "ann -> hana" })

    expect client.post(path, "").status() == 204
    expect hana.client.get("/clearances/{ann.id}").int_at("handovers.size") == 2
  })
}

test "answers for different parts of an offer, and a settlement, can come in any order"
    with scenarios {
  with_server(() => {
    TwoSuccessors { hana, mia, ann, bo, cy } = two_successors()
    ids = ["Acme", "Portal"].map(name => register(hana, ann, name, ["sql"], group: "acme"))
    resign(ann)
    offer = first_offer(bo)
    statuses = simulate(only: [], () => tasks.map_index(3, turn => match turn {
      0 => answer_part(bo, offer, "accept", [ids[0]]).status()
      1 => answer_part(bo, offer, "decline", ids).status()
      else => settle(mia, ann, mia, [ids[1]]).status()
    }))

    // The decline names both items, so it goes through only if it comes first.
    found = ids.map(id => whereabouts(hana, id))
    if statuses[1] == 204 {
      expect statuses == [404, 204, 200] and found == ["ann -> cy", "mia"]
      expect offers_of(cy) == ["Acme"]
    } else {
      expect statuses == [204, 409, 200] or statuses == [204, 404, 200]
      expect found == ["bo", "mia"] and status_of(ann) == "cleared"
    }
  })
}

test "whatever fails, a decline, its reason and the next offer are saved together, and once"
    with scenarios {
  set_time_limit(5m)
  with_server(() => {
    hana = log_in("hana")
    (ann, bo) = (hire(hana, "ann"), hire(hana, "bo", ["sql", "tax"]))
    edit_employee(hana, hana, `{"skills":["sql"]}`)
    for skill in ["sql", "tax"] { _ = register(hana, ann, skill, [copy skill], group: "acme") }
    resign(ann)
    (client, path) =
      (bo.client.with_header("idempotency-key", "k"), "/offers/{first_offer(bo)}/decline")
    reply = simulate(() => client.post(path, `{"reason":"Too busy"}`))

    is_saved = offers_of(bo).is_empty()
    if reply.end is :status(204) { expect is_saved }
    expect (offers_of(hana) == ["sql"]) == is_saved
    expect hana.client.get("/departures/{ann.id}/leftovers").contains("Too busy") == is_saved

    expect client.post(path, `{"reason":"Too busy"}`).status() == 204
    expect hana.client.get("/departures/{ann.id}/leftovers").int_at("results.0.declines.size") == 1
    expect offers_of(hana) == ["sql"]
  })
}

test "a decline and the resignation of the colleague that it names can come in either order"
    with scenarios {
  with_server(() => {
    TwoSuccessors { hana, mia, ann, bo, .. } = two_successors()
    reports = register(hana, ann, "Reports", ["sql"])
    _ = register(hana, mia, "Van", ["driving"])
    resign(ann)
    _ = simulate(only: [], () => tasks.map_index(2, turn => {
      if turn == 0 { expect decline_naming(bo, mia.id).status() == 204 } else { resign(mia) }
    }))

    expect whereabouts(hana, reports) == "ann -> cy"
  })
}

test "two declines that name one colleague together don't give them conflicting duties"
    with scenarios {
  with_server(() => {
    TwoSuccessors { hana, mia, ann, bo, cy } = two_successors()
    (pay, audit) = (register(hana, ann, "Pay", ["sql"]), register(hana, ann, "Audit", ["tax"]))
    mark_conflict(hana, pay, audit)
    resign(ann)
    statuses =
      simulate(only: [], () => tasks.map([bo, cy], one => decline_naming(one, mia.id).status()))
    found = [pay, audit].map(id => whereabouts(hana, id))
    expect statuses == [204, 204]
    expect found == ["ann -> mia", "ann"] or found == ["ann -> cy", "ann -> mia"]
  })
}

test "whatever fails, a decline and the offer to the colleague are saved together, and once"
    with scenarios {
  set_time_limit(5m)
  with_server(() => {
    hana = log_in("hana")
    (ann, bo) = (hire(hana, "ann"), hire(hana, "bo", ["sql"]))
    reports = register(hana, ann, "Reports", ["sql"])
    resign(ann)
    (client, path) =
      (bo.client.with_header("idempotency-key", "k"), "/offers/{first_offer(bo)}/decline")
    body = json.object().put("pass_to", hana.id).finish()
    reply = simulate(() => client.post(path, body))

    is_saved = offers_of(bo).is_empty()
    if reply.end is :status(204) { expect is_saved }
    expect whereabouts(hana, reports) == if is_saved { "ann -> hana" } else { "ann -> bo" }

    expect client.post(path, body).status() == 204 and offers_of(hana) == ["Reports"]
    expect hana.client.get("/items/{reports}").int_at("declined_by.size") == 1
  })
}

// Adds a team that has one departure finished and one under way, using every route on the way.
// Successors are sought across the company, so the team's items need a skill that only it has.
fn set_up_team(name: Str) -> Customer {
  hana = log_in("hana")
  manager = hire(hana, "{name}-manager")
  (heir, leaver, gone) = (
    hire(hana, "{name}-heir", [copy name], manager.id),
    hire(hana, "{name}-leaver", manager: manager.id),
    hire(hana, "{name}-gone", manager: manager.id),
  )

  invitation = json.object()
    .put("login", "{name}-newcomer")
    .put("name", name)
    .put("skills", ["tax", "law"])
    .put("manager", manager.id)
    .put("is_personnel", false)
  newcomer = hana.client.post("/employees", invitation.finish()).text_at("id")
  expect reinvite(hana, newcomer).status() == 201
  expect reset(hana, newcomer).status() == 201
  expect manager.client.get("/employees/{newcomer}/password-resets").int_at("results.size") == 1
  expect hana.client.patch("/employees/{newcomer}", `{"skills":["sql"]}`).status() == 200

  van = register(hana, gone, "{name}'s van", [copy name])
  resign(gone)
  expect settle(manager, gone, heir, [van]).status() == 200
  expect hana.client.patch("/items/{van}", `{"effort":2}`).status() == 200

  duties = List.filled_by(7, n => register(hana, leaver, "{name}'s duty {n}", [copy name]))
  mark_conflict(hana, duties[4], duties[5])
  resign(leaver)
  expect settle(manager, leaver, manager, [duties[6]]).status() == 200
  expect answer(heir, first_offer(heir), "accept") == 204
  expect decline_because(heir, "{name}'s reason").status() == 204
  expect decline_naming(heir, manager.id).status() == 204
  ask_for_proposals(manager, leaver)
  expect manager.client.get("/employees/{leaver.id}/items").contains(name)
  expect manager.client.get("/departures/{leaver.id}/leftovers").contains(name)

  Customer {
    people: [manager.client, heir.client, leaver.client],
    staff: [hana.client],
    staff_only: [
      "POST /employees",
      "PATCH /employees/:id",
      "POST /employees/:id/invitation",
      "POST /employees/:id/password-resets",
      "POST PUT PATCH DELETE /items/*",
      "/clearances/*",
    ],
    refused: [(gone.client, "/* except /me/* /login /logout /join /healthz")],
  }
}

test "each route keeps teams apart, and refuses those whom it isn't for" with scenarios {
  set_time_limit(5m)
  access_test.run(with_server, set_up_team, [
    // The directory is for the whole company.
    :shared_reply("GET /employees"),
    :shared_input("GET /employees/:id", "id"),

    // An invitation's code works for whoever it's handed to.
    :shared_input("POST /join", "code"),

    // Any text will do as a new password, even another team's code.
    :shared_input("PUT /me/password", "new_password"),
  ])
}

test "no sequence of requests breaks a rule" (seed: request_search.Seed) with scenarios {
  set_time_limit(5m)
  request_search.run(with_server, seed, name => {
    team = set_up_team(name)
    Customer { people: team.staff + team.people }
  })
}
