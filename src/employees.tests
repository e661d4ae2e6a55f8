import json
import tasks
import server/scenarios { kill, start }
import ./companies { three_in_personnel, ThreeInPersonnel }
import ./scenes {
  answer, first_offer, hire, hire_personnel, invite, join, log_in, refusal, register, reinvite,
  reset, resign, set_personnel, settle, status_of, with_server,
}

with scenarios

test "personnel add an employee, whose code works once" {
  with_server(() => {
    hana = log_in("hana")
    code = invite(hana, "ann", ["sql"], hana.id).text_at("code")
    expect join("ann", code).status() == 204
    expect refusal(join("thief", code)) == "403 bad_code"

    ann = log_in("ann")
    me = ann.client.get("/me")
    expect me.json_at("skills") == `["sql"]` and me.text_at("manager") == hana.id
    expect refusal(invite(ann, "bo")) == "403 not_allowed"
    expect refusal(invite(hana, "ann")) == "409 taken"
    expect refusal(invite(hana, "bo", manager: "nobody")) == "400 bad_manager"
    expect invite(hana, "bo", ["SQL"]).status() == 400
  })
}

test "a leaver in personnel can't hire, edit, invite, reset or resign for anyone, but keeps the rest" {
  with_server(() => {
    ThreeInPersonnel { hana, pat, quin, mia, bo } = three_in_personnel()
    _ = register(hana, pat, "Payments", ["sql"])
    flo = invite(pat, "flo")
    seen_by_bo = bo.client.get("/employees/{pat.id}").body
    resign(pat)
    directory = hana.client.get("/employees").body
    for reply in [
      invite(pat, "zed"),
      pat.client.patch("/employees/{pat.id}", `{"manager":null}`),
      pat.client.patch("/employees/{hana.id}", `{"is_personnel":false}`),
      reinvite(pat, flo.text_at("id")),
      reset(pat, mia.id),
      pat.client.post("/employees/{quin.id}/resignation", ""),
    ] {
      expect refusal(reply) == "403 not_allowed"
    }

    expect hana.client.get("/employees").body == directory and status_of(quin) == "employed"
    expect mia.client.get("/departures/{pat.id}").status() == 200
    expect invite(hana, "zed").status() == 201
    expect refusal(pat.client.post("/employees/{pat.id}/resignation", "")) == "409 already_resigned"

    _ = register(pat, bo, "Desk")
    expect pat.client.get("/clearances").status() == 200
    expect bo.client.get("/employees/{pat.id}").body == seen_by_bo
    expect join("flo", flo.text_at("code")).status() == 204
    expect answer(bo, first_offer(bo), "accept") == 204 and status_of(pat) == "cleared"
  })
}

test "a leaver in personnel keeps their other rights until they're taken out of it, or cleared" {
  with_server(() => {
    hana = log_in("hana")
    (pat, bo) = (hire_personnel(hana, "pat"), hire(hana, "bo"))
    van = register(hana, pat, "Van", ["driving"])
    resign(pat)
    desk = "/items/{register(pat, bo, "Desk")}"
    expect pat.client.patch(desk, `{"effort":2}`).status() == 200
    expect pat.client.get("/clearances").status() == 200

    is_cleared = each(true, false)
    if is_cleared {
      expect settle(hana, pat, hana, [van]).text_at("status") == "cleared"
    } else {
      set_personnel(hana, pat, false)
    }

    for reply in [
      invite(pat, "di"),
      reset(pat, bo.id),
      pat.client.delete(desk),
      pat.client.get("/clearances"),
    ] {
      expect refusal(reply) == if is_cleared { "403 cleared" } else { "403 not_allowed" }
    }
  })
}

test "two members of personnel who record each other's resignation at once don't both leave" {
  with_server(() => {
    hana = log_in("hana")
    pat = hire_personnel(hana, "pat")
    for person in [hana, pat] { _ = register(hana, person, "Van", ["driving"]) }
    statuses = simulate(only: [], () => tasks.map([(hana, pat), (pat, hana)], ((by, leaver)) => {
      by.client.post("/employees/{leaver.id}/resignation", "").status()
    }))

    expect statuses == [201, 403] or statuses == [403, 201]
    expect [pat, hana].map(person => status_of(person) == "leaving")
      == statuses.map(status => status == 201)
  })
}

test "when the last member of personnel resigns, a new admin takes over" {
  with_server(() => {
    hana = log_in("hana")
    van = register(hana, hana, "Van", ["driving"])
    resign(hana)
    expect refusal(invite(hana, "bo")) == "403 not_allowed"

    kill()
    start(["ADMIN_NAME=ida", "ADMIN_PASSWORD=ida password"])
    ida = log_in("ida")
    expect settle(ida, hana, hire(ida, "bo"), [van]).text_at("status") == "cleared"
  })
}

test "only personnel edit an employee" {
  with_server(() => {
    hana = log_in("hana")
    ann = hire(hana, "ann", ["sql"], hana.id)
    path = "/employees/{ann.id}"
    expect refusal(ann.client.patch(path, `{"is_personnel":true}`)) == "403 not_allowed"
    expect refusal(hana.client.patch(path, json.object().put("manager", ann.id).finish()))
      == "400 bad_manager"
    expect refusal(hana.client.patch("/employees/{hana.id}", `{"is_personnel":false}`))
      == "403 not_allowed"

    expect hana.client.patch(path, `{"name":"Ann Lee","manager":null}`).status() == 200
    expect hana.client.patch(path, `{}`).status() == 200
    seen = ann.client.get(path)
    expect seen.text_at("name") == "Ann Lee" and seen.json_at("skills") == `["sql"]`
    expect not seen.contains(hana.id)
  })
}
