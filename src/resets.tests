// Tests of the password resets in invitations.stet.
import json
import tasks
import server/scenarios { anonymous, as_user, day, wait }
import ./companies { one_successor, OneSuccessor, three_in_personnel, ThreeInPersonnel }
import ./invitations { ResetView }
import ./scenes {
  answer, first_offer, hire, hire_personnel, invite, join, log_in, Person, refusal, reinvite, reset,
  resign, restart, set_manager, set_personnel, with_server,
}

with scenarios

// The status of a login. `join("x", code)` chooses the password "x password".
fn login_status(name: Str, password: Str) -> Int {
  anonymous()
    .post("/login", json.object().put("name", name).put("password", password).finish())
    .status()
}

// Who made each of someone's resets.
fn resetters(reader: Person, person: Person) -> List<Text> {
  page = reader.client.get("/employees/{person.id}/password-resets")
  json.decode<List<ResetView>>(page.json_at("results")).map(one => one.by)
}

test "a reset shuts out the old password and token, and its code leads back to the same offer" {
  with_server(() => {
    OneSuccessor { hana, ann, bo, .. } = one_successor()
    resign(ann)
    (offer, profile) = (first_offer(bo), bo.client.get("/me").body)
    reply = reset(hana, bo.id)
    code = reply.text_at("code")
    expect reply.status() == 201 and reply.text_at("id") == bo.id and reply.int_at("workload") == 7
    for _ in 0..2 {
      expect bo.client.get("/me").status() == 401 and login_status("bo", "bo password") == 401
      restart()
    }

    expect join("fresh", code).status() == 204
    expect bo.client.get("/me").status() == 401 and login_status("bo", "bo password") == 401
    back = log_in("bo", "fresh password")
    expect back.client.get("/me").body == profile and first_offer(back) == offer
    expect answer(back, offer, "accept") == 204
    expect refusal(join("thief", code)) == "403 bad_code"
  })
}

test "a reset ends any earlier code, from an invitation or from a reset" {
  with_server(() => {
    OneSuccessor { hana, pat, bo, .. } = one_successor()
    for earlier in [invite(hana, "di"), reset(hana, bo.id)] {
      code = reset(pat, earlier.text_at("id")).text_at("code")
      expect refusal(join("thief", earlier.text_at("code"))) == "403 bad_code"
      expect join("fresh", code).status() == 204
    }
  })
}

test "a reset ends the unused codes that the account has sent, for good, and no others" {
  with_server(() => {
    ThreeInPersonnel { hana, pat, quin, .. } = three_in_personnel()
    sent = [
      pat.client.post("/employees", `{"login":"zed","name":"Zed","is_personnel":true}`),
      reset(pat, quin.id),
      reinvite(pat, invite(hana, "flo").text_at("id")),
    ]

    gus = invite(hana, "gus").text_at("code")
    code = reset(hana, pat.id).text_at("code")
    for reply in sent {
      expect refusal(join("thief", reply.text_at("code"))) == "403 bad_code"
    }

    expect join("gus", gus).status() == 204

    expect join("pat", code).status() == 204
    restart()
    for reply in sent {
      expect refusal(join("thief", reply.text_at("code"))) == "403 bad_code"
    }

    expect join("quin", reinvite(log_in("pat"), quin.id).text_at("code")).status() == 204
  })
}

test "a change of password ends no code, and a reset leaves those who have joined alone" {
  with_server(() => {
    ThreeInPersonnel { hana, pat, .. } = three_in_personnel()
    code = invite(pat, "flo").text_at("code")
    change = `{"old_password":"pat password","new_password":"a better password"}`
    expect pat.client.put("/me/password", change).status() == 200
    expect join("flo", code).status() == 204

    flo = log_in("flo")
    expect reset(hana, pat.id).status() == 201
    expect flo.client.get("/me").status() == 200 and login_status("flo", "flo password") == 200
  })
}

test "a reset's code ends when its sender leaves personnel, and an invitation replaces it" {
  with_server(() => {
    OneSuccessor { hana, pat, bo, .. } = one_successor()
    code = reset(pat, bo.id).text_at("code")
    set_personnel(hana, pat, false)
    expect refusal(join("thief", code)) == "403 bad_code"

    invited = reinvite(hana, bo.id)
    expect invited.status() == 201 and refusal(join("thief", code)) == "403 bad_code"
    expect join("fresh", invited.text_at("code")).status() == 204
    expect resetters(hana, bo) == [pat.id, hana.id]
  })
}

test "a new invitation is listed as a reset, but only for someone who has had one" {
  with_server(() => {
    OneSuccessor { hana, pat, mia, bo, .. } = one_successor()
    expect reset(pat, bo.id).status() == 201
    expect refusal(reinvite(mia, bo.id)) == "403 not_allowed"
    invited = reinvite(hana, bo.id)
    expect invited.status() == 201 and join("bo", invited.text_at("code")).status() == 204
    expect resetters(log_in("bo"), bo) == [pat.id, hana.id]
    expect refusal(reinvite(hana, bo.id)) == "409 joined"
    expect resetters(hana, bo) == [pat.id, hana.id]

    flo = invite(hana, "flo").text_at("id")
    expect join("flo", reinvite(hana, flo).text_at("code")).status() == 204
    expect resetters(hana, log_in("flo")).is_empty()
  })
}

test "a reset's code lasts a week, and the old password doesn't come back" {
  with_server(() => {
    OneSuccessor { hana, bo, cy, .. } = one_successor()
    (bos, cys) = (reset(hana, bo.id).text_at("code"), reset(hana, cy.id).text_at("code"))
    wait(day * 7 - 1h)
    expect join("fresh", cys).status() == 204
    wait(2h)
    expect refusal(join("fresh", bos)) == "403 bad_code"
      and login_status("bo", "bo password") == 401
  })
}

test "a refused reset changes nothing" {
  with_server(() => {
    OneSuccessor { hana, pat, mia, ann, bo, cy } = one_successor()
    resign(cy)
    for id in [ann.id, mia.id, cy.id, "nobody"] {
      expect refusal(reset(mia, id)) == "403 not_allowed"
    }

    expect refusal(reset(cy, bo.id)) == "403 cleared"
    expect reset(hana, "nobody").status() == 404
    expect refusal(reset(hana, hana.id)) == "403 not_allowed"
    expect refusal(reset(hana, cy.id)) == "409 cleared"
    for person in [hana, pat, mia, ann, bo, cy] {
      expect person.client.get("/me").status() == 200 and resetters(hana, person).is_empty()
    }
  })
}

test "the admin keeps their rights but not their invitations, and a restart doesn't restore their password" {
  with_server(() => {
    OneSuccessor { hana, pat, .. } = one_successor()
    invitation = invite(hana, "di").text_at("code")
    code = reset(pat, hana.id).text_at("code")
    restart()
    expect login_status("hana", "hana password") == 401
    expect refusal(join("di", invitation)) == "403 bad_code" and join("fresh", code).status() == 204
    expect reset(log_in("hana", "fresh password"), pat.id).status() == 201
  })
}

test "a login that is an address, or has capitals, still works after a reset" {
  with_server(() => {
    hana = log_in("hana")
    for login in ["bo@example.com", "Cy"] {
      expect join("fresh", reset(hana, hire(hana, login).id).text_at("code")).status() == 204
      expect login_status(login, "fresh password") == 200
    }
  })
}

test "overseers read someone's resets, oldest first, and nobody else does" {
  with_server(() => {
    OneSuccessor { hana, pat, mia, bo, cy, .. } = one_successor()
    (first, second) = (reset(hana, bo.id).text_at("code"), reset(pat, bo.id).text_at("code"))
    expect refusal(join("bo", first)) == "403 bad_code" and join("bo", second).status() == 204
    set_manager(hana, bo, mia)
    overseers = [log_in("bo"), hana, mia]
    for _ in 0..2 {
      for reader in overseers { expect resetters(reader, bo) == [hana.id, pat.id] }
      restart()
    }

    expect cy.client.get("/employees/{bo.id}/password-resets").status() == 404
    expect hana.client.get("/employees/nobody/password-resets").status() == 404
    expect resetters(hana, cy).is_empty()

    resign(overseers[0])
    expect refusal(overseers[0].client.get("/employees/{bo.id}/password-resets")) == "403 cleared"
    expect resetters(hana, bo) == [hana.id, pat.id]
  })
}

test "resets come in pages, with their times, and a cursor leads to nobody else's" {
  with_server(() => {
    OneSuccessor { hana, pat, ann, bo, cy, .. } = one_successor()
    for by in [pat, hana] {
      expect reset(by, bo.id).status() == 201
      wait(1h)
    }

    first = hana.client.get("/employees/{bo.id}/password-resets?limit=1")
    query = "password-resets?limit=1&from={first.text_at("next")}"
    last = hana.client.get("/employees/{bo.id}/{query}")
    expect first.text_at("results.0.by") == pat.id and last.text_at("results.0.by") == hana.id
    expect not last.contains("next")
    gap = json.decode<ResetView>(last.json_at("results.0")).at
      - json.decode<ResetView>(first.json_at("results.0")).at
    expect 1h <= gap < 1h + 1m
    for other in [ann, cy] {
      expect other.client.get("/employees/{other.id}/{query}").int_at("results.size") == 0
    }
  })
}

test "someone who has been guessing their password can log in after a reset" {
  with_server(() => {
    hana = log_in("hana")
    bo = hire(hana, "bo")
    for n in 0..8 { expect login_status("bo", "wrong guess {n}") == 401 }
    expect join("fresh", reset(hana, bo.id).text_at("code")).status() == 204
    expect login_status("bo", "fresh password") == 200
  })
}

type WayIn = password | token | code

test "a password, token or code that's used during a reset leaves no way in" {
  set_time_limit(5m)
  with_server(() => {
    (hana, way) = (log_in("hana"), each(WayIn.all))
    bo = hire(hana, "bo")
    earlier_code = if way is :code { reset(hana, bo.id).text_at("code") } else { "" }
    change = `{"old_password":"bo password","new_password":"thief password"}`
    (attempt, reply) = simulate(
      only: [],
      () => tasks.all(
        () => match way {
          :password => anonymous().post("/login", `{"name":"bo","password":"bo password"}`)
          :token => bo.client.put("/me/password", change)
          :code => join("thief", earlier_code)
        },
        () => reset(hana, bo.id),
      ),
    )

    if attempt.status() == 200 {
      expect as_user("thief").with_login(attempt).get("/me").status() == 401
    }

    expect bo.client.get("/me").status() == 401
    for password in ["bo password", "thief password"] { expect login_status("bo", password) == 401 }
    expect join("fresh", reply.text_at("code")).status() == 204
  })
}

test "a code that's sent during its sender's reset doesn't outlast it" {
  with_server(() => {
    hana = log_in("hana")
    pat = hire_personnel(hana, "pat")
    (sent, reply) =
      simulate(only: [], () => tasks.all(() => invite(pat, "zed"), () => reset(hana, pat.id)))
    expect join("pat", reply.text_at("code")).status() == 204
    if sent.status() == 201 {
      expect refusal(join("thief", sent.text_at("code"))) == "403 bad_code"
    } else {
      expect sent.status() == 401 and invite(hana, "zed").status() == 201
    }
  })
}

test "of two resets at once, both are listed, and only the later one's code works" {
  with_server(() => {
    hana = log_in("hana")
    pat = hire_personnel(hana, "pat")
    bo = hire(hana, "bo")
    codes = simulate(only: [], () => tasks.map([hana, pat], by => reset(by, bo.id).text_at("code")))
    order = resetters(hana, bo)
    expect order == [hana.id, pat.id] or order == [pat.id, hana.id]
    later = if order[1] == hana.id { 0 } else { 1 }
    expect refusal(join("thief", codes[1 - later])) == "403 bad_code"
    expect join("fresh", codes[later]).status() == 204
  })
}

test "two members of personnel who reset each other at once aren't both shut out" {
  with_server(() => {
    hana = log_in("hana")
    pat = hire_personnel(hana, "pat")
    (by_hana, _) =
      simulate(only: [], () => tasks.all(() => reset(hana, pat.id), () => reset(pat, hana.id)))
    (first, second) = if by_hana.status() == 201 { (hana, pat) } else { (pat, hana) }
    expect second.client.get("/me").status() == 401
    expect resetters(first, second) == [first.id] and resetters(first, first).is_empty()
  })
}

test "whatever fails, a reset and its record are saved together, and once" {
  set_time_limit(5m)
  with_server(() => {
    hana = log_in("hana")
    bo = hire(hana, "bo")
    retrying = Person { ..hana, client: hana.client.with_header("idempotency-key", "k") }
    reply = simulate(() => reset(retrying, bo.id))

    is_saved = not resetters(hana, bo).is_empty()
    if reply.end is :status(201) { expect is_saved }
    status = if is_saved { 401 } else { 200 }
    expect bo.client.get("/me").status() == status and login_status("bo", "bo password") == status

    // A code is only shown once, so if its reply was lost, personnel send a new invitation.
    retry = reset(retrying, bo.id)
    if is_saved {
      expect refusal(retry) == "409 already_done"
    } else {
      expect retry.status() == 201
    }

    expect resetters(hana, bo) == [hana.id]
    if reply.end is :status(201) { expect join("fresh", reply.text_at("code")).status() == 204 }
  })
}
