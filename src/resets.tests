import json
import server/scenarios { Reply, anonymous, day, kill, start, wait }
import ./scenes {
  answer, edit_employee, Firm, first_offer, hire, hire_firm, invite, join, log_in, Person, refusal,
  resign, with_server,
}

with scenarios

fn reset(by: Person, id: Str) -> Reply { by.client.post("/employees/{id}/password-resets", "") }

// The status of a login. `join("x", code)` chooses the password "x password".
fn login_status(name: Str, password: Str) -> Int {
  anonymous()
    .post("/login", json.object().put("name", name).put("password", password).finish())
    .status()
}

fn restart() {
  kill()
  start([])
}

test "a reset shuts out the old password and token, and its code leads back to the same offer" {
  with_server(() => {
    Firm { hana, ann, bo, .. } = hire_firm()
    resign(ann)
    (offer, profile) = (first_offer(bo), bo.client.get("/me").body)
    reply = reset(hana, bo.id)
    code = reply.text_at("code")
    expect reply.status() == 201 and reply.text_at("id") == bo.id and reply.int_at("workload") == 7
    for _ in 0..2 {
      expect bo.client.get("/me").status() == 401 and login_status("bo", "bo password") == 401
      restart()
    }

    expect join("fresh", code).status() == 204
    expect bo.client.get("/me").status() == 401 and login_status("bo", "bo password") == 401
    back = log_in("bo", "fresh password")
    expect back.client.get("/me").body == profile and first_offer(back) == offer
    expect answer(back, offer, "accept") == 204
    expect refusal(join("thief", code)) == "403 bad_code"
  })
}

test "a reset ends any earlier code, from an invitation or from a reset" {
  with_server(() => {
    Firm { hana, pat, bo, .. } = hire_firm()
    for earlier in [invite(hana, "di"), reset(hana, bo.id)] {
      code = reset(pat, earlier.text_at("id")).text_at("code")
      expect refusal(join("thief", earlier.text_at("code"))) == "403 bad_code"
      expect join("fresh", code).status() == 204
    }
  })
}

test "a reset's code ends when its sender leaves personnel, and an invitation replaces it" {
  with_server(() => {
    Firm { hana, pat, bo, .. } = hire_firm()
    code = reset(pat, bo.id).text_at("code")
    edit_employee(hana, pat, `{"is_personnel":false}`)
    expect refusal(join("thief", code)) == "403 bad_code"

    invited = hana.client.post("/employees/{bo.id}/invitation", "")
    expect invited.status() == 201 and refusal(join("thief", code)) == "403 bad_code"
    expect join("fresh", invited.text_at("code")).status() == 204
  })
}

test "a reset's code lasts a week, and the old password doesn't come back" {
  with_server(() => {
    Firm { hana, bo, cy, .. } = hire_firm()
    (bos, cys) = (reset(hana, bo.id).text_at("code"), reset(hana, cy.id).text_at("code"))
    wait(day * 7 - 1h)
    expect join("fresh", cys).status() == 204
    wait(2h)
    expect refusal(join("fresh", bos)) == "403 bad_code"
      and login_status("bo", "bo password") == 401
  })
}

test "a refused reset changes nothing" {
  with_server(() => {
    Firm { hana, pat, mia, ann, bo, cy } = hire_firm()
    resign(cy)
    for id in [ann.id, mia.id, cy.id, "nobody"] {
      expect refusal(reset(mia, id)) == "403 not_allowed"
    }

    expect refusal(reset(cy, bo.id)) == "403 cleared"
    expect reset(hana, "nobody").status() == 404
    expect refusal(reset(hana, hana.id)) == "403 not_allowed"
    expect refusal(reset(hana, cy.id)) == "409 cleared"
    for person in [hana, pat, mia, ann, bo, cy] { expect person.client.get("/me").status() == 200 }
  })
}

test "the admin keeps their rights and invitations, and a restart doesn't restore their password" {
  with_server(() => {
    Firm { hana, pat, .. } = hire_firm()
    invitation = invite(hana, "di").text_at("code")
    code = reset(pat, hana.id).text_at("code")
    restart()
    expect login_status("hana", "hana password") == 401
    expect join("di", invitation).status() == 204 and join("fresh", code).status() == 204
    expect reset(log_in("hana", "fresh password"), pat.id).status() == 201
  })
}

test "a login that is an address, or has capitals, still works after a reset" {
  with_server(() => {
    hana = log_in("hana")
    for login in ["bo@example.com", "Cy"] {
      expect join("fresh", reset(hana, hire(hana, login).id).text_at("code")).status() == 204
      expect login_status(login, "fresh password") == 200
    }
  })
}
