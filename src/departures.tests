import json
import server/scenarios
import ./scenes {
  hire, hire_personnel, invite, log_in, refusal, register, resign, status_of, with_server,
}

with scenarios

test "a resignation is recorded once, by the leaver or by personnel" {
  with_server(() => {
    hana = log_in("hana")
    (mia, bo) = (hire(hana, "mia"), hire(hana, "bo"))
    ann = hire(hana, "ann", manager: mia.id)
    _ = register(hana, ann, "Van")
    path = "/employees/{ann.id}/resignation"
    expect refusal(mia.client.post(path, "")) == "403 not_allowed"
    expect bo.client.post(path, "").status() == 404
    expect hana.client.post("/employees/nobody/resignation", "").status() == 404

    recorder = if each(true, false) { ann } else { hana }
    reply = recorder.client.post(path, "")
    expect reply.text_at("status") == "leaving" and reply.int_at("items_left") == 1
    expect refusal(ann.client.post(path, "")) == "409 already_resigned"
  })
}

test "a departure is seen by the leaver, their manager and personnel" {
  with_server(() => {
    hana = log_in("hana")
    (mia, bo) = (hire(hana, "mia"), hire(hana, "bo"))
    ann = hire(hana, "ann", manager: mia.id)
    _ = register(hana, ann, "Van")
    expect mia.client.get("/departures/{ann.id}").status() == 404

    resign(ann)
    for person in [ann, mia, hana] {
      expect person.client.get("/departures/{ann.id}").text_at("items.0.name") == "Van"
      expect person.client.get("/departures").text_at("results.0.id") == ann.id
      expect person.client.get("/employees/{ann.id}").text_at("status") == "leaving"
    }

    expect bo.client.get("/departures/{ann.id}").status() == 404
    expect bo.client.get("/departures").int_at("results.size") == 0
    expect not bo.client.get("/employees").contains("leaving")
  })
}

test "a leaver's item can't be edited or removed" {
  with_server(() => {
    hana = log_in("hana")
    ann = hire(hana, "ann")
    van = register(hana, ann, "Van")
    resign(ann)
    expect refusal(hana.client.delete("/items/{van}")) == "409 in_handover"
    expect refusal(hana.client.patch("/items/{van}", `{"effort":2}`)) == "409 in_handover"
  })
}

test "someone who owns nothing is cleared at once, which ends their rights" {
  with_server(() => {
    hana = log_in("hana")
    (pat, bo) = (hire_personnel(hana, "pat"), hire(hana, "bo"))
    resign(pat)
    expect status_of(pat) == "cleared"
    expect refusal(pat.client.get("/employees")) == "403 cleared"
    expect hana.client.get("/departures").int_at("results.size") == 0
    expect bo.client.get("/employees/{pat.id}").status() == 404

    van = json.object().put("owner", pat.id).put("name", "Van").put("kind", "equipment")
    expect refusal(hana.client.post("/items", van.finish())) == "400 bad_owner"
  })
}

test "someone who is cleared can log in just to see their profile, and their login stays taken" {
  with_server(() => {
    hana = log_in("hana")
    resign(hire(hana, "bo"))
    bo = log_in("bo")
    expect status_of(bo) == "cleared" and refusal(bo.client.get("/offers")) == "403 cleared"
    expect refusal(invite(hana, "bo")) == "409 taken"
  })
}
