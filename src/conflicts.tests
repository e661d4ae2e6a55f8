import json
import server/scenarios
import ./scenes {
  hire, hire_personnel, log_in, mark_conflict, refusal, register, resign, with_server,
}

with scenarios

test "a conflict shows on both items, until it's lifted or one of them is removed" {
  with_server(() => {
    hana = log_in("hana")
    (pay, audit) = (register(hana, hana, "Pay"), register(hana, hire(hana, "ann"), "Audit"))
    for _ in 0..2 { mark_conflict(hana, pay, audit) }
    expect hana.client.get("/items/{pay}").json_at("conflicts") == json.encode([audit])
    expect hana.client.get("/items/{audit}").json_at("conflicts") == json.encode([pay])

    path = each("/items/{audit}/conflicts/{pay}", "/items/{audit}")
    expect hana.client.delete(path).status() == 204
    expect hana.client.get("/items/{pay}").json_at("conflicts") == "[]"
  })
}

test "only personnel mark a conflict, and only between two real items" {
  with_server(() => {
    hana = log_in("hana")
    ann = hire(hana, "ann")
    (pay, audit) = (register(hana, ann, "Pay"), register(hana, ann, "Audit"))
    expect refusal(ann.client.put("/items/{pay}/conflicts/{audit}", "")) == "403 not_allowed"
    expect refusal(hana.client.put("/items/{pay}/conflicts/{pay}", "")) == "400 same_item"
    expect hana.client.put("/items/{pay}/conflicts/nothing", "").status() == 404
  })
}

test "someone in personnel marks and lifts a conflict between their own items, even as a leaver" {
  with_server(() => {
    hana = log_in("hana")
    pat = hire_personnel(hana, "pat")
    (pay, audit) = (register(hana, pat, "Pay", ["it"]), register(hana, pat, "Audit", ["it"]))
    for is_leaving in [false, true] {
      if is_leaving { resign(pat) }
      mark_conflict(pat, pay, audit)
      expect pat.client.get("/items/{pay}").json_at("conflicts") == json.encode([audit])
      expect pat.client.delete("/items/{pay}/conflicts/{audit}").status() == 204
      expect pat.client.get("/items/{pay}").json_at("conflicts") == "[]"
    }
  })
}

test "an item has at most 50 conflicts" {
  with_server(() => {
    hana = log_in("hana")
    (pay, extra) = (register(hana, hana, "Pay"), register(hana, hana, "Extra"))
    for _ in 0..50 { mark_conflict(hana, pay, register(hana, hana, "Audit")) }
    for path in ["/items/{pay}/conflicts/{extra}", "/items/{extra}/conflicts/{pay}"] {
      expect refusal(hana.client.put(path, "")) == "409 too_many_conflicts"
    }
  })
}
