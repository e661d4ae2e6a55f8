import json
import server/scenarios
import ./scenes {
  Department, hire, hire_department, log_in, refusal, register, resign, with_server,
}

with scenarios

test "personnel add, edit and remove items, which count toward their owner's workload" {
  with_server(() => {
    hana = log_in("hana")
    ann = hire(hana, "ann")
    ledger = register(hana, ann, "Ledger", effort: 5)
    laptop = register(hana, ann, "Laptop")
    expect ann.client.get("/me").int_at("workload") == 6

    expect hana.client.patch("/items/{ledger}", `{"effort":8}`).text_at("name") == "Ledger"
    expect hana.client.delete("/items/{laptop}").status() == 204
    expect ann.client.get("/me").int_at("workload") == 8
    expect ann.client.get("/employees/{ann.id}/items").int_at("results.size") == 1

    expect refusal(ann.client.patch("/items/{ledger}", `{"effort":1}`)) == "403 not_allowed"
    expect refusal(ann.client.delete("/items/{ledger}")) == "403 not_allowed"
  })
}

test "someone in personnel registers their own items, but someone else has to edit or remove them" {
  with_server(() => {
    Department { pat, quin, .. } = hire_department()
    laptop = "/items/{register(pat, pat, "Laptop", ["it"])}"
    phone = "/items/{register(pat, pat, "Phone")}"
    before = pat.client.get(laptop).body
    for reply in [pat.client.patch(laptop, `{"name":"Junk"}`), pat.client.delete(laptop)] {
      expect refusal(reply) == "403 not_allowed"
    }

    expect pat.client.get(laptop).body == before
    expect quin.client.patch(phone, `{"name":"Mobile"}`).status() == 200
    expect quin.client.delete(phone).status() == 204

    resign(pat)
    departure = pat.client.get("/departures/{pat.id}")
    expect departure.text_at("status") == "leaving" and departure.int_at("items_left") == 1
    for by in [pat, quin] {
      expect refusal(by.client.patch(laptop, `{"name":"Junk"}`)) == "409 in_handover"
      expect refusal(by.client.delete(laptop)) == "409 in_handover"
    }
  })
}

test "an item needs a real owner, which an edit can't change" {
  with_server(() => {
    hana = log_in("hana")
    expect refusal(hana.client.post("/items", `{"owner":"nobody","name":"Van","kind":"equipment"}`))
      == "400 bad_owner"

    van = register(hana, hire(hana, "ann"), "Van")
    expect hana.client.patch("/items/{van}", json.object().put("owner", hana.id).finish()).status()
      == 400
  })
}

test "an item is seen by its owner, their manager and personnel" {
  with_server(() => {
    hana = log_in("hana")
    (mia, bo) = (hire(hana, "mia"), hire(hana, "bo"))
    ann = hire(hana, "ann", manager: mia.id)
    van = register(hana, ann, "Van")
    for path in ["/items/{van}", "/employees/{ann.id}/items"] {
      for person in [ann, mia, hana] { expect person.client.get(path).contains("Van") }
      expect bo.client.get(path).status() == 404
    }
  })
}
