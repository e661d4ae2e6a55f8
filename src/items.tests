import json
import server/scenarios
import ./scenes { hire, log_in, refusal, register, with_server }

with scenarios

test "personnel add, edit and remove items, which count toward their owner's workload" {
  with_server(() => {
    hana = log_in("hana")
    ann = hire(hana, "ann")
    ledger = register(hana, ann, "Ledger", effort: 5)
    laptop = register(hana, ann, "Laptop")
    expect ann.client.get("/me").int_at("workload") == 6

    expect hana.client.patch("/items/{ledger}", `{"effort":8}`).text_at("name") == "Ledger"
    expect hana.client.delete("/items/{laptop}").status() == 204
    expect ann.client.get("/me").int_at("workload") == 8
    expect ann.client.get("/employees/{ann.id}/items").int_at("results.size") == 1

    expect refusal(ann.client.patch("/items/{ledger}", `{"effort":1}`)) == "403 not_allowed"
    expect refusal(ann.client.delete("/items/{ledger}")) == "403 not_allowed"
  })
}

test "an item needs a real owner, which an edit can't change" {
  with_server(() => {
    hana = log_in("hana")
    expect refusal(hana.client.post("/items", `{"owner":"nobody","name":"Van","kind":"equipment"}`))
      == "400 bad_owner"

    van = register(hana, hire(hana, "ann"), "Van")
    expect hana.client.patch("/items/{van}", json.object().put("owner", hana.id).finish()).status()
      == 400
  })
}

test "an item is seen by its owner, their manager and personnel" {
  with_server(() => {
    hana = log_in("hana")
    (mia, bo) = (hire(hana, "mia"), hire(hana, "bo"))
    ann = hire(hana, "ann", manager: mia.id)
    van = register(hana, ann, "Van")
    for path in ["/items/{van}", "/employees/{ann.id}/items"] {
      for person in [ann, mia, hana] { expect person.client.get(path).contains("Van") }
      expect bo.client.get(path).status() == 404
    }
  })
}
