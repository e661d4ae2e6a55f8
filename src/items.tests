import json { Json }
import server/scenarios
import ./companies { three_in_personnel, ThreeInPersonnel }
import ./scenes { hire, log_in, refusal, register, resign, with_server }

with scenarios

test "personnel add, edit and remove items, which count toward their owner's workload" {
  with_server(() => {
    hana = log_in("hana")
    ann = hire(hana, "ann")
    ledger = register(hana, ann, "Ledger", effort: 5)
    laptop = register(hana, ann, "Laptop")
    expect ann.client.get("/me").int_at("workload") == 6

    expect hana.client.patch("/items/{ledger}", `{"effort":8}`).text_at("name") == "Ledger"
    expect hana.client.delete("/items/{laptop}").status() == 204
    expect ann.client.get("/me").int_at("workload") == 8
    expect ann.client.get("/employees/{ann.id}/items").int_at("results.size") == 1

    expect refusal(ann.client.patch("/items/{ledger}", `{"effort":1}`)) == "403 not_allowed"
    expect refusal(ann.client.delete("/items/{ledger}")) == "403 not_allowed"
  })
}

test "someone in personnel registers their own items, but someone else has to edit or remove them" {
  with_server(() => {
    ThreeInPersonnel { pat, quin, .. } = three_in_personnel()
    laptop = "/items/{register(pat, pat, "Laptop", ["it"])}"
    phone = "/items/{register(pat, pat, "Phone")}"
    before = pat.client.get(laptop).body
    for reply in [pat.client.patch(laptop, `{"name":"Junk"}`), pat.client.delete(laptop)] {
      expect refusal(reply) == "403 not_allowed"
    }

    expect pat.client.get(laptop).body == before
    expect quin.client.patch(phone, `{"name":"Mobile"}`).status() == 200
    expect quin.client.delete(phone).status() == 204

    resign(pat)
    departure = pat.client.get("/departures/{pat.id}")
    expect departure.text_at("status") == "leaving" and departure.int_at("items_left") == 1
    for by in [pat, quin] {
      expect refusal(by.client.patch(laptop, `{"name":"Junk"}`)) == "409 in_handover"
      expect refusal(by.client.delete(laptop)) == "409 in_handover"
    }
  })
}

test "an item needs a real owner, which an edit can't change" {
  with_server(() => {
    hana = log_in("hana")
    expect refusal(hana.client.post("/items", `{"owner":"nobody","name":"Van","kind":"equipment"}`))
      == "400 bad_owner"

    van = register(hana, hire(hana, "ann"), "Van")
    expect hana.client.patch("/items/{van}", json.object().put("owner", hana.id).finish()).status()
      == 400
  })
}

// An item at every limit. Its fields have plain types, so that a test can go past them.
data Largest is Json {
  owner: Text,
  name: Text = "é".repeat(120),
  kind: Kind = :system,
  skills: List<Text> = List.filled_by(10, n => "skill {n}"),
  effort: Int = 1_000,
  group: Text = "g".repeat(40),
}

test "an item may reach each of its limits but not pass it, and an edit can take its group away" {
  with_server(() => {
    hana = log_in("hana")
    largest = Largest { owner: hire(hana, "bo").id }
    added = hana.client.post("/items", json.encode(largest))
    expect added.status() == 201
    for past_a_limit in [
      Largest { ..largest, name: "é".repeat(121) },
      Largest { ..largest, skills: largest.skills + ["one more"] },
      Largest { ..largest, effort: 0 },
      Largest { ..largest, effort: 1_001 },
      Largest { ..largest, group: "g".repeat(41) },
    ] {
      expect hana.client.post("/items", json.encode(past_a_limit)).status() == 400
    }

    edited = hana.client.patch("/items/{added.text_at("id")}", `{"group":null}`)
    expect edited.status() == 200 and added.text_at("group") == largest.group
    expect edited.body == added.body.replace(`"group":` + "\"{largest.group}\",", "")
    expect not edited.contains("group")
  })
}

test "an item is seen by its owner, their manager and personnel" {
  with_server(() => {
    hana = log_in("hana")
    (mia, bo) = (hire(hana, "mia"), hire(hana, "bo"))
    ann = hire(hana, "ann", manager: mia.id)
    van = register(hana, ann, "Van")
    for path in ["/items/{van}", "/employees/{ann.id}/items"] {
      for person in [ann, mia, hana] { expect person.client.get(path).contains("Van") }
      expect bo.client.get(path).status() == 404
    }
  })
}
