import server/scenarios { wait }
import ./companies { two_successors, TwoSuccessors }
import ./scenes { answer, first_offer, refusal, register, resign, settle, with_server }

with scenarios

test "personnel get a record of every handover, which later edits don't change" {
  with_server(() => {
    TwoSuccessors { hana, mia, ann, bo, cy } = two_successors()
    (reports, suits) =
      (register(hana, ann, "Reports", ["sql"]), register(hana, ann, "Suits", ["law"]))
    resign(ann)
    expect answer(bo, first_offer(bo), "accept") == 204
    path = "/clearances/{ann.id}"
    expect hana.client.get(path).status() == 404
    expect mia.client.get("/departures/{ann.id}").text_at("handovers.0.item") == reports

    wait(1m)
    expect settle(mia, ann, cy, [suits]).status() == 200
    record = hana.client.get(path)
    expect record.text_at("name") == "ann" and record.is_time_near("cleared_at", 0s)
    expect record.is_time_near("resigned_at", -1m) and record.int_at("handovers.size") == 2
    fields = ["item", "item_name", "successor", "successor_name", "decision", "decided_by"]
    expect fields.map(field => record.text_at("handovers.0.{field}")).join(" ")
      == "{reports} Reports {bo.id} bo accepted {bo.id}"
    expect fields.map(field => record.text_at("handovers.1.{field}")).join(" ")
      == "{suits} Suits {cy.id} cy settled {mia.id}"

    expect hana.client.delete("/items/{reports}").status() == 204
    for person in [ann, cy] {
      expect hana.client.patch("/employees/{person.id}", `{"name":"Renamed"}`).status() == 200
    }

    expect hana.client.get(path).body == record.body
    expect refusal(mia.client.get(path)) == "403 not_allowed"
  })
}

test "clearances are listed for personnel, newest first" {
  with_server(() => {
    TwoSuccessors { hana, mia, ann, bo, cy } = two_successors()
    for leaver in [bo, ann, cy] {
      resign(leaver)
      wait(1s)
    }

    listed = hana.client.get("/clearances")
    expect [0, 1, 2].map(at => listed.text_at("results.{at}.name")) == ["cy", "ann", "bo"]
    expect refusal(mia.client.get("/clearances")) == "403 not_allowed"
  })
}
