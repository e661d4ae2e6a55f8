import json
import server/scenarios { kill, start }
import ./scenes {
  Acme, Agency, answer, answer_part, edit_employee, first_offer, hire_agency, mark_conflict,
  offers_of, Person, refusal, register, register_acme, resign, settle, whereabouts, with_server,
}

with scenarios

fn leftovers(reader: Person, leaver: Person) -> List<Leftover> {
  page = reader.client.get("/departures/{leaver.id}/leftovers")
  json.decode<List<Leftover>>(page.json_at("results"))
}

// Each leftover's name and `why`, as in "Vault no_skills".
fn whys(reader: Person, leaver: Person) -> List<Text> {
  leftovers(reader, leaver).map(left => "{left.name} {left.why.name}")
}

fn ask_for_proposals(by: Person, leaver: Person) {
  expect by.client.post("/departures/{leaver.id}/proposals", "").status() == 200
}

test "an item is left with no_skills until someone else who works here has them all" {
  with_server(() => {
    Agency { hana, mia, ann, bo, di, .. } = hire_agency()
    _ = register_acme(hana, ann)
    vault = register(hana, ann, "Vault", ["crypto"], group: "acme")
    for person in [ann, di] { edit_employee(hana, person, `{"skills":["crypto"]}`) }
    for leaver in [di, ann] { resign(leaver) }
    expect mia.client.get("/departures/{ann.id}/leftovers").body
      == `{"results":[{"id":"` + vault + `","name":"Vault","declines":[],"why":"no_skills"}]}`

    _ = register(hana, ann, "Caf\u{e9}", ["caf\u{e9}", "sql"])
    _ = register(hana, ann, "Appeals", ["tax", "law"])
    edit_employee(hana, bo, `{"skills":["sql","cafe\u0301"]}`)
    expect whys(mia, ann) == ["Vault no_skills", "Caf\u{e9} unplaced", "Appeals no_skills"]
  })
}

test "nothing is left while all is on offer, or after the clearance" {
  with_server(() => {
    Agency { hana, mia, ann, cy, ed, .. } = hire_agency()
    Acme { billing, .. } = register_acme(hana, ann)
    resign(ann)
    expect answer_part(cy, first_offer(cy), "decline", [billing]).status() == 204
    expect leftovers(mia, ann).is_empty()
    for person in [cy, ed, ed] { expect answer(person, first_offer(person), "accept") == 204 }
    expect leftovers(mia, ann).is_empty()
    expect refusal(ann.client.get("/departures/{ann.id}/leftovers")) == "403 cleared"
  })
}

test "an item with three declines or more is left as declined, unless nobody has its skills" {
  with_server(() => {
    Agency { hana, mia, ann, bo, cy, di, ed } = hire_agency()
    id = register(hana, ann, "Billing", ["sql"])
    resign(ann)
    for person in [bo, cy, di] { expect answer(person, first_offer(person), "decline") == 204 }
    declines = [bo, cy, di].map(person => Decline { by: person.id })
    for _ in 0..2 {
      expect leftovers(mia, ann) == [Leftover { id, name: "Billing", declines, why: :declined }]
      kill()
      start([])
    }

    ask_for_proposals(mia, ann)
    expect answer(ed, first_offer(ed), "decline") == 204
    expect leftovers(mia, ann)[0].declines == declines + [Decline { by: ed.id }]
    for person in [bo, cy, di, ed] {
      expect whys(mia, ann) == ["Billing declined"]
      edit_employee(hana, person, `{"skills":[]}`)
    }

    expect whys(mia, ann) == ["Billing no_skills"]
  })
}

test "the leaver's manager and personnel read the leftovers, but never the leaver" {
  with_server(() => {
    Agency { hana, mia, ann, bo, cy, di, ed } = hire_agency()
    _ = register_acme(hana, ann)
    edit_employee(hana, ann, each(`{"is_personnel":true}`, `{}`))
    path = "/departures/{ann.id}/leftovers"
    for reader in [hana, mia, ann] { expect reader.client.get(path).status() == 404 }
    expect hana.client.get("/departures/nobody/leftovers").status() == 404

    for leaver in [di, ann] { resign(leaver) }
    expect answer(cy, first_offer(cy), "decline") == 204
    expect offers_of(ed) == ["Billing", "Contract"]
    for reader in [hana, mia] { expect whys(reader, ann) == ["Returns declined"] }
    expect refusal(ann.client.get(path)) == "403 not_allowed"
    expect refusal(di.client.get(path)) == "403 cleared"
    for other in [bo, cy] { expect other.client.get(path).status() == 404 }
  })
}

test "a conflict leaves an item unplaced, until the manager asks for proposals" {
  with_server(() => {
    Agency { hana, mia, ann, cy, ed, .. } = hire_agency()
    Acme { returns, .. } = register_acme(hana, ann)
    audit = register(hana, cy, "Audit", ["audit"])
    mark_conflict(hana, audit, returns)
    resign(ann)
    expect offers_of(ed) == ["Billing Contract"] and whys(mia, ann) == ["Returns unplaced"]
    expect hana.client.delete("/items/{audit}/conflicts/{returns}").status() == 204
    expect whys(mia, ann) == ["Returns unplaced"]
    ask_for_proposals(mia, ann)
    expect whereabouts(hana, returns) == "ann -> cy"
  })
}

test "a colleague who is leaving still counts as having the skills, until they're cleared" {
  with_server(() => {
    Agency { hana, mia, ann, cy, .. } = hire_agency()
    Acme { returns, .. } = register_acme(hana, ann)
    audit = register(hana, cy, "Audit", ["audit"])
    for leaver in [cy, ann] { resign(leaver) }
    expect leftovers(mia, ann)
      == [Leftover { id: returns, name: "Returns", declines: [], why: :unplaced }]
    expect settle(hana, cy, hana, [audit]).text_at("status") == "cleared"
    expect whys(mia, ann) == ["Returns no_skills"]
  })
}

test "what was promised to someone who is cleared is passed on, or left with no_skills" {
  with_server(() => {
    Agency { hana, mia, ann, cy, ed, .. } = hire_agency()
    _ = register_acme(hana, ann)
    for leaver in [ann, cy] { resign(leaver) }
    expect offers_of(ed) == ["Billing", "Contract"] and whys(mia, ann) == ["Returns no_skills"]
  })
}

test "an item that doesn't fit is left unplaced" {
  set_time_limit(2m)
  with_server(() => {
    Agency { hana, mia, ann, cy, .. } = hire_agency()
    for _ in 0..998 { _ = register(hana, cy, "Key") }
    for name in ["A", "B", "C"] { _ = register(hana, ann, name, ["tax"], group: "acme") }
    resign(ann)
    expect offers_of(cy) == ["A B"] and whys(mia, ann) == ["C unplaced"]
  })
}
