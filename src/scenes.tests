// Helpers for the tests that run the real server on a simulated network, disk and clock.
// companies.tests has the companies that they start from.
import json { Json }
import server/scenarios { Reply, TestClient, anonymous, as_user, kill, start }
import ./leftovers { Leftover }
import ./main

pub fn with_server(scene: fn()) {
  scenarios.run(main.main, settings: ["ADMIN_NAME=hana", "ADMIN_PASSWORD=hana password"], scene)
}

pub fn restart() {
  kill()
  start([])
}

// The status and code of an error, as in "409 taken".
pub fn refusal(reply: Reply) -> Text { "{reply.status()} {reply.text_at("error")}" }

// ## People

// An employee who is logged in.
pub data Person { id: Text, client: TestClient }

pub fn log_in(name: Str, password: Text? = none) -> Person {
  body = json.object().put("name", name).put("password", password else "{name} password").finish()
  reply = anonymous().post("/login", body)
  expect reply.status() == 200
  Person { id: reply.text_at("id"), client: as_user(name).with_login(reply) }
}

pub fn invite(by: Person, name: Str, skills: List<Text> = [], manager: Text? = none) -> Reply {
  body =
    json.object().put("login", name).put("name", name).put("skills", skills).put("manager", manager)
  by.client.post("/employees", body.finish())
}

pub fn reinvite(by: Person, id: Str) -> Reply { by.client.post("/employees/{id}/invitation", "") }

pub fn reset(by: Person, id: Str) -> Reply { by.client.post("/employees/{id}/password-resets", "") }

pub fn join(name: Str, code: Str) -> Reply {
  anonymous()
    .post("/join", json.object().put("code", code).put("password", "{name} password").finish())
}

// Adds an employee, who joins and logs in.
pub fn hire(by: Person, name: Str, skills: List<Text> = [], manager: Text? = none) -> Person {
  expect join(name, invite(by, name, skills, manager).text_at("code")).status() == 204
  log_in(name)
}

pub fn edit_employee(by: Person, employee: Person, patch: Str) {
  expect by.client.patch("/employees/{employee.id}", patch).status() == 200
}

pub fn set_personnel(by: Person, employee: Person, is_personnel: Bool) {
  edit_employee(by, employee, json.object().put("is_personnel", is_personnel).finish())
}

pub fn set_manager(by: Person, employee: Person, manager: Person) {
  edit_employee(by, employee, json.object().put("manager", manager.id).finish())
}

pub fn hire_personnel(by: Person, name: Str, manager: Text? = none) -> Person {
  person = hire(by, name, manager: manager)
  set_personnel(by, person, true)
  person
}

// ## Items

// Registers an item, and returns its id.
pub fn register(
  by: Person,
  owner: Person,
  name: Str,
  skills: List<Text> = [],
  effort: Int = 1,
  group: Text? = none,
) -> Text {
  body = json.object()
    .put("owner", owner.id)
    .put("name", name)
    .put("kind", "system")
    .put("skills", skills)
    .put("effort", effort)
    .put("group", group)
  by.client.post("/items", body.finish()).text_at("id")
}

pub fn mark_conflict(by: Person, item: Str, other: Str) {
  expect by.client.put("/items/{item}/conflicts/{other}", "").status() == 204
}

// ## Departures

pub fn resignation(leaver: Person) -> Reply {
  leaver.client.post("/employees/{leaver.id}/resignation", "")
}

pub fn resign(leaver: Person) { expect resignation(leaver).status() == 201 }

pub fn status_of(leaver: Person) -> Text { leaver.client.get("/me").text_at("status") }

// Who has an item, as in "ann", or "ann -> bo" if it's offered to Bo.
pub fn whereabouts(hana: Person, item: Str) -> Text {
  seen = json.parse(hana.client.get("/items/{item}").body)
  owner = name_of(hana, seen.at("owner").text())
  successor = seen.at("offered_to").opt_text() else return owner
  "{owner} -> {name_of(hana, successor)}"
}

fn name_of(hana: Person, id: Str) -> Text { hana.client.get("/employees/{id}").text_at("name") }

data NamedItem is Json { name: Text }
data NamedOffer is Json { items: List<NamedItem> }

// The items in each of someone's offers, as in ["Billing Returns", "Contract"].
pub fn offers_of(person: Person) -> List<Text> {
  offers = json.decode<List<NamedOffer>>(person.client.get("/offers").json_at("results"))
  offers.map(offer => offer.items.map(item => item.name).join(" "))
}

pub fn first_offer(person: Person) -> Text { person.client.get("/offers").text_at("results.0.id") }

// `verb` is "accept" or "decline". Returns the reply's status.
pub fn answer(person: Person, offer: Str, verb: Str) -> Int {
  person.client.post("/offers/{offer}/{verb}", "").status()
}

// Answers for just some of an offer's items.
pub fn answer_part(person: Person, offer: Str, verb: Str, items: List<Text>) -> Reply {
  person.client.post("/offers/{offer}/{verb}", json.object().put("items", items).finish())
}

// Declines all of someone's first offer.
pub fn decline_because(person: Person, reason: Str) -> Reply {
  body = json.object().put("reason", reason).finish()
  person.client.post("/offers/{first_offer(person)}/decline", body)
}

// Declines these items of someone's first offer, or else all of it, and says who should be next.
pub fn decline_naming(person: Person, colleague: Str, items: List<Text>? = none) -> Reply {
  body = json.object().put("pass_to", colleague).put("items", items).finish()
  person.client.post("/offers/{first_offer(person)}/decline", body)
}

pub fn settle(by: Person, leaver: Person, successor: Person, items: List<Text>) -> Reply {
  body = json.object().put("successor", successor.id).put("items", items).finish()
  by.client.post("/departures/{leaver.id}/settlements", body)
}

pub fn ask_for_proposals(by: Person, leaver: Person) {
  expect by.client.post("/departures/{leaver.id}/proposals", "").status() == 200
}

pub fn leftovers_of(reader: Person, leaver: Person) -> List<Leftover> {
  page = reader.client.get("/departures/{leaver.id}/leftovers")
  json.decode<List<Leftover>>(page.json_at("results"))
}
