// Takes the built server through its hardest departures, with as many employees as it allows, and
// checks that the result outlasts a kill.
import exec
import json { Json }
import settings
import tasks
import web

const employee_count = 10_000
pub const max_items = 100_000
const items_each = 1_000
const reset_count = 1_000
const password = "a long password"

data Added is Json { id: Text, code: Text = "" }
data Session is Json { token: Text }
data Offers is Json { results: List<Added> }
data Record is Json { handovers: List<json.RawJson> }
data Item is Json { offered_to: Text? = none }
data Departure is Json { items: List<Item> }
data Entry is Json { login: Text? = none, workload: Int? = none, why: Text? = none }
data Entries is Json { results: List<Entry>, next: Text? = none }

// Starts the server, and waits until it says that it's ready. Its log of each write is left out.
fn start() -> exec.Child {
  program = settings.program("PROGRAM") else panic("PROGRAM isn't set")
  options = exec.Start {
    output: :pipe,
    overrides: exec.any_environment(),
    env: [
      exec.Variable { name: "ADMIN_NAME", value: "hana" },
      exec.Variable { name: "ADMIN_PASSWORD", value: password },
    ],
  }

  :started(server) = exec.start(program, options) else panic("the server didn't start")
  if Exec.stream(server, :output)?.next() is none { panic("the server didn't start") }
  server
}

fn log_in(name: Str) -> web.Client {
  url = settings.url("URL") else panic("URL isn't set")
  api = web.Client { site: web.site(url) }
  body = json.object().put("name", name).put("password", password).finish()
  token = api.post_json<Session>("/login", body).token
  web.Client { ..api, auth: web.bearer_from_secret(copy token, url) }
}

fn skills(count: Int) -> List<Text> { List.filled_by(count, n => "skill {n}") }

// Nobody else has these skills. The musical note is the character whose key takes the most bytes.
fn longest_skills(count: Int, name: Str) -> List<Text> {
  List.filled_by(count, n => "{name} {n}" + "\u{1D160}".repeat(31))
}

fn join(hana: web.Client, code: Str) {
  body = json.object().put("code", code).put("password", password).finish()
  _ = hana.request("/join", post(body))
}

fn add_employee(
  hana: web.Client,
  name: Str,
  last_skill: Str,
  long_count: Int = 0,
  manager: Text? = none,
) -> Added {
  all = skills(49 - long_count) + longest_skills(long_count, name) + [copy last_skill]
  body =
    json.object().put("login", name).put("name", name).put("skills", all).put("manager", manager)
  hana.post_json<Added>("/employees", body.finish())
}

fn new_item(owner: Str, last_skill: Str, group: Str) -> Text {
  json.object()
    .put("owner", owner)
    .put("name", "i".repeat(120))
    .put("kind", "system")
    .put("skills", skills(9) + [copy last_skill])
    .put("group", group)
    .finish()
}

fn add_items(hana: web.Client, count: Int, body: concurrent fn(Int) -> Text) -> List<Text> {
  tasks.map_index(count, max_tasks: 64, n => hana.post_json<Added>("/items", body(n)).id)
}

fn expect_status(status: Int, what: Str, send: fn() -> web.SendResult) {
  began = Clock.monotonic()
  if send() is not :response(response) or response.status != status {
    panic("{what} didn't get {status}")
  }

  Console.print("{what}: {Clock.monotonic() - began}")
}

fn post(body: json.Whole = "\{}") -> web.Request {
  web.Request { method: "POST", body: :json(body) }
}

// Reads every page of a list.
fn read_all(reader: web.Client, path: Url, what: Str) -> List<Entry> {
  began = Clock.monotonic()
  var entries = List<Entry>(), from = ""
  loop {
    page = reader.get_json<Entries>("{path}?limit=200&from={from}")
    entries.extend(page.results)
    from = page.next else break
  }

  Console.print("{what}: {Clock.monotonic() - began}")
  entries
}

pub fn run(item_count: Int, conflicts_each: Int, long_skills_each: Int = 0) {
  var server = start()
  hana = log_in("hana")
  (ann, bo) = (add_employee(hana, "ann", "other"), add_employee(hana, "bo", "other"))
  (cy, di) = (add_employee(hana, "cy", "other"), add_employee(hana, "di", "other"))
  (heir, spare) = (add_employee(hana, "heir", "rare"), add_employee(hana, "spare", "other"))
  (fay, gus) = (add_employee(hana, "fay", "rare"), add_employee(hana, "gus", "other"))
  for person in [heir, fay, gus] { join(hana, person.code) }
  others = tasks.map_index(
    employee_count - 9,
    max_tasks: 64,
    n => add_employee(hana, "e{n}", "niche {n}", long_skills_each, manager: heir.id).id,
  )

  // Everyone has all but one of the skills for Ann's items, and each is in a group of its
  // own. Cy's are in those groups too, and anyone could take them. Bo's are all one group, and each
  // conflicts with some of Ann's. Di's are one group too, and each needs a different successor.
  anns = add_items(hana, items_each, n => new_item(ann.id, "unknown", "g{n}"))
  expect_status(
    409,
    "one too many for Ann",
    () => hana.send("/items", post(new_item(ann.id, "other", "g0"))),
  )
  _ = add_items(hana, items_each, n => new_item(cy.id, "skill 9", "g{n}"))
  bos = add_items(hana, items_each, _ => new_item(bo.id, "rare", "bo"))
  _ = add_items(hana, items_each, n => new_item(di.id, "niche {n}", "di"))
  _ = add_items(
    hana,
    item_count - 4 * items_each,
    n => new_item(others[n % others.size], "other", "g{n % items_each}"),
  )
  _ = tasks.map_index(items_each * conflicts_each, max_tasks: 64, n => {
    (at, step) = (n / conflicts_each, n % conflicts_each)
    _ = hana.request("/items/{anns[at]}/conflicts/{bos[(at + step) % items_each]}", web.Request {
      method: "PUT",
    })
  })

  one_more = json.object().put("login", "extra").put("name", "Extra").finish()
  expect_status(409, "one employee too many", () => hana.send("/employees", post(one_more)))
  if item_count == max_items {
    expect_status(
      409,
      "one item too many",
      () => hana.send("/items", post(new_item(spare.id, "other", "g0"))),
    )
  }

  expect_status(
    201,
    "Ann's resignation",
    () => hana.send("/employees/{ann.id}/resignation", post()),
  )
  expect_status(200, "fresh proposals", () => hana.send("/departures/{ann.id}/proposals", post()))
  expect_status(200, "Ann's departure", () => hana.send("/departures/{ann.id}", web.Request {}))
  leftovers = read_all(hana, "/departures/{ann.id}/leftovers", "all of Ann's leftovers")
  if leftovers.count(it => it.why == "no_skills") != items_each { panic("a leftover is missing") }
  expect_status(201, "Bo's resignation", () => hana.send("/employees/{bo.id}/resignation", post()))

  // Fay comes first by name, and her decline passes all of Bo's items on to the heir.
  decliner = log_in("fay")
  declined = decliner.get_json<Offers>("/offers").results[0]
  decline = json.object().put("items", bos).put("reason", "\u{20000}".repeat(200)).finish()
  expect_status(
    204,
    "the decline",
    () => decliner.send("/offers/{declined.id}/decline", post(decline)),
  )

  resets: Url = "/employees/{heir.id}/password-resets"
  _ = tasks.map_index(reset_count - 1, max_tasks: 64, _ => hana.post_json<Added>(resets, "\{}").id)
  join(hana, hana.post_json<Added>(resets, "\{}").code)

  // The heir manages nearly everyone, but no leaver, so each page has to check all of them.
  successor = log_in("heir")
  directory = read_all(successor, "/employees", "the whole directory")
  if directory.size != employee_count or directory.count(it => it.workload is not none) != 1 {
    panic("the directory shows the wrong workloads")
  }

  if directory.count(it => it.login is not none) != others.size + 1 {
    panic("the directory shows the wrong logins")
  }

  // The heir passes them all to Gus, who lacks one of their skills.
  passed = successor.get_json<Offers>("/offers").results[0]
  naming = json.object()
    .put("items", bos)
    .put("reason", "\u{20000}".repeat(200))
    .put("pass_to", gus.id)
    .finish()
  expect_status(
    204,
    "the decline that names Gus",
    () => successor.send("/offers/{passed.id}/decline", post(naming)),
  )

  named = log_in("gus")
  offer = named.get_json<Offers>("/offers").results[0]
  expect_status(204, "the acceptance", () => named.send("/offers/{offer.id}/accept", post()))
  for (status, id) in [(409, others[0]), (200, spare.id)] {
    settlement = json.object().put("successor", id).put("items", anns).finish()
    expect_status(
      status,
      "a settlement",
      () => hana.send("/departures/{ann.id}/settlements", post(settlement)),
    )
  }

  expect_status(201, "Cy's resignation", () => hana.send("/employees/{cy.id}/resignation", post()))
  expect_status(201, "Di's resignation", () => hana.send("/employees/{di.id}/resignation", post()))
  shared_out = hana.get_json<Departure>("/departures/{di.id}").items
  if Set.of(shared_out.filter_map(item => item.offered_to)).size != items_each {
    panic("Di's group wasn't shared out")
  }

  _ = exec.stop(server, :kill, 0s)
  server = start()
  for leaver in [ann, bo] {
    if hana.get_json<Record>("/clearances/{leaver.id}").handovers.size != items_each {
      panic("a handover is lost")
    }
  }

  if read_all(hana, resets, "all the resets").size != reset_count { panic("a reset is lost") }

  // Hana hired everyone, so her reset ends nearly 10,000 codes.
  _ = hana.request("/employees/{fay.id}", web.Request {
    method: "PATCH",
    body: :json(`{"is_personnel":true}`),
  })

  hanas_id = hana.get_json<Added>("/me").id
  expect_status(
    201,
    "Hana's reset",
    () => decliner.send("/employees/{hanas_id}/password-resets", post()),
  )
  ended = json.object().put("code", spare.code).put("password", password).finish()
  expect_status(403, "a code that she sent", () => decliner.send("/join", post(ended)))

  if exec.stop(server, :term, 10s) is not :exited(0) { panic("the server didn't stop cleanly") }
}
