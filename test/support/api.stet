// Starts the built server, and calls it.
import exec
import json { Json }
import settings
import web

const password = "a long password"

data Session is Json { token: Text }
data Offers is Json { results: List<Added> }
pub data Added is Json { id: Text, code: Text = "" }
pub data Entry is Json { login: Text? = none, workload: Int? = none, why: Text? = none }
data Entries is Json { results: List<Entry>, next: Text? = none }

// Starts the server, and waits until it says that it's ready. Its log of each write is left out.
pub fn start() -> exec.Child {
  program = settings.program("PROGRAM") else panic("PROGRAM isn't set")
  options = exec.Start {
    output: :pipe,
    overrides: exec.any_environment(),
    env: [
      exec.Variable { name: "ADMIN_NAME", value: "hana" },
      exec.Variable { name: "ADMIN_PASSWORD", value: password },
    ],
  }

  :started(server) = exec.start(program, options) else panic("the server didn't start")
  if Exec.stream(server, :output)?.next() is none { panic("the server didn't start") }
  server
}

pub fn log_in(name: Str) -> web.Client {
  url = settings.url("URL") else panic("URL isn't set")
  api = web.Client { site: web.site(url) }
  body = json.object().put("name", name).put("password", password).finish()
  token = api.post_json<Session>("/login", body).token
  web.Client { ..api, auth: web.bearer_from_secret(copy token, url) }
}

pub fn post(body: json.Whole = "\{}") -> web.Request {
  web.Request { method: "POST", body: :json(body) }
}

// The body of a request to join.
pub fn joining(code: Str) -> Text {
  json.object().put("code", code).put("password", password).finish()
}

pub fn first_offer(successor: web.Client) -> Text {
  successor.get_json<Offers>("/offers").results[0].id
}

// Also prints how long the request took.
pub fn expect_status(status: Int, what: Str, send: fn() -> web.SendResult) {
  began = Clock.monotonic()
  if send() is not :response(response) or response.status != status {
    panic("{what} didn't get {status}")
  }

  Console.print("{what}: {Clock.monotonic() - began}")
}

// Reads every page of a list.
pub fn read_all(reader: web.Client, path: Url, what: Str) -> List<Entry> {
  began = Clock.monotonic()
  var entries = List<Entry>(), from = ""
  loop {
    page = reader.get_json<Entries>("{path}?limit=200&from={from}")
    entries.extend(page.results)
    from = page.next else break
  }

  Console.print("{what}: {Clock.monotonic() - began}")
  entries
}
