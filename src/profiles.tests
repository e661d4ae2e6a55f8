import json
import tasks
import server/scenarios
import ./companies { three_in_personnel, ThreeInPersonnel }
import ./scenes {
  edit_employee, invite, join, log_in, Person, refusal, reinvite, reset, with_server,
}

with scenarios

// Someone's profile, which has to be the same by itself and in the directory.
fn profile_shown(reader: Person, id: Str) -> scenarios.Reply {
  reply = reader.client.get("/employees/{id}")
  expect reply.status() == 200 and reader.client.get("/employees").body.contains(reply.body)
  reply
}

test "someone's overseers are shown their login, which can't be edited" {
  with_server(() => {
    ThreeInPersonnel { hana, mia, bo, .. } = three_in_personnel()
    body = json.object().put("login", "ann.lea").put("name", "Ann Lee").put("manager", mia.id)
    hired = hana.client.post("/employees", body.finish())
    id = hired.text_at("id")
    expect hired.text_at("login") == "ann.lea"
    for reader in [hana, mia] {
      expect profile_shown(reader, id).text_at("login") == "ann.lea"
    }

    expect not profile_shown(bo, id).contains("login")

    expect hana.client.patch("/employees/{id}", `{"login":"ann.lee"}`).status() == 400
    expect join("ann.lea", hired.text_at("code")).status() == 204
    expect log_in("ann.lea").client.get("/me").text_at("login") == "ann.lea"

    edit_employee(hana, hana, `{"name":"Hana Ito"}`)
    expect hana.client.get("/me").text_at("login") == "hana"
    expect not profile_shown(bo, hana.id).contains("login")
  })
}

// Pieces of a login that's easily mistyped, or that the server might keep in another spelling.
const login_pieces: List<Text> = ["ann", "Lee", ".", " ", "é", "e\u{301}", "ß", "İ", "@example.com"]
type LoginPiece = Int where 0 <= it < 9

test "whatever login is taken at a hiring, every profile shows one that logs that person in" (
  pieces: [LoginPiece; 3],
) {
  with_server(() => {
    hana = log_in("hana")
    typed = pieces.map(piece => login_pieces[piece]).join("")
    hired =
      hana.client.post("/employees", json.object().put("login", typed).put("name", "Ann").finish())
    if hired.status() != 201 {
      expect refusal(hired) == "400 bad_name"
      return
    }

    (id, login) = (hired.text_at("id"), hired.text_at("login"))
    replies = [
      profile_shown(hana, id),
      hana.client.patch("/employees/{id}", `{"name":"Ann Lee"}`),
      reinvite(hana, id),
      reset(hana, id),
    ]

    expect join("fresh", replies[3].text_at("code")).status() == 204
    me = log_in(login, "fresh password").client.get("/me")
    expect me.text_at("id") == id and me.text_at("login") == login
    for reply in replies { expect reply.text_at("login") == login }
  })
}

test "a directory that's read during a hiring has the login of everyone in it" {
  with_server(() => {
    hana = log_in("hana")
    (_, page) = simulate(
      only: [],
      () => tasks.all(() => invite(hana, "ann"), () => hana.client.get("/employees")),
    )
    logins = json.decode<List<Profile>>(page.json_at("results")).filter_map(one => one.login)
    expect logins == if page.int_at("results.size") == 1 { ["hana"] } else { ["hana", "ann"] }
  })
}

test "the directory comes in pages" {
  with_server(() => {
    hana = log_in("hana")
    for name in ["ann", "bo"] { expect invite(hana, name).status() == 201 }
    first = hana.client.get("/employees?limit=2")
    rest = hana.client.get("/employees?from={first.text_at("next")}")
    expect first.int_at("results.size") == 2 and rest.int_at("results.size") == 1
  })
}
