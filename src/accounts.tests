import server/scenarios { anonymous }
import ./scenes { hire, restart, with_server }

with scenarios

test "logging out ends just that token, even after a restart" {
  with_server(() => {
    first = hire(scenes.log_in("hana"), "bo")
    second = scenes.log_in("bo")
    expect first.client.post("/logout", "").status() == 204
    for _ in 0..2 {
      expect first.client.get("/me").status() == 401 and second.client.get("/me").status() == 200
      restart()
    }
  })
}

test "a new password replaces the old one" {
  with_server(() => {
    body = `{"old_password":"hana password","new_password":"a better password"}`
    expect scenes.log_in("hana").client.put("/me/password", body).status() == 200
    expect anonymous().post("/login", `{"name":"hana","password":"hana password"}`).status() == 401
    expect anonymous().post("/login", `{"name":"hana","password":"a better password"}`).status()
      == 200
  })
}
