// Tests of the server as a whole.
import server/scenarios { anonymous, kill, start }
import ./scenes { log_in, with_server }

test "the admin is added once, as a member of personnel" with scenarios {
  with_server(() => {
    hana = log_in("hana")
    kill()
    start([])
    me = hana.client.get("/me")
    expect me.text_at("id") == hana.id and me.json_at("is_personnel") == "true"
    expect anonymous().get("/me").status() == 401
  })
}
