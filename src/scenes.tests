// Helpers for the tests that run the real server on a simulated network, disk and clock.
import json
import server/scenarios { TestClient, anonymous, as_user }
import ./main

pub fn with_server(scene: fn()) {
  scenarios.run(main.main, settings: ["ADMIN_NAME=hana", "ADMIN_PASSWORD=hana password"], scene)
}

// An employee who is logged in.
pub data Person { id: Text, client: TestClient }

pub fn log_in(name: Str) -> Person {
  body = json.object().put("name", name).put("password", "{name} password").finish()
  reply = anonymous().post("/login", body)
  Person { id: reply.text_at("id"), client: as_user(name).with_login(reply) }
}
