// Helpers for the tests that run the real server on a simulated network, disk and clock.
import json
import server/scenarios { Reply, TestClient, anonymous, as_user }
import ./main

pub fn with_server(scene: fn()) {
  scenarios.run(main.main, settings: ["OWNER_NAME=olga", "OWNER_PASSWORD=olga password"], scene)
}

pub fn log_in(name: Str) -> TestClient {
  as_user(name)
    .with_login(anonymous().post("/login", "name={name}&password={name}+password", :form))
}

pub fn owner() -> TestClient { log_in("olga") }

pub fn invite(name: Str) -> Reply {
  owner().post("/administrators", json.object().put("name", name).finish())
}

pub fn join(code: Str, password: Str) -> Reply {
  anonymous().post("/join", json.object().put("code", code).put("password", password).finish())
}

// Invites an administrator, who joins and logs in.
pub fn administrator(name: Str) -> TestClient {
  expect join(invite(name).text_at("code"), "{name} password").status() == 204
  log_in(name)
}
