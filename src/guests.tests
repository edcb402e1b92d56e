// Helpers for the scenes in which guests, in 10.50.0.0/16, are kept from the laboratory.
import json
import server/scenarios { Reply, TestClient }
import ./scenes { administrator, append, owner, register, remove, upload, with_server }

pub const low_half = "10.50.0.0/17"
pub const high_half = "10.50.128.0/17"

pub const no_guests = "no-guests deny tcp 10.50.0.0/16 10.9.0.0/24"
pub const low = "low deny tcp 10.50.0.0/17 10.9.0.0/24"
pub const high = "high deny tcp 10.50.128.0/17 10.9.0.0/24"

// Starts the server with olga, ann and bo logged in. "ward" and "core" allow by default.
pub fn with_rules(ward: [Str], core: [Str], scene: fn(TestClient, TestClient, TestClient)) {
  with_server(() => {
    (ann, bo) = (administrator("ann"), administrator("bo"))
    expect register(ann, "ward", ward, default_action: "allow").status() == 201
    expect register(ann, "core", core, default_action: "allow").status() == 201
    scene(owner(), ann, bo)
  })
}

pub const whole_route: [Str] = ["ward", "old", "core"]

// Like `with_rules`, with no rules in "ward", and a third firewall, "old", that allows by default.
pub fn with_whole_route(
  old_rules: [Str],
  core: [Str],
  scene: fn(TestClient, TestClient, TestClient),
) {
  with_rules(ward: [], core, (olga, ann, bo) => {
    expect register(ann, "old", old_rules, default_action: "allow").status() == 201
    scene(olga, ann, bo)
  })
}

pub fn forbid(
  client: TestClient,
  name: Str = "guests",
  route: [Str] = ["ward", "core"],
  source: Str = "10.50.0.0/16",
) -> Reply {
  body = json.object()
    .put("name", name)
    .put("route", route)
    .put("protocol", "tcp")
    .put("source", source)
    .put("destination", "10.9.0.0/24")
  client.post("/forbidden-connections", body.finish())
}

// Moves the block from "core" to "ward".
pub fn move_block(caller: TestClient, order: [Str]? = none) -> Reply {
  upload(caller, [("ward", append(no_guests)), ("core", remove("no-guests"))], order)
}

// The reply is a refusal with one leak.
pub fn expect_leak(reply: Reply, is_temporary: Bool, after: Str?) {
  expect reply.status() == 409 and reply.text_at("error") == "leaks"
  expect reply.int_at("leaks.size") == 1
  expect reply.json_at("leaks.0.temporary") == "{is_temporary}"
  expect reply.json_at("leaks.0.after_installing") == json.encode(after)
}

// The reply is a refusal with just these leaks, each a name and the step that it comes after, if
// it's temporary. Every firewall on the route allows them by default.
pub fn expect_leaks_by_default(reply: Reply, route: [Str], leaks: [(Str, Str?)]) {
  expect reply.status() == 409 and reply.text_at("error") == "leaks"
  expect reply.int_at("leaks.size") == leaks.size
  defaults = route.map(hop => "\{\"firewall\":\"{hop}\",\"rule\":null}")
  for at, (name, after) in leaks {
    expect reply.text_at("leaks.{at}.forbidden_connection") == name
    expect reply.json_at("leaks.{at}.temporary") == "{after is not none}"
    expect reply.json_at("leaks.{at}.after_installing") == json.encode(after)
    expect reply.json_at("leaks.{at}.allowed_by") == "[{defaults.join(",")}]"
  }
}

// Which half of the guests the first leak's example is from.
pub fn leaking_half(reply: Reply) -> Text {
  source = reply.text_at("leaks.0.example.source")
  ["10", "50", third, _] = source.split('.').list() else panic("not a guest")
  if third.to_int() is some(0..=127) { "low" } else { "high" }
}
