// Helpers for the tests that run the real server on a simulated network, disk and clock.
import json
import server/scenarios { Reply, TestClient, anonymous, as_user }
import ./main

pub fn with_server(scene: fn()) {
  scenarios.run(main.main, settings: ["OWNER_NAME=olga", "OWNER_PASSWORD=olga password"], scene)
}

// A refusal's status, and its error's code.
pub fn refusal(reply: Reply) -> (Int, Text) { (reply.status(), reply.text_at("error")) }

pub fn log_in(name: Str) -> TestClient {
  as_user(name)
    .with_login(anonymous().post("/login", "name={name}&password={name}+password", :form))
}

pub fn owner() -> TestClient { log_in("olga") }

pub fn invite(client: TestClient, name: Str) -> Reply {
  client.post("/administrators", json.object().put("name", name).finish())
}

pub fn join(code: Str, password: Str) -> Reply {
  anonymous().post("/join", json.object().put("code", code).put("password", password).finish())
}

// Invites an administrator, who joins and logs in.
pub fn administrator(name: Str) -> TestClient {
  expect join(invite(owner(), name).text_at("code"), "{name} password").status() == 204
  log_in(name)
}

// Writes a rule's JSON from a line such as "lab allow tcp 10.1.0.0/16 10.9.0.5 2575", which has its
// name, action, protocol, source and destination, and may go on to its destination and source
// ports.
pub fn rule(line: Str) -> Text {
  fields = [
    "name", "action", "protocol", "source", "destination", "destination_port", "source_port",
  ]
  var members = List<Text>()
  for at, word in line.words().list() {
    members.push("{json.quote(fields[at])}:{json.quote(word)}")
  }

  "\{{members.join(",")}}"
}

pub fn register(
  client: TestClient,
  name: Str,
  lines: [Str],
  default_action: Str = "deny",
) -> Reply {
  rules = lines.map(line => rule(line)).join(",")
  client.post(
    "/firewalls",
    "\{\"name\":\"{name}\",\"default_action\":\"{default_action}\",\"rules\":[{rules}]}",
  )
}

pub fn send_retire(client: TestClient, name: Str) -> Reply {
  client.post("/firewalls/{name}/retire", "")
}

// The wards, in 10.1.0.0/16, reach the laboratory at 10.9.0.5 through "ward" and then "lab".
pub fn register_hospital(client: TestClient) {
  ward_rules: [Str] = [
    "results allow tcp 10.1.0.0/16 10.9.0.5 2575",
    "telnet allow tcp 10.1.0.0/16 10.9.0.0/24 23",
    "old-results deny tcp 10.1.7.0/24 10.9.0.5 2575",
  ]
  expect register(client, "ward", ward_rules).status() == 201
  expect register(client, "lab", ["inbound allow tcp 10.0.0.0/8 10.9.0.0/24 any"]).status() == 201
}

// Requires TCP from the wards to this port of the laboratory.
pub fn require_port(
  client: TestClient,
  name: Str,
  port: Int,
  route: [Str] = ["ward", "lab"],
) -> Reply {
  body = json.object()
    .put("name", name)
    .put("route", route)
    .put("protocol", "tcp")
    .put("source", "10.1.0.0/16")
    .put("destination", "10.9.0.5")
    .put("destination_port", port)
  client.post("/required-connections", body.finish())
}

pub fn insert(line: Str, before: Str) -> Text {
  "\{\"op\":\"insert\",\"rule\":{rule(line)},\"before\":\"{before}\"}"
}

pub fn append(line: Str) -> Text { "\{\"op\":\"insert\",\"rule\":{rule(line)}}" }

pub fn remove(name: Str) -> Text { json.object().put("op", "remove").put("rule", name).finish() }

pub fn move(name: Str, before: Str) -> Text {
  json.object().put("op", "move").put("rule", name).put("before", before).finish()
}

// Takes each firewall's name, and the JSON of its edits with commas between them.
pub fn upload(client: TestClient, edits: [(Str, Text)], order: [Str]? = none) -> Reply {
  lists = edits.map(((firewall, steps)) => "\"{firewall}\":[{steps}]").join(",")
  ordering = if order is some(names) { ",\"install_order\":{json.encode(names)}" } else { "" }
  client.post(
    "/batches",
    "\{\"title\":\"Tidying by {client.name}\",\"edits\":\{{lists}}{ordering}}",
  )
}

// Takes the reply to the batch's upload.
pub fn send_accept(client: TestClient, uploaded: Reply) -> Reply {
  client.post("/batches/{uploaded.text_at("id")}/accept", "")
}

// Starts the server with two administrators, the hospital's firewalls, and port 2575 required.
pub fn with_hospital(scene: fn(TestClient, TestClient)) {
  with_server(() => {
    (ann, bo) = (administrator("ann"), administrator("bo"))
    register_hospital(ann)
    expect require_port(ann, "lab-results", 2575).status() == 201
    scene(ann, bo)
  })
}

// Starts the server with olga, ann and bo logged in. "ward" and "core" have no rules, and deny.
pub fn with_empty_firewalls(scene: fn(TestClient, TestClient, TestClient)) {
  with_server(() => {
    (ann, bo) = (administrator("ann"), administrator("bo"))
    for name in ["ward", "core"] { expect register(ann, name, []).status() == 201 }
    scene(owner(), ann, bo)
  })
}

// Uploads a batch that lets the wards reach the laboratory through "ward" and "core".
pub fn upload_hl7(client: TestClient, order: [Str]? = none) -> Reply {
  hl7 = append("hl7 allow tcp 10.1.0.0/16 10.9.0.5 2575")
  upload(client, [("ward", hl7), ("core", hl7)], order)
}
