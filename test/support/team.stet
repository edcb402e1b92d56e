// For the scripts whose lists are hard to search. Ann sets things up and uploads, Bo accepts, and
// each call has a time limit.
import exec
import json { Json }
import web
import ./harness

pub data Rule {
  name: Text,
  action: Text = "allow",
  protocol: Text = "tcp",
  source: Text = "any",
  destination: Text = "any",
  destination_port: Text = "any",
}

pub Rule is Json

// A required or a forbidden connection.
pub data Routed {
  name: Text,
  route: List<Text>,
  protocol: Text = "tcp",
  source: Text,
  destination: Text,
  destination_port: Text = "any",
}

pub Routed is Json

pub data Effect { opened: Int, closed: Int }
pub data Batch { id: Text, effects: List<Effect> }
pub Batch is Json

pub data Example { source: Text, destination_port: Int }

pub data Team { server: exec.Child, olga: web.Client, ann: web.Client, bo: web.Client }

pub fn Team.new() -> Team {
  server = harness.start()
  olga = harness.client("olga")
  Team { server, ann: harness.invite(olga, "ann"), bo: harness.invite(olga, "bo"), olga }
}

pub fn Team.stop(take self) {
  if exec.stop(@server, :term, 30s) is not :exited(0) { panic("the server didn't stop cleanly") }
}

// Makes a call that has to get this status in time, and returns the reply. With a body, it's a
// POST.
pub fn call(
  api: web.Client,
  path: Url,
  body: Str?,
  status: Int,
  limit: Duration = 10s,
) -> List<u8> {
  request = if body is some(text) {
    web.Request { method: "POST", body: :json(text) }
  } else {
    web.Request {}
  }

  started = Clock.monotonic()
  :response(reply) = api.send(path, request) else panic("no response")
  took = Clock.monotonic() - started
  if reply.status != status or took > limit {
    panic("a call should get {status} within {limit}, but got {reply.status} after {took}")
  }

  reply.body
}

pub fn Team.register(self, name: Str, rules: [Rule], default_action: Str = "deny") {
  body = json.object().put("name", name).put("default_action", default_action).put("rules", rules)
  _ = call(@ann, "/firewalls", body.finish(), 201)
}

pub fn Team.need(self, connection: Routed) {
  _ = call(@ann, "/required-connections", json.encode(connection), 201)
}

pub fn Team.forbid(self, connection: Routed) {
  _ = call(@ann, "/forbidden-connections", json.encode(connection), 201)
}

pub fn append(rule: Rule) -> Text { json.object().put("op", "insert").put("rule", rule).finish() }

pub fn remove(name: Str) -> Text { json.object().put("op", "remove").put("rule", name).finish() }

// Uploads a batch of one edit.
pub fn Team.upload(self, firewall: Str, step: Str) -> Batch {
  body = "\{\"title\":\"Tidy\",\"edits\":\{{json.quote(firewall)}:[{step}]}}"
  json.decode<Batch>(call(@ann, "/batches", body, 201))
}

pub fn Team.accept(self, batch: Batch) { _ = call(@bo, "/batches/{batch.id}/accept", "\{}", 200) }

data Blockage { rule: Text, example: Example }
data Refusal is Json { error: Text, blocked: List<Blockage> }

// Accepting has to be refused, since this rule blocks `count` connections. Returns the examples.
pub fn Team.expect_blocked(self, batch: Batch, rule: Str, count: Int) -> List<Example> {
  refusal = json.decode<Refusal>(call(@bo, "/batches/{batch.id}/accept", "\{}", 409))
  if refusal.error != "blocked"
      or refusal.blocked.size != count
      or refusal.blocked.any(blockage => blockage.rule != rule) {
    panic("every connection should be blocked by {rule}")
  }

  refusal.blocked.map(blockage => blockage.example)
}

data Leak { example: Example }
data Leaks is Json { leaks: List<Leak> }

pub fn leak_examples(reply: [u8]) -> List<Example> {
  json.decode<Leaks>(reply).leaks.map(leak => leak.example)
}

pub data Shortened { required_connections: List<Text>, forbidden_connections: List<Text> }
pub Shortened is Json

pub fn Team.retire(self, firewall: Str) -> Shortened {
  reply = call(@olga, "/firewalls/{firewall}/retire", "\{}", 200, limit: 5m)
  _ = call(@olga, "/firewalls/{firewall}", none, 404)
  json.decode<Shortened>(reply)
}
