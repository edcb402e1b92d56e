// The built server and its administrators. Olga is the owner, Ann sets things up and uploads, and
// Bo accepts.
import exec
import json
import settings
import ./api { Batch, Edit, Example, Firewall, Routed, Rule, Shortened, Upload }
import ./caller { Caller }

// Starts the server, and waits until it says that it's ready.
fn start_server() -> exec.Child {
  program = settings.program("PROGRAM") else panic("PROGRAM isn't set")
  options = exec.Start {
    output: :pipe,
    env: [
      exec.Variable { name: "OWNER_NAME", value: "olga" },
      exec.Variable { name: "OWNER_PASSWORD", value: caller.password },
    ],
    overrides: exec.any_environment(),
  }

  :started(server) = exec.start(program, options) else panic("the server didn't start")
  if Exec.stream(server, :output)?.next() is none { panic("the server didn't start") }
  server
}

pub data Team { server: exec.Child, olga: Caller, ann: Caller, bo: Caller }

// `limit` is how long each of their calls may take.
pub fn Team.new(limit: Duration = 10s) -> Team {
  server = start_server()
  olga = caller.log_in("olga")
  Team {
    server,
    olga: olga.with_limit(limit),
    ann: olga.invite("ann").with_limit(limit),
    bo: olga.invite("bo").with_limit(limit),
  }
}

pub fn Team.crash_and_restart(edit self) {
  _ = exec.stop(@server, :kill, 0s)
  @server = start_server()
}

pub fn Team.stop(take self) {
  if exec.stop(@server, :term, 30s) is not :exited(0) { panic("the server didn't stop cleanly") }
}

pub fn Team.register(self, name: Str, rules: [Rule], default_action: Str = "deny") {
  firewall = Firewall { name, default_action, rules }
  _ = @ann.call("/firewalls", json.encode(firewall), 201)
}

pub fn Team.need(self, connection: Routed) {
  _ = @ann.call("/required-connections", json.encode(connection), 201)
}

pub fn Team.forbid(self, connection: Routed) {
  _ = @ann.call("/forbidden-connections", json.encode(connection), 201)
}

// Uploads a batch of one edit.
pub fn Team.upload(self, firewall: Text, step: Edit) -> Batch {
  @upload_to_each([firewall], _ => [step])
}

pub fn Team.upload_to_each(self, firewalls: [Text], edits_for: fn(Str) -> List<Edit>) -> Batch {
  @ann.post<Batch>("/batches", json.encode(Upload(firewalls, edits_for)), 201)
}

pub fn Team.accept(self, batch: Batch) {
  if @bo.post<Batch>("/batches/{batch.id}/accept", "\{}", 200).status != "accepted" {
    panic("the batch should be accepted")
  }
}

// Accepting has to be refused, since this rule blocks `count` connections. Returns the examples.
pub fn Team.expect_blocked(self, batch: Batch, rule: Str, count: Int) -> List<Example> {
  blocked = @bo.expect_refusal("/batches/{batch.id}/accept", "\{}", 409, "blocked").blocked
  if blocked.size != count or blocked.any(blockage => blockage.rule != rule) {
    panic("every connection should be blocked by {rule}")
  }

  blocked.map(blockage => blockage.example)
}

// This gets the five minutes that the server allows it, whatever the team's limit is.
pub fn Team.retire(self, firewall: Str, headers: [(Str, Str)] = []) -> Shortened {
  reply = @olga.with_limit(5m).call("/firewalls/{firewall}/retire", "\{}", 200, headers)
  _ = @olga.call("/firewalls/{firewall}", none, 404)
  json.decode<Shortened>(reply)
}
