// A small batch is accepted in a network whose other firewalls are slow to check.
import exec
import json { Json }
import ./support/harness { Firewall, host, name_of, Named, Routed }

const host_count = 4_096
const route_size = 16
const max_requirements = 2_000

data Batch is Json { id: Text, status: Text }

fn main() {
  server = harness.start()
  olga = harness.client("olga")
  ann = harness.invite(olga, "ann")

  // The wards' hosts are allowed one by one, so a required connection depends on every rule.
  rules = List.filled_by(host_count, harness.host_rule)
  route = List.filled_by(route_size, name_of)
  for name in route + ["annex"] {
    firewall = Firewall { name, default_action: "deny", rules: copy rules }
    _ = ann.post_json<Named>("/firewalls", json.encode(firewall))
  }

  // Each is checked as it's added, so this builds up more than the 10 s that accepting may take.
  deadline = Clock.monotonic() + 15s
  for i in 0..max_requirements {
    if Clock.monotonic() > deadline { break }
    needed = Routed {
      name: name_of(i),
      route: copy route,
      protocol: "tcp",
      source: "10.1.0.0/20",
      destination: host("10.9", i),
    }

    _ = ann.post_json<Named>("/required-connections", json.encode(needed))
  }

  batch = ann.post_json<Batch>("/batches", json.encode(harness.removing(["annex"], 1)))
  if olga.post_json<Batch>("/batches/{batch.id}/accept", "\{}").status != "accepted" {
    panic("the batch should be accepted")
  }

  if exec.stop(server, :term, 30s) is not :exited(0) { panic("the server didn't stop cleanly") }
}
