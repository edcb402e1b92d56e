// The built server refuses a batch that makes six million changes, and carries on serving.
import exec
import json { Json }
import ./support/harness { Firewall, Named, rule_at, rule_count }

data Batches is Json { batches: List<json.RawJson> }

fn main() {
  server = harness.start()
  olga = harness.client("olga")

  // Each of 2,500 denied sources would be let through to 2,500 destinations, by a different rule.
  var rules = List.filled_by(rule_count, rule_at)
  for edit rule in rules[rule_count / 2..] { rule.action = "allow" }
  grid = Firewall { name: "grid", default_action: "deny", rules }
  _ = olga.post_json<Named>("/firewalls", json.encode(grid))

  upload = json.encode(harness.removing(["grid"], rule_count / 2))
  if harness.refusal(olga, "/batches", upload) != (422, "too_complex") {
    panic("the batch should be refused")
  }

  if not olga.get_json<Batches>("/batches").batches.is_empty() { panic("part of it was saved") }
  if olga.get_json<Firewall>("/firewalls/grid") != grid { panic("the list has changed") }
  if exec.stop(server, :term, 30s) is not :exited(0) { panic("the server didn't stop cleanly") }
}
