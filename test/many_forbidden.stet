// A batch on three firewalls of 1,500 rules is accepted within ten seconds, with 200 forbidden
// connections that cross all three.
import exec
import json { Json }
import ./support/harness { host, Named, Routed }

const route: List<Text> = ["ward", "core", "edge"]
const rule_count = 1_500

data Rule {
  name: Text,
  action: Text = "allow",
  protocol: Text = "tcp",
  source: Text = "any",
  destination: Text = "any",
  destination_port: Text = "any",
}

data Firewall is Json { name: Text, default_action: Text, rules: List<Rule> }
data Insertion { op: Text, rule: Rule, before: Text }
data Upload is Json { title: Text, edits: Map<Text, List<Insertion>> }
data Batch is Json { id: Text, status: Text }

// "ward" allows guests one by one, "core" allows even ports, and "edge" odd ones. So no firewall
// stops a forbidden connection by itself, and every rule matches part of each.
fn rule_at(firewall: Str, position: Int) -> Rule {
  name = "r{position}"
  match firewall {
    "ward" => Rule { name, source: host("10.50", 2 * position) }
    "core" => Rule { name, destination_port: "{2 * position}" }
    else => Rule { name, destination_port: "{2 * position + 1}" }
  }
}

// Puts a rule at the top of each firewall.
fn inserting(rule_for: fn(Str) -> Rule) -> Text {
  edits = Map.of(route, name => {
    (name, List.filled(1, Insertion { op: "insert", rule: rule_for(name), before: "r0" }))
  })

  json.encode(Upload { title: "One more", edits })
}

fn main() {
  server = harness.start()
  olga = harness.client("olga")
  ann = harness.invite(olga, "ann")
  for name in route {
    rules = List.filled_by(rule_count, position => rule_at(name, position))
    _ = ann.post_json<Named>("/firewalls", json.encode(Firewall {
      name,
      default_action: "deny",
      rules,
    }))
  }

  for i in 0..200 {
    guests = Routed {
      name: "guests-{i}",
      route: copy route,
      protocol: "tcp",
      source: "10.50.0.0/16",
      destination: "10.9.{i}.0/24",
    }

    _ = ann.post_json<Named>("/forbidden-connections", json.encode(guests))
  }

  printing = ann.post_json<Batch>("/batches", inserting(_ => Rule {
    name: "printer",
    destination_port: "631",
  }))

  if harness.refusal(olga, "/batches/{printing.id}/accept", "\{}") != (409, "leaks") {
    panic("a port that's open all the way should be refused")
  }

  batch = ann.post_json<Batch>("/batches", inserting(name => rule_at(name, rule_count)))
  started = Clock.monotonic()
  if olga.post_json<Batch>("/batches/{batch.id}/accept", "\{}").status != "accepted" {
    panic("the batch should be accepted")
  }

  if Clock.monotonic() - started > 10s { panic("accepting took too long") }
  if exec.stop(server, :term, 30s) is not :exited(0) { panic("the server didn't stop cleanly") }
}
