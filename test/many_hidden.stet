// The reports can be read when many rules are each hidden by many others.
import exec
import json { Json }
import web
import ./support/harness { Firewall, host, host_rule, name_of, Named, Rule }

data Batch is Json { id: Text }
data Hidden { rule: Text, covered_by: List<Text> }
data HiddenRules is Json { hidden_rules: List<Hidden> }
data Page is Json { changes: List<json.RawJson>, hidden_before: List<Hidden> }

// Allows `count` hosts one by one, and then all of them together to each of `count` servers.
fn register(api: web.Client, name: Str, count: Int) {
  servers = List.filled_by(count, i => Rule {
    ..host_rule(count + i),
    source: "10.1.0.0-{host("10.1", count - 1)}",
    destination: host("10.9", i),
  })

  rules = List.filled_by(count, host_rule) + servers
  _ = api.post_json<Named>("/firewalls", json.encode(Firewall {
    name,
    default_action: "deny",
    rules,
  }))
}

fn check_first(shown: [Hidden], count: Int) {
  first = shown.first() else panic("a rule should be hidden")
  if first != (Hidden { rule: name_of(count), covered_by: List.filled_by(count, name_of) }) {
    panic("the first server's rule should be covered by all of the hosts' rules")
  }
}

fn main() {
  server = harness.start()
  olga = harness.client("olga")

  register(olga, "ward", 1_500)
  batch = olga.post_json<Batch>("/batches", json.encode(harness.removing(["ward"], 1)))
  page = olga.get_json<Page>("/batches/{batch.id}/firewalls/ward")
  if page.changes.size != 1 { panic("one host should be closed off") }
  check_first(page.hidden_before, 1_500)

  register(olga, "core", 2_500)
  check_first(olga.get_json<HiddenRules>("/firewalls/core/hidden-rules").hidden_rules, 2_500)

  if exec.stop(server, :term, 30s) is not :exited(0) { panic("the server didn't stop cleanly") }
}
