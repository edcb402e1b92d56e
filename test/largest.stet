// Takes the largest batch that the limits allow through the built server: 32 firewalls of 5,000
// rules, and 2,000 required and 2,000 forbidden connections with 16 firewalls on each route.
import exec
import json { Json }
import web
import ./support/harness {
  client, Firewall, name_of, Named, removing, Routed, Rule, rule_at, rule_count, start,
}

const firewall_count = 32
const requirement_count = 2_000
const forbidden_count = 2_000
const route_size = 16

data Effect { opened: Int, closed: Int }
data Batch is Json { id: Text, effects: List<Effect> }
data Page is Json { changes: List<json.RawJson>, hidden_after: List<json.RawJson>, next: Int? }
data Checks is Json { required_connections: List<Named>, blocked: List<json.RawJson> }
data Download is Json { firewalls: List<Firewall> }
data Refusal is Json { superseded: List<Text> }

fn requirement(number: Int) -> Text {
  json.encode(Routed {
    name: name_of(number),
    route: List.filled_by(route_size, hop => name_of((number + hop) % firewall_count)),
    protocol: "tcp",
    source: "10.1.0.0/16",
    destination: "10.9.0.5",
  })
}

// The batch removes the rules that deny its sources, so each step on its route has to be searched.
// Its destination stays denied.
fn forbidden(number: Int) -> Text {
  json.encode(Routed {
    name: name_of(number),
    route: List.filled_by(route_size, hop => name_of((number + hop) % firewall_count)),
    protocol: "tcp",
    source: "10.0.0.0/24",
    destination: harness.host("10.0", rule_count - 2 - number),
  })
}

fn set_up_network(api: web.Client, rules: List<Rule>) {
  for i in 0..firewall_count {
    firewall = Firewall { name: name_of(i), default_action: "deny", rules: copy rules }
    _ = api.post_json<Named>("/firewalls", json.encode(firewall))
  }

  for i in 0..requirement_count {
    _ = api.post_json<Named>("/required-connections", requirement(i))
  }

  if harness.refusal(api, "/required-connections", requirement(requirement_count))
      != (409, "too_many") {
    panic("one more required connection should be refused")
  }

  for i in 0..forbidden_count {
    _ = api.post_json<Named>("/forbidden-connections", forbidden(i))
  }

  if harness.refusal(api, "/forbidden-connections", forbidden(forbidden_count))
      != (409, "too_many") {
    panic("one more forbidden connection should be refused")
  }
}

fn main() {
  var server = start()
  olga = client("olga")
  ann = harness.invite(olga, "ann")
  rules = List.filled_by(rule_count, rule_at)
  set_up_network(ann, rules)

  removed = 1_400  // This brings the upload close to 4 MiB.
  upload = removing(List.filled_by(firewall_count, name_of), removed)
  batch = ann.post_json<Batch>("/batches", json.encode(upload))
  if batch.effects != List.filled(firewall_count, Effect { opened: removed, closed: 0 }) {
    panic("each removal should open one source")
  }

  page = olga.get_json<Page>("/batches/{batch.id}/firewalls/{name_of(0)}")
  if page.next != page.changes.size or not page.hidden_after.is_empty() {
    panic("the report is wrong")
  }

  checks = olga.get_json<Checks>("/batches/{batch.id}/checks")
  if checks.required_connections.size != requirement_count or not checks.blocked.is_empty() {
    panic("the checks are wrong")
  }

  _ = olga.post_json<Batch>("/batches/{batch.id}/accept", "\{}")

  // The accepted lists are really on the disk.
  _ = exec.stop(server, :kill, 0s)
  server = start()
  download = ann.request("/batches/{batch.id}/lists", web.Request { max_body: 64 << 20 })
  lists = download.parse_json<Download>().firewalls
  if lists.size != firewall_count or lists.any(list => list.rules != rules[removed..]) {
    panic("the downloaded lists are wrong")
  }

  // One later edit, to the last of its firewalls, withholds them all.
  last = name_of(firewall_count - 1)
  removal = harness.Removal { op: "remove", rule: name_of(removed) }
  tidy = harness.Upload {
    title: "Tidy",
    edits: Map.of([last], name => (name, List.filled(1, removal))),
  }

  later = ann.post_json<Batch>("/batches", json.encode(tidy))
  _ = olga.post_json<Batch>("/batches/{later.id}/accept", "\{}")
  :response(refusal) =
    ann.send("/batches/{batch.id}/lists", web.Request {}) else panic("no response")
  if refusal.status != 409 or json.decode<Refusal>(refusal.body).superseded != [last] {
    panic("the download should be refused as superseded")
  }

  if exec.stop(server, :term, 30s) is not :exited(0) { panic("the server didn't stop cleanly") }
}
