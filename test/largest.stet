// Takes the largest batch that the limits allow through the built server: 32 firewalls of 5,000
// rules, and 2,000 required connections with 16 firewalls on each route.
import exec
import json { Json }
import settings
import web

const firewall_count = 32
const rule_count = 5_000
const requirement_count = 2_000
const route_size = 16

data Login is Json { name: Text, password: Text }
data Session is Json { token: Text }
data Invited is Json { code: Text }
data Named is Json { name: Text }
data Rule { name: Text, action: Text, protocol: Text, source: Text, destination: Text }
data Firewall is Json { name: Text, default_action: Text, rules: List<Rule> }

data Required is Json {
  name: Text,
  route: List<Text>,
  protocol: Text,
  source: Text,
  destination: Text,
}

data Removal { op: Text, rule: Text }
data Upload is Json { title: Text, edits: Map<Text, List<Removal>> }
data Effect { opened: Int, closed: Int }
data Batch is Json { id: Text, effects: List<Effect> }
data Page is Json { changes: List<json.RawJson>, hidden_after: List<json.RawJson>, next: Int? }
data Checks is Json { required_connections: List<Named>, blocked: List<json.RawJson> }
data Download is Json { firewalls: List<Firewall> }

const password = "a long password"

// Starts the server, and waits until it says that it's ready.
fn start() -> exec.Child {
  program = settings.program("PROGRAM") else panic("PROGRAM isn't set")
  options = exec.Start {
    output: :pipe,
    env: [
      exec.Variable { name: "OWNER_NAME", value: "olga" },
      exec.Variable { name: "OWNER_PASSWORD", value: password },
    ],
    overrides: exec.any_environment(),
  }

  :started(server) = exec.start(program, options) else panic("the server didn't start")
  if Exec.stream(server, :output)?.next() is none { panic("the server didn't start") }
  server
}

fn client(name: Str?) -> web.Client {
  url = settings.url("URL") else panic("URL isn't set")
  var api = web.Client { site: web.site(url), timeout: 6m }
  if name is some(given) {
    token = api.post_json<Session>("/login", json.encode(Login { name: given, password })).token
    api.auth = web.bearer_from_secret(copy token, url)
  }

  api
}

// Names are as long as they may be.
fn name_of(number: Int) -> Text { number.zero_pad(64) }

// Half of the rules deny a source, and half a destination, so each crosses 2,500 others. The last
// allows the rest.
fn rule_at(position: Int) -> Rule {
  (name, host) = (name_of(position), "10.0.{position / 256}.{position % 256}")
  base = Rule { name, action: "deny", protocol: "tcp", source: "any", destination: "any" }
  if position == rule_count - 1 { return Rule { ..base, action: "allow" } }
  if position < rule_count / 2 {
    Rule { ..base, source: host }
  } else {
    Rule { ..base, destination: host }
  }
}

fn set_up_network(api: web.Client, rules: List<Rule>) {
  for i in 0..firewall_count {
    firewall = Firewall { name: name_of(i), default_action: "deny", rules: copy rules }
    _ = api.post_json<Named>("/firewalls", json.encode(firewall))
  }

  for i in 0..requirement_count {
    route = List.filled_by(route_size, hop => name_of((i + hop) % firewall_count))
    required = Required {
      name: name_of(i),
      route,
      protocol: "tcp",
      source: "10.1.0.0/16",
      destination: "10.9.0.5",
    }

    _ = api.post_json<Named>("/required-connections", json.encode(required))
  }
}

// A batch that removes the first `count` rules from each of the firewalls.
fn removing(firewalls: [Text], count: Int) -> Upload {
  removals = List.filled_by(count, i => Removal { op: "remove", rule: name_of(i) })
  edits = Map.of(firewalls, name => (name, removals))
  Upload { title: "Tidy", edits }
}

// Each of 2,500 denied sources would be let through to 2,500 destinations, by a different rule.
fn expect_too_complex(api: web.Client, take rules: List<Rule>) {
  for edit rule in rules[rule_count / 2..] { rule.action = "allow" }
  grid = Firewall { name: "grid", default_action: "deny", rules }
  _ = api.post_json<Named>("/firewalls", json.encode(grid))
  upload = json.encode(removing(["grid"], rule_count / 2))
  if api.send("/batches", web.Request { method: "POST", body: :json(upload) }).status() != 422 {
    panic("a batch of six million changes should be refused")
  }
}

fn main() {
  var server = start()
  olga = client("olga")
  code = olga.post_json<Invited>("/administrators", `{"name":"ann"}`).code
  joining = json.object().put("code", code).put("password", password).finish()
  _ = client(none).request("/join", web.Request { method: "POST", body: :json(joining) })
  ann = client("ann")
  rules = List.filled_by(rule_count, rule_at)
  set_up_network(ann, rules)
  expect_too_complex(ann, rules)

  removed = 1_400  // This brings the upload close to 4 MiB.
  upload = removing(List.filled_by(firewall_count, name_of), removed)
  batch = ann.post_json<Batch>("/batches", json.encode(upload))
  if batch.effects != List.filled(firewall_count, Effect { opened: removed, closed: 0 }) {
    panic("each removal should open one source")
  }

  page = olga.get_json<Page>("/batches/{batch.id}/firewalls/{name_of(0)}")
  if page.next != page.changes.size or not page.hidden_after.is_empty() {
    panic("the report is wrong")
  }

  checks = olga.get_json<Checks>("/batches/{batch.id}/checks")
  if checks.required_connections.size != requirement_count or not checks.blocked.is_empty() {
    panic("the checks are wrong")
  }

  _ = olga.post_json<Batch>("/batches/{batch.id}/accept", "\{}")

  // The accepted lists are really on the disk.
  _ = exec.stop(server, :kill, 0s)
  server = start()
  download = ann.request("/batches/{batch.id}/lists", web.Request { max_body: 64 << 20 })
  lists = download.parse_json<Download>().firewalls
  if lists.size != firewall_count or lists.any(list => list.rules != rules[removed..]) {
    panic("the downloaded lists are wrong")
  }

  if exec.stop(server, :term, 30s) is not :exited(0) { panic("the server didn't stop cleanly") }
}
