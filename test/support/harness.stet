// What the scripts share: starting the built server, calling it, and a list of the greatest length.
import exec
import json { Json }
import settings
import web

pub const rule_count = 5_000
const password = "a long password"

data Refusal is Json { error: Text }
data Login is Json { name: Text, password: Text }
data Invited is Json { code: Text }
data Session is Json { token: Text }
pub data Named { name: Text }
pub Named is Json
pub data Rule { name: Text, action: Text, protocol: Text, source: Text, destination: Text }
pub data Firewall { name: Text, default_action: Text, rules: List<Rule> }
pub Firewall is Json
pub data Routed { name: Text, route: List<Text>, protocol: Text, source: Text, destination: Text }
pub Routed is Json
pub data Removal { op: Text, rule: Text }
pub data Upload { title: Text, edits: Map<Text, List<Removal>> }
pub Upload is Json

// Starts the server, and waits until it says that it's ready.
pub fn start() -> exec.Child {
  program = settings.program("PROGRAM") else panic("PROGRAM isn't set")
  options = exec.Start {
    output: :pipe,
    env: [
      exec.Variable { name: "OWNER_NAME", value: "olga" },
      exec.Variable { name: "OWNER_PASSWORD", value: password },
    ],
    overrides: exec.any_environment(),
  }

  :started(server) = exec.start(program, options) else panic("the server didn't start")
  if Exec.stream(server, :output)?.next() is none { panic("the server didn't start") }
  server
}

pub fn client(name: Str?) -> web.Client {
  url = settings.url("URL") else panic("URL isn't set")
  var api = web.Client { site: web.site(url), timeout: 6m }
  if name is some(given) {
    token = api.post_json<Session>("/login", json.encode(Login { name: given, password })).token
    api.auth = web.bearer_from_secret(copy token, url)
  }

  api
}

// Invites an administrator, who joins and logs in.
pub fn invite(owner: web.Client, name: Str) -> web.Client {
  code = owner.post_json<Invited>("/administrators", json.object().put("name", name).finish()).code
  joining = json.object().put("code", code).put("password", password).finish()
  _ = client(none).request("/join", web.Request { method: "POST", body: :json(joining) })
  client(name)
}

// Posts a request that should be refused, and returns the status and the error's code.
pub fn refusal(api: web.Client, path: Url, body: Str) -> (Int, Text) {
  :response(response) =
    api.send(path, web.Request { method: "POST", body: :json(body) }) else panic("no response")
  (response.status, json.decode<Refusal>(response.body).error)
}

// Names are as long as they may be.
pub fn name_of(number: Int) -> Text { number.zero_pad(64) }

// Half of the rules deny a source, and half a destination, so each crosses 2,500 others. The last
// allows the rest.
pub fn rule_at(position: Int) -> Rule {
  (name, address) = (name_of(position), host("10.0", position))
  base = Rule { name, action: "deny", protocol: "tcp", source: "any", destination: "any" }
  if position == rule_count - 1 { return Rule { ..base, action: "allow" } }
  if position < rule_count / 2 {
    Rule { ..base, source: address }
  } else {
    Rule { ..base, destination: address }
  }
}

pub fn host(network: Str, number: Int) -> Text { "{network}.{number / 256}.{number % 256}" }

// Allows one host in 10.1.0.0/16.
pub fn host_rule(number: Int) -> Rule {
  source = host("10.1", number)
  Rule { name: name_of(number), action: "allow", protocol: "tcp", source, destination: "any" }
}

// A batch that removes the first `count` rules from each of the firewalls.
pub fn removing(firewalls: [Text], count: Int) -> Upload {
  removals = List.filled_by(count, i => Removal { op: "remove", rule: name_of(i) })
  edits = Map.of(firewalls, name => (name, removals))
  Upload { title: "Tidy", edits }
}
