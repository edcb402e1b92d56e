// Takes the largest retirement that the limits allow through the built server: 2,000 required and
// 2,000 forbidden connections, all through the same 16 firewalls of 5,000 rules.
import exec
import json { Json }
import web
import ./support/harness { client, Firewall, name_of, Named, Routed, rule_at, rule_count, start }

const connection_count = 2_000
const route_size = 16

data Shortened is Json { required_connections: List<Text>, forbidden_connections: List<Text> }

// Every firewall denies each forbidden connection, so each has to be searched again.
fn set_up_network(api: web.Client, route: List<Text>) {
  for name in route {
    rules = List.filled_by(rule_count, rule_at)
    firewall = Firewall { name, default_action: "deny", rules }
    _ = api.post_json<Named>("/firewalls", json.encode(firewall))
  }

  for i in 0..connection_count {
    lab = Routed {
      name: name_of(i),
      route: copy route,
      protocol: "tcp",
      source: "10.1.0.0/16",
      destination: "10.9.0.5",
    }

    denied = Routed { ..lab, destination: harness.host("10.0", rule_count - 2 - i) }
    _ = api.post_json<Named>("/required-connections", json.encode(lab))
    _ = api.post_json<Named>("/forbidden-connections", json.encode(denied))
  }
}

fn retire(owner: web.Client, firewall: Str) {
  request = web.Request { method: "POST", headers: [("idempotency-key", firewall)] }
  reply = owner.request("/firewalls/{firewall}/retire", request).parse_json<Shortened>()
  names = List.filled_by(connection_count, name_of)
  if reply.required_connections != names or reply.forbidden_connections != names {
    panic("every connection should be named")
  }
}

fn main() {
  var server = start()
  olga = client("olga")
  route = List.filled_by(route_size, name_of)
  set_up_network(olga, route)
  retire(olga, route[0])

  // Even the longest reply is kept for a retry, and the connections are all still there.
  _ = exec.stop(server, :kill, 0s)
  server = start()
  retire(olga, route[0])
  retire(olga, route[1])

  if exec.stop(server, :term, 30s) is not :exited(0) { panic("the server didn't stop cleanly") }
}
