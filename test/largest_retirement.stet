// Takes the largest retirement that the limits allow through the built server: 2,000 required and
// 2,000 forbidden connections, all through the same 16 firewalls of 5,000 rules.
import ./support/api { Routed }
import ./support/caller { longest_wait }
import ./support/networks { host, longest_list, max_rules, name_of }
import ./support/team { Team }

const connection_count = 2_000
const route_size = 16

// Every firewall denies each forbidden connection, so each has to be searched again.
fn set_up_network(staff: Team, route: List<Text>) {
  rules = longest_list()
  for name in route { staff.register(name, rules) }
  for i in 0..connection_count {
    lab = Routed {
      name: name_of(i),
      route: copy route,
      source: "10.1.0.0/16",
      destination: "10.9.0.5",
    }

    staff.need(lab)
    staff.forbid(Routed { ..lab, destination: host("10.0", max_rules - 2 - i) })
  }
}

fn retire_with_key(staff: Team, firewall: Str) {
  reply = staff.retire(firewall, headers: [("idempotency-key", firewall)])
  names = List.filled_by(connection_count, name_of)
  if reply.required_connections != names or reply.forbidden_connections != names {
    panic("every connection should be named")
  }
}

fn main() {
  var staff = Team(limit: longest_wait)
  route = List.filled_by(route_size, name_of)
  set_up_network(staff, route)
  retire_with_key(staff, route[0])

  // Even the longest reply is kept for a retry, and the connections are all still there.
  staff.crash_and_restart()
  retire_with_key(staff, route[0])
  retire_with_key(staff, route[1])
  staff.stop()
}
