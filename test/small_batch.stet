// A small batch is accepted in a network whose other firewalls are slow to check.
import ./support/api { remove, Routed }
import ./support/caller { longest_wait }
import ./support/networks { host, host_rule, name_of }
import ./support/team { Team }

const host_count = 4_096
const route_size = 16
const max_requirements = 2_000

fn main() {
  staff = Team(limit: longest_wait)

  // The wards' hosts are allowed one by one, so a required connection depends on every rule.
  rules = List.filled_by(host_count, host_rule)
  route = List.filled_by(route_size, name_of)
  for name in route + ["annex"] { staff.register(name, rules) }

  // Each is checked as it's added, so this builds up more than the 10 s that accepting may take.
  deadline = Clock.monotonic() + 15s
  for i in 0..max_requirements {
    if Clock.monotonic() > deadline { break }
    staff.need(Routed {
      name: name_of(i),
      route: copy route,
      source: "10.1.0.0/20",
      destination: host("10.9", i),
    })
  }

  staff.accept(staff.upload("annex", remove(name_of(0))))
  staff.stop()
}
