// A batch of one edit is decided in time, with 2,000 required connections that each depend on every
// rule of a long list.
import ./support/api { append, remove, Routed, Rule }
import ./support/networks { dns, host }
import ./support/team { Team }

const host_count = 2_048
const requirement_count = 2_000

fn main() {
  staff = Team()
  var rules = List<Rule>()
  for i in 0..host_count {
    source = host("10.1", i)
    rules.push(Rule {
      name: "lab-{i}",
      source,
      destination: "10.9.0.0/16",
      destination_port: "2575",
    })

    rules.push(Rule { name: "rest-{i}", action: "deny", protocol: "any", source })
  }

  staff.register("ward", rules)
  for i in 0..requirement_count {
    staff.need(Routed {
      name: "server-{i}",
      route: ["ward"],
      source: "10.1.0.0/21",
      destination: host("10.9", i),
      destination_port: "2575",
    })
  }

  staff.accept(staff.upload("ward", append(dns)))
  examples =
    staff.expect_blocked(staff.upload("ward", remove("lab-2047")), "rest-2047", requirement_count)
  if examples.any(example => example.source != "10.1.7.255") {
    panic("just the last host should be cut off")
  }

  staff.stop()
}
