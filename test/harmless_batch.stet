// A batch that plainly can't harm a connection is accepted, however slow its list is to search.
import ./support/api { append, remove, Routed, Rule }
import ./support/networks { dns, host }
import ./support/team { Team }

const host_count = 1_600

// Each host takes two rules, and then has a third that says the opposite.
fn slow_list(action: Str, opposite: Str) -> List<Rule> {
  var rules = List<Rule>()
  for i in 0..host_count {
    source = host("10.1", i)
    rules.push(Rule { name: "low-{i}", action, source, destination_port: "0-{i}" })
    rules.push(Rule { name: "high-{i}", action, source, destination_port: "{i + 1}-65535" })
    rules.push(Rule { name: "rest-{i}", action: opposite, source })
  }

  rules
}

// Each is searched as it's added, so this builds up more than the 10 s that accepting may take.
fn add_connections(firewall: Str, add: fn(Routed)) {
  deadline = Clock.monotonic() + 15s
  for i in 0..2_000 {
    if Clock.monotonic() > deadline { break }
    source = "10.1.0.0-{host("10.1", host_count - 1)}"
    add(Routed { name: "server-{i}", route: [firewall], source, destination: host("10.9", i) })
  }
}

fn accept_harmless(staff: Team, firewall: Str, action: Str) {
  one_more = Rule { name: "one-more", action, source: "10.1.0.7" }
  for step in [append(dns), append(one_more), remove("rest-77")] {
    staff.accept(staff.upload(firewall, step))
  }
}

fn main() {
  staff = Team()
  staff.register("ward", slow_list("allow", "deny"))
  add_connections("ward", connection => staff.need(connection))
  accept_harmless(staff, "ward", "allow")

  staff.register("core", slow_list("deny", "allow"), default_action: "allow")
  add_connections("core", connection => staff.forbid(connection))
  accept_harmless(staff, "core", "deny")
  staff.stop()
}
