// Hosts that cover some traffic one by one are found to cover it, whatever other rules cross them.
import ./support/api { append, Effect, HiddenRules, remove, Report, Routed, Rule }
import ./support/networks { dns, host }
import ./support/team { Team }

const old_lab = Rule {
  name: "old-lab",
  source: "10.1.0.0/20",
  destination: "10.9.0.0/22",
  destination_port: "1-1023",
}

// Denies `count` servers and `count` ports, and then allows each host.
fn crossed_hosts(count: Size) -> List<Rule> {
  numbers = List.filled_by(count, i => i + 1)
  servers =
    numbers.map(i => Rule { name: "server-{i}", action: "deny", destination: host("10.9", 2 * i) })
  ports = numbers.map(i => Rule { name: "port-{i}", action: "deny", destination_port: "{2 * i}" })
  servers + ports + List.filled_by(4_096, i => Rule { name: "host-{i}", source: host("10.1", i) })
}

fn hidden_rules(staff: Team, firewall: Str) -> List<Text> {
  page = staff.ann.get<HiddenRules>("/firewalls/{firewall}/hidden-rules")
  if page.next is not none { panic("the hidden rules should fit on one page") }
  page.hidden_rules.map(hidden => hidden.rule)
}

fn check_hidden(staff: Team) {
  staff.register("ward", crossed_hosts(400) + [old_lab])
  if hidden_rules(staff, "ward") != ["old-lab"] { panic("just old-lab should be hidden") }
  if staff.upload("ward", remove("old-lab")).effects != [Effect { opened: 0, closed: 0 }] {
    panic("removing a hidden rule should change nothing")
  }

  if staff.upload("ward", append(dns)).effects != [Effect { opened: 1, closed: 0 }] {
    panic("allowing DNS should make one change")
  }
}

fn check_missing_host(staff: Team) {
  staff.register("annex", crossed_hosts(400).filter(rule => rule.name != "host-77") + [old_lab])
  if not hidden_rules(staff, "annex").is_empty() { panic("no rule should be hidden") }

  batch = staff.upload("annex", remove("old-lab"))
  page = staff.bo.get<Report>("/batches/{batch.id}/firewalls/annex")
  [change] = page.changes else panic("there should be one change")
  if change.effect != "closes" or change.example.source != "10.1.0.77" {
    panic("the missing host should be closed off")
  }
}

fn check_connections(staff: Team) {
  staff.register("lab", crossed_hosts(50).map(rule => Rule { ..rule, action: "allow" }))
  staff.register("core", crossed_hosts(50).map(rule => Rule { ..rule, action: "deny" }), "allow")
  traffic = Routed {
    name: "lab",
    route: ["lab"],
    source: old_lab.source,
    destination: old_lab.destination,
    destination_port: old_lab.destination_port,
  }

  staff.need(traffic)
  staff.forbid(Routed { ..traffic, route: ["core"] })
}

fn main() {
  staff = Team()
  check_hidden(staff)
  check_missing_host(staff)
  check_connections(staff)
  staff.stop()
}
