// The reports can be read when many rules are each hidden by many others.
import ./support/api { Hidden, HiddenRules, remove, Report, Rule }
import ./support/caller { longest_wait }
import ./support/networks { host, host_rule, name_of }
import ./support/team { Team }

// Allows `count` hosts one by one, and then all of them together to each of `count` servers.
fn hosts_then_servers(count: Int) -> List<Rule> {
  servers = List.filled_by(count, i => Rule {
    ..host_rule(count + i),
    source: "10.1.0.0-{host("10.1", count - 1)}",
    destination: host("10.9", i),
  })

  List.filled_by(count, host_rule) + servers
}

fn check_first(shown: [Hidden], count: Int) {
  first = shown.first() else panic("a rule should be hidden")
  if first != (Hidden { rule: name_of(count), covered_by: List.filled_by(count, name_of) }) {
    panic("the first server's rule should be covered by all of the hosts' rules")
  }
}

fn main() {
  staff = Team(limit: longest_wait)
  staff.register("ward", hosts_then_servers(1_500))
  batch = staff.upload("ward", remove(name_of(0)))
  page = staff.bo.get<Report>("/batches/{batch.id}/firewalls/ward")
  if page.changes.size != 1 { panic("one host should be closed off") }
  check_first(page.hidden_before, 1_500)

  staff.register("core", hosts_then_servers(2_500))
  check_first(staff.bo.get<HiddenRules>("/firewalls/core/hidden-rules").hidden_rules, 2_500)
  staff.stop()
}
