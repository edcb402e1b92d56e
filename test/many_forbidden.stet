// A batch on three firewalls of 1,500 rules is accepted within ten seconds, with 200 forbidden
// connections that cross all three.
import ./support/api { insert, Routed, Rule }
import ./support/caller { longest_wait }
import ./support/networks { alternating_rule, register_alternating }
import ./support/team { Team }

const rule_count = 1_500

fn main() {
  staff = Team(limit: longest_wait)
  route = register_alternating(staff, rule_count)
  for i in 0..200 {
    staff.forbid(Routed {
      name: "guests-{i}",
      route: copy route,
      source: "10.50.0.0/16",
      destination: "10.9.{i}.0/24",
    })
  }

  // A port that's open all the way is refused.
  printer = Rule { name: "printer", destination_port: "631" }
  printing = staff.upload_to_each(route, _ => [insert(printer, before: "r0")])
  _ = staff.bo.expect_refusal("/batches/{printing.id}/accept", "\{}", 409, "leaks")

  batch =
    staff.upload_to_each(route, name => [insert(alternating_rule(name, rule_count), before: "r0")])
  started = Clock.monotonic()
  staff.accept(batch)
  if Clock.monotonic() - started > 10s { panic("accepting took too long") }
  staff.stop()
}
