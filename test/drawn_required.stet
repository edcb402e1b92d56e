// Any small batch is decided in time with 2,000 required connections, whichever field its list
// allows and denies a value at a time, and in whatever order.
import random
import ./support/api { append, remove, Routed, Rule }
import ./support/networks { Axis, dns }
import ./support/team { Team }

const value_count = 2_048

// Each value is allowed, and then denied somewhere further down.
fn draw_list(edit rng: random.Rng, axis: Axis) -> List<Rule> {
  var values = List.filled_by(2 * value_count, i => i / 2), seen = Set<Int>(), rules = List<Rule>()
  rng.shuffle(edit values)
  for i in values {
    action: Text = if seen.has(i) { "deny" } else { "allow" }
    rules.push(axis.limit(Rule { name: "{action}-{i}", action }, i))
    seen.add(i)
  }

  rules
}

fn main() {
  staff = Team()
  var rng = random.new(1)
  for axis in Axis.all { staff.register(axis.name, draw_list(edit rng, axis)) }
  for i in 0..2_000 {
    staff.need(Routed {
      name: "lab-{i}",
      route: Axis.all.map<Text>(axis => axis.name),
      source: "10.50.0.0/21",
      destination: "10.9.0.0/21",
      destination_port: "{i % 10}-2047",
    })
  }

  for axis in Axis.all {
    i = rng.between(10, value_count - 1)
    late_denial = axis.limit(Rule { name: "late", action: "deny" }, i)
    for step in [append(dns), append(late_denial), remove("deny-{i}")] {
      staff.accept(staff.upload(axis.name, step))
    }

    _ = staff.expect_blocked(staff.upload(axis.name, remove("allow-{i}")), "late", 2_000)
  }

  staff.stop()
}
