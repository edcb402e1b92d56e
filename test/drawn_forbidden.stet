// Any small batch is decided in time with 2,000 forbidden connections, whichever field two lists
// share out between them, however they say so, and in whatever order.
import random
import ./support/api { append, Edit, remove, Routed, Rule }
import ./support/networks { Axis }
import ./support/team { Team }

const rule_count = 4_096
const forbidden_count = 2_000

// Allows the even values or the odd ones, by naming either those or the rest. Returns an edit that
// would allow one more.
fn register_half(staff: Team, edit rng: random.Rng, name: Str, axis: Axis, parity: Int) -> Edit {
  (action, default_action, first) = if rng.below(2) == 0 {
    ("allow", "deny", parity)
  } else {
    ("deny", "allow", 1 - parity)
  }

  var rules =
    List.filled_by(rule_count, i => axis.limit(Rule { name: "r{i}", action }, first + 2 * i))
  rng.shuffle(edit rules)
  staff.register(name, rules, default_action)

  i = rng.below(rule_count)
  if action == "deny" { return remove("r{i}") }
  append(axis.limit(Rule { name: "one-more" }, 1 - parity + 2 * i))
}

fn main() {
  staff = Team()
  var rng = random.new(1)
  for at, axis in Axis.all {
    (across, even, odd) = ("across-{at}", "even-{at}", "odd-{at}")
    harmless = register_half(staff, edit rng, across, Axis.all[(at + 1) % 3], 0)
    leaking = register_half(staff, edit rng, even, axis, 0)
    _ = register_half(staff, edit rng, odd, axis, 1)
    for i in 0..forbidden_count {
      staff.forbid(Routed {
        name: "guests-{i}",
        route: rng.sample<Text>([across, even, odd], 3),
        source: "10.50.0.0/19",
        destination: "10.9.0.0/19",
        destination_port: "0-8191",
      })
    }

    staff.accept(staff.upload(across, harmless))

    // The server itself holds this to 10 s of CPU time, and other scripts share the machine.
    (bo, batch) = (staff.bo.with_limit(30s), staff.upload(even, leaking))
    refusal = bo.expect_refusal("/batches/{batch.id}/accept", "\{}", 409, "leaks")
    if refusal.leaks.size != forbidden_count { panic("every connection should leak") }

    for i in 0..forbidden_count { staff.olga.delete("/forbidden-connections/guests-{i}") }
  }

  staff.stop()
}
