// A batch of one edit is decided in time, once a retirement has left 2,000 forbidden connections
// to three long lists that only stop them together.
import ./support/team { append, Axis, call, Example, remove, Rule, Team }

fn every_other(axis: Axis, first: Int) -> List<Rule> {
  List.filled_by(4_999, i => axis.limit(Rule { name: "r{i}" }, first + 2 * i))
}

fn main() {
  staff = Team()
  staff.register("ward", every_other(:source, 0))
  staff.register("core", every_other(:port, 0))
  staff.register("edge", every_other(:port, 1))
  staff.forbid_behind_old(["ward", "core", "edge"])
  _ = staff.retire_old()

  staff.accept(staff.upload("ward", remove("r0")))
  staff.accept(staff.upload("ward", append(Rule { name: "one", source: "10.50.0.1" })))

  leaking = staff.upload("core", append(Rule { name: "one", destination_port: "1" }))
  checks = call(staff.bo, "/batches/{leaking.id}/checks", none, 200, limit: 30s)
  examples = team.leak_examples(checks)
  if examples.size != 2_000 or examples.any(example => example.destination_port != 1) {
    panic("every connection should leak on port 1")
  }

  staff.stop()
}
