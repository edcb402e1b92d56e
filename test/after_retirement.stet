// A batch of one edit is decided in time, once a retirement has left 2,000 forbidden connections
// to three long lists that only stop them together.
import ./support/api { append, Checks, remove, Rule }
import ./support/networks { every_other, forbid_behind_old }
import ./support/team { Team }

const rule_count = 4_999

fn main() {
  staff = Team()
  staff.register("ward", every_other(:source, 0, rule_count))
  staff.register("core", every_other(:port, 0, rule_count))
  staff.register("edge", every_other(:port, 1, rule_count))
  forbid_behind_old(staff, ["ward", "core", "edge"])
  _ = staff.retire("old")

  staff.accept(staff.upload("ward", remove("r0")))
  staff.accept(staff.upload("ward", append(Rule { name: "one", source: "10.50.0.1" })))

  leaking = staff.upload("core", append(Rule { name: "one", destination_port: "1" }))
  leaks = staff.bo.with_limit(30s).get<Checks>("/batches/{leaking.id}/checks").leaks
  if leaks.size != 2_000 or leaks.any(leak => leak.example.destination_port != 1) {
    panic("every connection should leak on port 1")
  }

  staff.stop()
}
