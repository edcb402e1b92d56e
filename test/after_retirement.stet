// A batch of one edit is decided in time, once a retirement has left 2,000 forbidden connections
// to three long lists that only stop them together.
import ./support/api { append, Checks, remove, Rule }
import ./support/networks { forbid_behind_old, register_alternating }
import ./support/team { Team }

fn main() {
  staff = Team()
  forbid_behind_old(staff, register_alternating(staff, rule_count: 4_999))
  _ = staff.retire("old")

  staff.accept(staff.upload("ward", remove("r0")))
  staff.accept(staff.upload("ward", append(Rule { name: "one", source: "10.50.0.1" })))

  leaking = staff.upload("core", append(Rule { name: "one", destination_port: "1" }))
  leaks = staff.bo.with_limit(30s).get<Checks>("/batches/{leaking.id}/checks").leaks
  if leaks.size != 2_000 or leaks.any(leak => leak.example.destination_port != 1) {
    panic("every connection should leak on port 1")
  }

  staff.stop()
}
