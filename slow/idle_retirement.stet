// A retirement that takes over a minute succeeds while nobody else is calling.
import /test/support/networks { forbid_behind_old, register_interlocked }
import /test/support/team { Team }

fn main() {
  staff = Team()
  forbid_behind_old(staff, register_interlocked(staff))
  if staff.retire("old").forbidden_connections.size != 2_000 {
    panic("every connection should be named")
  }

  staff.stop()
}
