// A retirement that takes over a minute succeeds while nobody else is calling.
import /test/support/team { Team }

fn main() {
  staff = Team()
  staff.forbid_behind_old(staff.register_interlocked())
  if staff.retire_old().size != 2_000 { panic("every connection should be named") }
  staff.stop()
}
