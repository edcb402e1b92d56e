// A slow retirement holds up no other write, and no other write makes it fail.
import json
import tasks
import ./support/api { append, Routed, Rule }
import ./support/networks { forbid_behind_old, register_interlocked }
import ./support/team { Team }

// Searching this many takes well over the ten seconds that the store lets one write hold up others.
const forbidden_count = 500

fn is_registered(staff: Team, name: Str) -> Bool {
  staff.ann.call("/firewalls", none, 200).contains(json.quote(name))
}

// Makes each kind of write about once a second, until "old" is gone.
fn keep_writing(staff: Team) {
  var round = 0
  while is_registered(staff, "old") {
    name = "annex-{round}"
    started = Clock.monotonic()
    staff.accept(staff.upload("annex", append(Rule { name, source: "10.1.0.1" })))
    staff.need(Routed { name, route: ["annex"], source: "10.1.0.1", destination: "any" })
    staff.forbid(Routed { name, route: ["annex"], source: "10.1.0.2", destination: "any" })
    if Clock.monotonic() - started > 5s { panic("other writes were held up") }
    _ = tasks.sleep(1s)
    round += 1
  }
}

fn main() {
  staff = Team()
  staff.register("annex", [])
  forbid_behind_old(staff, register_interlocked(staff), forbidden_count)
  (shortened, _) = tasks.all(() => staff.retire("old"), () => keep_writing(staff))
  if shortened.forbidden_connections.size != forbidden_count {
    panic("every connection should be named")
  }

  staff.stop()
}
