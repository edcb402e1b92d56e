// Takes the largest batch that the limits allow through the built server: 32 firewalls of 5,000
// rules, and 2,000 required and 2,000 forbidden connections with 16 firewalls on each route.
import json { Json }
import ./support/api { Checks, Effect, Firewall, remove, Report, Routed, Rule }
import ./support/caller { longest_wait }
import ./support/networks { host, longest_list, max_rules, name_of, remove_first }
import ./support/team { Team }

const firewall_count = 32
const requirement_count = 2_000
const forbidden_count = 2_000
const route_size = 16

data Download is Json { firewalls: List<Firewall> }

fn routed(number: Int, source: Str, destination: Str) -> Routed {
  route = List.filled_by(route_size, hop => name_of((number + hop) % firewall_count))
  Routed { name: name_of(number), route, source, destination }
}

fn requirement(number: Int) -> Routed { routed(number, "10.1.0.0/16", "10.9.0.5") }

// The batch removes the rules that deny its sources, so each step on its route has to be searched.
// Its destination stays denied.
fn forbidden(number: Int) -> Routed {
  routed(number, "10.0.0.0/24", host("10.0", max_rules - 2 - number))
}

fn expect_too_many(staff: Team, path: Url, one_more: Routed) {
  _ = staff.ann.expect_refusal(path, json.encode(one_more), 409, "too_many")
}

fn set_up_network(staff: Team, rules: [Rule]) {
  for i in 0..firewall_count { staff.register(name_of(i), rules) }

  for i in 0..requirement_count { staff.need(requirement(i)) }
  expect_too_many(staff, "/required-connections", requirement(requirement_count))

  for i in 0..forbidden_count { staff.forbid(forbidden(i)) }
  expect_too_many(staff, "/forbidden-connections", forbidden(forbidden_count))
}

fn main() {
  var staff = Team(limit: longest_wait)
  rules = longest_list()
  set_up_network(staff, rules)

  removed = 1_400  // This brings the upload close to 4 MiB.
  batch = staff.upload_to_each(List.filled_by(firewall_count, name_of), _ => remove_first(removed))
  if batch.effects != List.filled(firewall_count, Effect { opened: removed, closed: 0 }) {
    panic("each removal should open one source")
  }

  page = staff.bo.get<Report>("/batches/{batch.id}/firewalls/{name_of(0)}")
  if page.next != page.changes.size or not page.hidden_after.is_empty() {
    panic("the report is wrong")
  }

  checks = staff.bo.get<Checks>("/batches/{batch.id}/checks")
  if checks.required_connections.size != requirement_count or not checks.blocked.is_empty() {
    panic("the checks are wrong")
  }

  staff.accept(batch)

  // The accepted lists are really on the disk.
  staff.crash_and_restart()
  lists = staff.ann.get<Download>("/batches/{batch.id}/lists").firewalls
  if lists.size != firewall_count or lists.any(list => list.rules != rules[removed..]) {
    panic("the downloaded lists are wrong")
  }

  // One later edit, to the last of its firewalls, withholds them all.
  last = name_of(firewall_count - 1)
  staff.accept(staff.upload(last, remove(name_of(removed))))
  refusal = staff.ann.expect_refusal("/batches/{batch.id}/lists", none, 409, "superseded")
  if refusal.superseded != [last] { panic("just the last firewall should be superseded") }
  staff.stop()
}
