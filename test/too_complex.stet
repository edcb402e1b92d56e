// The built server refuses a batch that makes six million changes, and carries on serving.
import json { Json }
import ./support/api { Firewall, Upload }
import ./support/caller { longest_wait }
import ./support/networks { longest_list, max_rules, remove_first }
import ./support/team { Team }

data Batches is Json { batches: List<json.RawJson> }

fn main() {
  staff = Team(limit: longest_wait)

  // Each of 2,500 denied sources would be let through to 2,500 destinations, by a different rule.
  var rules = longest_list()
  for edit rule in rules[max_rules / 2..] { rule.action = "allow" }
  staff.register("grid", rules)

  upload = Upload(["grid"], _ => remove_first(max_rules / 2))
  _ = staff.ann.expect_refusal("/batches", json.encode(upload), 422, "too_complex")

  if not staff.ann.get<Batches>("/batches").batches.is_empty() { panic("part of it was saved") }
  registered = Firewall { name: "grid", default_action: "deny", rules }
  if staff.ann.get<Firewall>("/firewalls/grid") != registered { panic("the list has changed") }
  staff.stop()
}
