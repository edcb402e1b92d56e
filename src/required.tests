import random
import ./model { allows, matches }
import ./policy { Action }
import ./samples { policy_of, ports, random_policy, random_traffic, small_world }

test "several rules may allow a required range between them" {
  list = policy_of([(:allow, ports(1, 10)), (:deny, ports(5, 10)), (:allow, ports(8, 20))])
  expect find_blocked(ports(1, 20), list) is none
}

test "one denied port blocks a required range, whether a rule or the default denies it" {
  list = policy_of([(:deny, ports(7, 7)), (:allow, ports(1, 20))])
  expect find_blocked(ports(1, 20), list)?.destination_port == 7
  expect find_blocked(ports(8, 21), list)?.destination_port == 21
}

test "an empty list leaves it to the default" {
  expect find_blocked(ports(1, 2), policy_of([], :allow)) is none
  expect find_blocked(ports(1, 2), policy_of([], :deny)) is not none
}

test "the check agrees with trying every connection" (seed: u32) {
  var rng = random.new(seed)
  (needed, list) = (random_traffic(edit rng), random_policy(edit rng))
  match find_blocked(needed, list) {
    some(c) => expect matches(needed, c) and not allows(list, c)
    none => expect small_world.all(c => not matches(needed, c) or allows(list, c))
  }
}

test "a blockage is found below any number of denials that never apply" (seed: u32) {
  var rng = random.new(seed)
  (needed, rest) = (random_traffic(edit rng), random_policy(edit rng))
  shielded = random_traffic(edit rng)
  rules = List.filled(1, (Action.allow, shielded))
    + List.filled(rng.below(3 * many_denials), (Action.deny, shielded))
    + rest.rules.map(rule => (rule.action, rule.traffic))
  list = policy_of(rules, rest.default_action)
  match find_blocked(needed, list) {
    some(c) => expect matches(needed, c) and not allows(list, c)
    none => expect small_world.all(c => not matches(needed, c) or allows(list, c))
  }
}
