import random
import ./samples { policy_of, ports, random_policy, random_traffic }

test "adding rules with an action, or removing others, plainly keeps it" (seed: u32) {
  var rng = random.new(seed)
  (list, part, action) =
    (random_policy(edit rng), random_traffic(edit rng), samples.random_action(edit rng))
  var fewer = copy list, more = copy list
  fewer.rules.retain(rule => rule.action == action or rng.below(2) == 0)
  for _ in 0..rng.below(4) {
    added = policy.Rule { name: "added", action, traffic: random_traffic(edit rng) }
    more.rules.insert(rng.below(more.rules.size + 1), added)
  }

  for next in [fewer, more] {
    expect Filter(list, part).plainly_keeps(action, Filter(next, part))
  }
}

test "removing a denial that had all of the traffic plainly allows no less" {
  (part, below) = (ports(1, 9), List.filled(1, (Action.allow, ports(5, 5))))
  shut = Filter(policy_of(List.filled(1, (Action.deny, part)) + below), part)
  opened = Filter(policy_of(below), part)
  expect shut.plainly_keeps(:allow, opened) and not shut.plainly_keeps(:deny, opened)
}
