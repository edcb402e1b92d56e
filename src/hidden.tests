import random
import ./model
import ./samples { policy_of, ports, random_policy, small_world }

test "a rule is hidden by several earlier rules together, whatever their actions" {
  list = policy_of([(:allow, ports(1, 10)), (:deny, ports(11, 20)), (:allow, ports(5, 15))])
  expect find(list) == [HiddenRule { position: 2, covered_by: [0, 1] }]
}

test "a rule with one port of its own isn't hidden" {
  list = policy_of([(:allow, ports(1, 9)), (:deny, ports(11, 20)), (:allow, ports(5, 15))])
  expect find(list).is_empty()
}

test "a later rule hides nothing, so of two equal rules only the second is hidden" {
  list = policy_of([(:allow, ports(5, 5)), (:allow, ports(5, 5)), (:deny, ports(1, 9))])
  expect find(list) == [HiddenRule { position: 1, covered_by: [0] }]
}

test "the hidden rules are just those that decide no connection" (seed: u32) {
  var rng = random.new(seed)
  list = random_policy(edit rng)
  in_use = small_world.map(c => model.deciding_position(list, c))
  found = find(list)
  for i in 0..list.rules.size {
    expect found.any(rule => rule.position == i) != in_use.has(i)
  }
}
