import random
import ./model
import ./samples { policy_of, ports, random_policy, small_world, to_port }

test "the first matching rule decides, even if a later one is more specific" {
  broad_first = policy_of([(:allow, ports(20, 30)), (:deny, ports(23, 23))])
  narrow_first = policy_of([(:deny, ports(23, 23)), (:allow, ports(20, 30))])
  expect broad_first.decide(to_port(23)) == :allow
  expect narrow_first.decide(to_port(23)) == :deny
}

test "a range includes both ends, and the default decides the rest" {
  list = policy_of([(:allow, ports(20, 30))])
  expect list.decide(to_port(each(20, 30))) == :allow
  expect list.decide(to_port(each(19, 31))) == :deny
  expect policy_of([], :allow).decide(to_port(19)) == :allow
}

// Every claim about traffic takes `Traffic.has` as given.
test "matching and deciding agree with the model on every field" (seed: u32) {
  var rng = random.new(seed)
  list = random_policy(edit rng)
  for c in small_world {
    expect list.rules.all(rule => rule.traffic.has(c) == model.matches(rule.traffic, c))
    expect (list.decide(c) == :allow) == model.allows(list, c)
  }
}
