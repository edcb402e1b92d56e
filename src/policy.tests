import ./samples { policy_of, ports, to_port }

test "the first matching rule decides, even if a later one is more specific" {
  broad_first = policy_of([(:allow, ports(20, 30)), (:deny, ports(23, 23))])
  narrow_first = policy_of([(:deny, ports(23, 23)), (:allow, ports(20, 30))])
  expect broad_first.decide(to_port(23)) == :allow
  expect narrow_first.decide(to_port(23)) == :deny
}

test "a range includes both ends, and the default decides the rest" {
  list = policy_of([(:allow, ports(20, 30))])
  expect list.decide(to_port(each(20, 30))) == :allow
  expect list.decide(to_port(each(19, 31))) == :deny
  expect policy_of([], :allow).decide(to_port(19)) == :allow
}
