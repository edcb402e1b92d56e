import random
import ./model { allows, matches }
import ./samples { policy_of, ports, random_policy, random_traffic, small_world }
import ./traffic { Span }

fn through(target: Traffic, lists: [Policy]) -> Connection? {
  find_allowed(target, lists.map(list => Filter(list, target)))
}

test "lists may stop a range between them, and one port that they miss is found" {
  low = policy_of([(:deny, ports(0, 14))], :allow)
  all = ports(0, 65_535)
  expect through(all, [low, policy_of([(:allow, ports(0, 14))])]) is none
  expect through(all, [low, policy_of([(:allow, ports(0, 15))])])?.destination_port == 15
  expect through(all, [low, policy_of([(:deny, ports(15, 65_534))], :allow)])?.destination_port
    == 65_535
}

test "three lists may stop what any two of them let through" {
  lists = List.filled_by(3, i => {
    policy_of(
      [1, 2].map(step => u32((i + step) % 3)).map(port => (Action.allow, ports(port, port)))
    )
  })

  expect through(everything, lists) is none
  for i in 0..3 {
    expect through(everything, [lists[(i + 1) % 3], lists[(i + 2) % 3]])?.destination_port == u32(i)
  }
}

test "a long list that was set aside still has its say" {
  long = policy_of(List.filled_by(500, i => {
    (Action.allow, Traffic { ..everything, source: Span { first: u32(2 * i), last: u32(2 * i) } })
  }))

  by_port = [0, 1].map(first => {
    numbers = List.filled_by(100, i => u32(first + 2 * i)) + [u32(31)]
    policy_of(numbers.map(port => (Action.allow, ports(port, port))))
  })

  expect through(everything, [long] + by_port) is some(c)
    and c.destination_port == 31
    and allows(long, c)
}

test "the search agrees with trying every connection" (seed: u32) {
  var rng = random.new(seed)
  target = random_traffic(edit rng)
  lists = List.filled_by(rng.between(1, 5), _ => random_policy(edit rng))
  match through(target, lists) {
    some(c) => expect matches(target, c) and lists.all(list => allows(list, c))
    none =>
      expect not small_world.any(c => matches(target, c) and lists.all(list => allows(list, c)))
  }
}

test "nothing gets through a list and its opposite" (seed: u32) {
  var rng = random.new(seed)
  lists = List.filled_by(rng.between(1, 4), _ => random_policy(edit rng))
  one = lists[rng.below(lists.size)]
  rules = one.rules.map(rule => (opposite(rule.action), rule.traffic))
  expect through(everything, lists + [policy_of(rules, opposite(one.default_action))]) is none
}

fn opposite(action: Action) -> Action {
  if action == :allow { :deny } else { :allow }
}

test "adding rules with an action, or removing others, plainly keeps it" (seed: u32) {
  var rng = random.new(seed)
  (list, part, action) =
    (random_policy(edit rng), random_traffic(edit rng), samples.random_action(edit rng))
  var fewer = copy list, more = copy list
  fewer.rules.retain(rule => rule.action == action or rng.below(2) == 0)
  for _ in 0..rng.below(4) {
    added = policy.Rule { name: "added", action, traffic: random_traffic(edit rng) }
    more.rules.insert(rng.below(more.rules.size + 1), added)
  }

  for next in [fewer, more] {
    expect Filter(list, part).plainly_keeps(action, Filter(next, part))
  }
}

test "removing a denial that had all of the traffic plainly allows no less" {
  (part, below) = (ports(1, 9), List.filled(1, (Action.allow, ports(5, 5))))
  shut = Filter(policy_of(List.filled(1, (Action.deny, part)) + below), part)
  opened = Filter(policy_of(below), part)
  expect shut.plainly_keeps(:allow, opened) and not shut.plainly_keeps(:deny, opened)
}
