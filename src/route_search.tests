import random
import ./model { allows, matches }
import ./policy { Action, Policy }
import ./samples { policy_of, ports, random_policy, random_traffic, small_world }
import ./traffic { everything, Span }

fn through(target: Traffic, lists: [Policy]) -> Connection? {
  find_allowed(target, lists.map(list => Filter(list, target)))
}

test "lists may stop a range between them, and one port that they miss is found" {
  low = policy_of([(:deny, ports(0, 14))], :allow)
  all = ports(0, 65_535)
  expect through(all, [low, policy_of([(:allow, ports(0, 14))])]) is none
  expect through(all, [low, policy_of([(:allow, ports(0, 15))])])?.destination_port == 15
  expect through(all, [low, policy_of([(:deny, ports(15, 65_534))], :allow)])?.destination_port
    == 65_535
}

test "three lists may stop what any two of them let through" {
  lists = List.filled_by(3, i => {
    policy_of(
      [1, 2].map(step => u32((i + step) % 3)).map(port => (Action.allow, ports(port, port)))
    )
  })

  expect through(everything, lists) is none
  for i in 0..3 {
    expect through(everything, [lists[(i + 1) % 3], lists[(i + 2) % 3]])?.destination_port == u32(i)
  }
}

test "a long list that was set aside still has its say" {
  long = policy_of(List.filled_by(500, i => {
    (Action.allow, Traffic { ..everything, source: Span { first: u32(2 * i), last: u32(2 * i) } })
  }))

  by_port = [0, 1].map(first => {
    numbers = List.filled_by(100, i => u32(first + 2 * i)) + [u32(31)]
    policy_of(numbers.map(port => (Action.allow, ports(port, port))))
  })

  expect through(everything, [long] + by_port) is some(c)
    and c.destination_port == 31
    and allows(long, c)
}

test "the search agrees with trying every connection" (seed: u32) {
  var rng = random.new(seed)
  target = random_traffic(edit rng)
  lists = List.filled_by(rng.between(1, 5), _ => random_policy(edit rng))
  match through(target, lists) {
    some(c) => expect matches(target, c) and lists.all(list => allows(list, c))
    none =>
      expect not small_world.any(c => matches(target, c) and lists.all(list => allows(list, c)))
  }
}

test "nothing gets through a list and its opposite" (seed: u32) {
  var rng = random.new(seed)
  lists = List.filled_by(rng.between(1, 4), _ => random_policy(edit rng))
  one = lists[rng.below(lists.size)]
  rules = one.rules.map(rule => (opposite(rule.action), rule.traffic))
  expect through(everything, lists + [policy_of(rules, opposite(one.default_action))]) is none
}

fn opposite(action: Action) -> Action {
  if action == :allow { :deny } else { :allow }
}
