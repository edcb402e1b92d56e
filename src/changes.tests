import random
import ./model { allows, matches }
import ./policy { Rule }
import ./samples { policy_of, ports, random_action, random_policy, random_traffic, small_world }

test "removing a hidden rule, or swapping rules that agree, changes nothing" {
  before = policy_of([(:allow, ports(1, 10)), (:allow, ports(5, 20)), (:deny, ports(8, 12))])
  expect find(before, policy_of([(:allow, ports(5, 20)), (:allow, ports(1, 10))])).is_empty()
}

test "swapping rules that disagree changes only their overlap" {
  before = policy_of([(:allow, ports(1, 10)), (:deny, ports(8, 20))])
  after = policy_of([(:deny, ports(8, 20)), (:allow, ports(1, 10))])
  expect find(before, after) is [change]
    and change.region(before, after) == Region { traffic: ports(8, 10), exceptions: [] }
}

test "what an earlier rule still decides is an exception, and is never the example" {
  before = policy_of([(:allow, ports(443, 443)), (:allow, ports(400, 500))])
  after = policy_of([(:allow, ports(443, 443))])
  expect find(before, after) is [change]
    and change.region(before, after)
      == Region { traffic: ports(400, 500), exceptions: [ports(443, 443)] }
    and change.example.destination_port != 443
}

// Makes a few removals and insertions, or now and then starts afresh.
fn vary(edit rng: random.Rng, take list: Policy) -> Policy {
  if rng.below(4) == 0 { return random_policy(edit rng) }
  for _ in 0..rng.below(4) {
    var rule = Rule {
      name: "new",
      action: random_action(edit rng),
      traffic: random_traffic(edit rng),
    }

    if not list.rules.is_empty() and rng.below(3) > 0 {
      rule = list.rules.remove(rng.below(list.rules.size))
    }

    if rng.below(3) > 0 { list.rules.insert(rng.below(list.rules.size + 1), rule) }
  }

  list
}

test "each connection that's treated differently is in one change, and no other is in any" (
  seed: u32,
) {
  var rng = random.new(seed)
  before = random_policy(edit rng)
  after = vary(edit rng, before)
  changes = find(before, after)
  expect changes.all(change => allows(before, change.example) != allows(after, change.example))

  regions = changes.map(change => change.region(before, after))
  for c in small_world {
    reports = regions.count(
      region => matches(region.traffic, c) and not region.exceptions.any(part => matches(part, c))
    )
    expect reports == if allows(before, c) != allows(after, c) { 1 } else { 0 }
  }
}
