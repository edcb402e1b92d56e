import random
import ./model { allows, matches }
import ./policy { Name }
import ./samples { random_policy, random_traffic, small_world }
import ./state { Firewall }

const names: List<Name> = ["a", "b", "c", "d"]

fn random_forbidden(edit rng: random.Rng) -> Routed {
  Routed { traffic: random_traffic(edit rng), route: rng.sample(names, rng.between(1, 3)) }
}

test "a survey gives today's leaks, whatever has changed since it was made" (seed: u32) {
  var rng = random.new(seed), state = State {}
  var lists = Map.of(names, name => (name, random_policy(edit rng)))
  var connections =
    Map.of(List.filled_by(8, i => "f{i}"), name => (name, random_forbidden(edit rng)))
  for name, policy in lists { state.firewalls.put(name, Firewall { policy }) }
  survey = Survey(Frozen.of(copy state), connections)

  lists[names[rng.below(names.size)]] = random_policy(edit rng)
  for name, policy in lists { state.firewalls.put(name, Firewall { policy }) }
  for name in ["f0", "new"] { connections[name] = random_forbidden(edit rng) }
  _ = connections.swap_remove("f1")

  leaking = connections.keys().filter(name => {
    row = connections[name]
    small_world.any(c => matches(row.traffic, c) and row.route.all(hop => allows(lists[hop], c)))
  })

  expect survey.leaks_now(state, connections).map(leak => leak.name) == leaking
}
