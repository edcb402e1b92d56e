import random
import ./model { allows }
import ./samples { policy_of, ports, random_action, to_port }

test "lists that go by one field are settled without a cut" (seed: u32) {
  var rng = random.new(seed)
  lists = List.filled_by(rng.between(1, 4), _ => {
    rules = List.filled_by(rng.below(30), _ => {
      first = rng.below(40)
      (random_action(edit rng), ports(u32(first), u32(first + rng.below(10))))
    })

    policy_of(rules, random_action(edit rng))
  })

  target = ports(10, 29)
  match guess(target, lists.map(list => Filter(list, target))) {
    :candidate(c) => expect 10 <= c.destination_port <= 29 and lists.all(list => allows(list, c))
    :all_stopped => for port in 10..30 {
      expect lists.any(list => not allows(list, to_port(u32(port))))
    }
  }
}
