import random
import ./model { matches }
import ./samples { ports, random_traffic, small_world }

test "ranges that meet cover what neither does alone" {
  expect search(ports(10, 20), [ports(0, 15), ports(50, 60), ports(16, 30)]) is :covered(used)
    and used.sorted() == [0, 2]
}

test "a gap of one port is found, even at either end" {
  all = ports(0, 65_535)
  expect search(all, [ports(0, 14), ports(16, 65_535)]) is :gap(c) and c.destination_port == 15
  expect search(all, [ports(1, 65_535)]) is :gap(c) and c.destination_port == 0
  expect search(all, [ports(0, 65_534)]) is :gap(c) and c.destination_port == 65_535
}

test "the search agrees with trying every connection" (seed: u32) {
  var rng = random.new(seed)
  target = random_traffic(edit rng)
  covers = List.filled_by(rng.below(10), _ => random_traffic(edit rng))
  match search(target, covers) {
    :gap(c) => expect matches(target, c) and not covers.any(cover => matches(cover, c))
    :covered(used) =>
      expect small_world.all(c => not matches(target, c) or used.any(i => matches(covers[i], c)))
  }
}

test "narrow ranges that cover it are named without the ports inside them" {
  covers = List.filled_by(100, i => ports(u32(i), u32(i)))
    + List.filled_by(20, i => ports(u32(5 * i), u32(5 * i + 4)))
  expect search(ports(0, 99), covers) is :covered(used) and used == List.filled_by(20, i => 100 + i)
}
