// Rules that have no bearing on an answer mustn't multiply the work of finding it. A search that
// cuts along each of the ones here makes millions of pieces, and runs out of time.
import random
import ./changes
import ./filters { Filter }
import ./hidden
import ./model { matches }
import ./policy { Action, Policy }
import ./required
import ./samples { policy_of, ports }
import ./traffic { Span, Traffic }
import ./route_search

const host_count = 256
const stripe_count = 50

type Axis = source | source_port | destination | destination_port

fn Axis.limit(self, given: Traffic, first: Int, last: Int) -> Traffic {
  span = Span { first: u32(first), last: u32(last) }
  match self {
    :source => Traffic { ..given, source: span }
    :source_port => Traffic { ..given, source_port: span }
    :destination => Traffic { ..given, destination: span }
    :destination_port => Traffic { ..given, destination_port: span }
  }
}

// The covers have all of the target, a value at a time along one axis, unless one is `missing`.
// Stripes cross them along the other axes, and each has more of the target than they do.
data Crossing { target: Traffic, covers: List<Traffic>, missing: Traffic? }

fn Crossing.new(edit rng: random.Rng) -> Crossing {
  (all, axes) = (ports(0, 65_535), rng.sample(Axis.all, 4))
  var target = axes[0].limit(all, 0, host_count - 1)
  var covers = List.filled_by(host_count, i => axes[0].limit(all, i, i))
  if rng.below(2) == 0 {
    covers = covers.flat_map(host => [axes[1].limit(host, 0, 40), axes[1].limit(host, 41, 999)])
  }

  missing = if rng.below(2) == 0 { some(covers.remove(rng.below(covers.size))) } else { none }
  for axis in axes[1..] {
    target = axis.limit(target, 0, 2 * stripe_count)
    covers.append(List.filled_by(stripe_count, i => axis.limit(all, 2 * i + 1, 2 * i + 1)))
  }

  rng.shuffle(edit covers)
  Crossing { target, covers, missing }
}

fn Crossing.list(self, action: Action, default_action: Action, last: [Traffic] = []) -> Policy {
  policy_of((@covers + last).map(cover => (action, cover)), default_action)
}

test "each analysis sees through rules that cross a cover" (seed: u32) {
  set_time_limit(2m)
  var rng = random.new(seed)
  crossing = Crossing(edit rng)
  (target, allowing) = (crossing.target, crossing.list(:allow, :deny))
  untidy = crossing.list(:allow, :deny, last: [target])
  expect hidden.find(untidy).map(rule => rule.position)
    == if crossing.missing is none { [crossing.covers.size] } else { [] }

  examples = [
    changes.find(untidy, allowing).first()?.example,
    required.find_blocked(target, allowing),
    route_search.find_allowed(target, [Filter(crossing.list(:deny, :allow), target)]),
  ]
  for example in examples {
    expect match crossing.missing {
      some(gap) => example is some(c) and matches(gap, c) and matches(target, c)
      none => example is none
    }
  }
}
