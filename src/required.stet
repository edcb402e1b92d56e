// The connections that the hospitals can't do without, and whether a firewall lets them through.
import ./bands
import ./coverage
import ./filters { Filter }
import ./policy { Policy }
import ./routed { Routed }
import ./traffic { Connection, Traffic }

pub spec fn is_allowed(needed: Traffic, list: Policy) -> Bool {
  every c: Connection {
    if needed.has(c) { list.decide(c) == :allow }
  }
}

// Each denial is searched against all the rules above it, so after this many a sweep is cheaper.
const many_denials = 16

// Returns a needed connection that the list denies, if there's any.
pub fn find_blocked(needed: Traffic, list: Policy) -> Connection? {
  claim if result is some(c) {
    needed.has(c) and list.decide(c) == :deny
  } else {
    is_allowed(needed, list)
  }

  var earlier = List<Traffic>(), denials = 0
  for position in 0..list.rules.size + 1 {
    invariant every c: Connection {
      if needed.has(c) {
        (list.first_match(c) < position) == any part in earlier { part.has(c) }
      }
    }

    invariant every c: Connection {
      if needed.has(c) and list.first_match(c) < position { list.decide(c) == :allow }
    }

    matched = list.traffic_at(position)
    if not matched.overlaps(needed) { continue }
    if list.action_at(position) == :deny {
      if coverage.search(needed.intersection(matched), earlier) is :gap(blocked) { return blocked }
      denials += 1
      if denials == many_denials {
        // The opposite list lets through just what this one blocks.
        match bands.guess(needed, [Filter(list, needed).opposite()]) {
          :all_stopped => return none
          :candidate(guess) => if list.decide(guess) == :deny { return guess }
        }
      }
    }

    if matched.contains(needed) { break }
    earlier.push(matched)
  }

  none
}

// Where a required connection is cut off. `rule` is none if the firewall's default denies it.
pub data Blockage { requirement: Text, firewall: Text, rule: Text?, example: Connection }

// The example is part of the needed traffic, and the rule that's named really does deny it.
pub spec fn Blockage.is_real(self, needed: Traffic, list: Policy) -> Bool {
  needed.has(@example) and list.decide(@example) == :deny and @rule == list.deciding_name(@example)
}

pub fn find_blockage(requirement: Routed, name: Str, firewall: Str, list: Policy) -> Blockage? {
  claim (result is none) == is_allowed(requirement.traffic, list)
  claim if result is some(found) {
    found.requirement == name
      and found.firewall == firewall
      and found.is_real(requirement.traffic, list)
  }

  example = try find_blocked(requirement.traffic, list)
  Blockage { requirement: name, firewall, rule: list.name_at(list.first_match(example)), example }
}
