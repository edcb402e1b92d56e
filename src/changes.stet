// Works out exactly which traffic two lists treat differently.
import ./coverage
import ./policy { Policy }
import ./traffic { Connection, Traffic }

// The traffic that one position decided before, and that another decides the opposite way after.
pub data Change { position_before: Size, position_after: Size, example: Connection }

pub spec fn Change.affects(self, before: Policy, after: Policy, c: Connection) -> Bool {
  before.decides(@position_before, c) and after.decides(@position_after, c)
}

spec fn Change.is_real(self, before: Policy, after: Policy) -> Bool {
  @affects(before, after, @example)
    and before.action_at(@position_before) != after.action_at(@position_after)
}

// Each example is part of its change, and really is treated differently.
pub spec fn have_real_examples(found: [Change], before: Policy, after: Policy) -> Bool {
  every change in found {
    change.affects(before, after, change.example)
      and before.decide(change.example) != after.decide(change.example)
  }
}

// A connection is part of a change if, and only if, it's treated differently.
pub spec fn are_exact(found: [Change], before: Policy, after: Policy) -> Bool {
  every c: Connection {
    (before.decide(c) != after.decide(c))
      == any change in found { change.affects(before, after, c) }
  }
}

// No connection is part of two changes.
pub spec fn are_separate(found: [Change], before: Policy, after: Policy) -> Bool {
  every c: Connection {
    every j in 0..found.size {
      every i in 0..j {
        not (found[i].affects(before, after, c) and found[j].affects(before, after, c))
      }
    }
  }
}

pub fn find(before: Policy, after: Policy) -> List<Change> {
  claim have_real_examples(result, before, after)
  claim are_exact(result, before, after)
  claim are_separate(result, before, after)

  // Almost every pair of positions is ruled out without a search, because the other list has all of
  // one's traffic higher up, as it does for any two rules that keep their order.
  (matched_before, matched_after) = (before.rule_traffic(), after.rule_traffic())
  limits_before =
    List.filled_by(after.rules.size + 1, j => last_reached(before, after.traffic_at(j)))

  var changes = List<Change>()
  for i in 0..before.rules.size + 1 {
    invariant every change in changes {
      change.is_real(before, after) and change.position_before < i
    }

    invariant changes.all_distinct(change => (change.position_before, change.position_after))
    invariant every c: Connection {
      if before.first_match(c) < i and before.decide(c) != after.decide(c) {
        any change in changes { change.affects(before, after, c) }
      }
    }

    (action, matched) = (before.action_at(i), before.traffic_at(i))
    for j in 0..last_reached(after, matched) + 1 {
      invariant every change in changes {
        change.is_real(before, after) and (change.position_before, change.position_after) < (i, j)
      }

      invariant changes.all_distinct(change => (change.position_before, change.position_after))
      invariant every c: Connection {
        if (before.first_match(c), after.first_match(c)) < (i, j)
            and before.decide(c) != after.decide(c) {
          any change in changes { change.affects(before, after, c) }
        }
      }

      if limits_before[j] < i or after.action_at(j) == action { continue }
      if not matched.overlaps(after.traffic_at(j)) { continue }
      common = matched.intersection(after.traffic_at(j))
      if coverage.search(common, taken_earlier(common, matched_before[..i], matched_after[..j]))
          is :gap(example) {
        changes.push(Change { position_before: i, position_after: j, example })
      }
    }
  }

  changes
}

// None of the traffic gets past this position.
fn last_reached(list: Policy, given: Traffic) -> Size {
  claim result <= list.rules.size
  claim every c: Connection {
    if given.has(c) { list.first_match(c) <= result }
  }

  list.rules.find_where(rule => rule.traffic.contains(given)) else list.rules.size
}

// The parts of `common` that the earlier rules of either list match.
fn taken_earlier(
  common: Traffic,
  earlier_before: [Traffic],
  earlier_after: [Traffic],
) -> List<Traffic> {
  parts_within(common, earlier_before) + parts_within(common, earlier_after)
}

fn parts_within(common: Traffic, others: [Traffic]) -> List<Traffic> {
  claim every c: Connection {
    (any part in result { part.has(c) }) == (common.has(c) and any other in others { other.has(c) })
  }

  var parts = List<Traffic>()
  for other in others {
    if common.overlaps(other) { parts.push(common.intersection(other)) }
  }

  parts
}

// All of `traffic`, apart from what's in any of `exceptions`. That's far shorter than the pieces
// that would be left by cutting them out.
pub data Region { traffic: Traffic, exceptions: List<Traffic> }

pub fn Change.region(self, before: Policy, after: Policy) -> Region {
  claim every c: Connection {
    @affects(before, after, c)
      == (result.traffic.has(c) and every exception in result.exceptions { not exception.has(c) })
  }

  common = before.traffic_at(@position_before).intersection(after.traffic_at(@position_after))
  taken = taken_earlier(
    common,
    before.rule_traffic()[..@position_before],
    after.rule_traffic()[..@position_after],
  )
  Region { traffic: common, exceptions: Set.of(taken).keys() }  // Most rules are in both lists.
}
