// Finds the rules that can never decide a connection.
import ./coverage
import ./policy { Policy }
import ./traffic { Connection, Traffic }

// `covered_by` has the positions of earlier rules that are enough to cover it between them.
pub data HiddenRule { position: Size, covered_by: List<Size> }

pub spec fn HiddenRule.is_true_of(self, list: Policy) -> Bool {
  @position < list.rules.size
    and (every earlier in @covered_by { earlier < @position })
    and every c: Connection {
      if list.rules[@position].traffic.has(c) {
        any earlier in @covered_by { list.rules[earlier].traffic.has(c) }
      }
    }
}

pub spec fn is_in_use(list: Policy, position: Int) -> Bool {
  any c: Connection { list.decides(position, c) }
}

// Each of these rules is covered as it says, and no hidden rule is missed.
pub spec fn are_exact(hidden: [HiddenRule], list: Policy) -> Bool {
  (every found in hidden { found.is_true_of(list) }) and every i in 0..list.rules.size {
    is_in_use(list, i) or any found in hidden { found.position == i }
  }
}

pub fn find(list: Policy) -> List<HiddenRule> {
  claim are_exact(result, list)

  // Someone who deletes the reported rules deletes none that decides a connection.
  claim every found in result { not is_in_use(list, found.position) }

  matched = list.rule_traffic()
  var hidden = List<HiddenRule>()
  for position in 0..list.rules.size {
    if find_at(list, matched, position) is some(found) { hidden.push(found) }
  }

  hidden
}

// Returns none if the rule at this position isn't hidden. Callers work out `matched` once for all
// the positions that they try.
pub fn find_at(list: Policy, matched: [Traffic], position: Size) -> HiddenRule? {
  proved require position < list.rules.size and matched == list.rule_traffic()
  claim (result is none) == is_in_use(list, position)
  claim if result is some(found) { found.position == position and found.is_true_of(list) }

  match coverage.search(matched[position], matched[..position]) {
    :covered(covered_by) => HiddenRule { position, covered_by }
    :gap(example) => {
      prove list.decides(position, example)
      none
    }
  }
}
