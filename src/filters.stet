// Lists that have been cut down to the traffic that a search is about.
import ./policy { Action, Policy }
import ./traffic { Connection, everything, Traffic }

// What a list does with some traffic. It has just the rules that decide part of that traffic, and
// not their names, so it's cheap to copy.
pub data Filter { rules: List<Clause>, default_action: Action }
pub data Clause { action: Action, traffic: Traffic }

pub spec fn Filter.agrees_with(self, list: Policy, part: Traffic) -> Bool {
  every c: Connection {
    if part.has(c) { @allows(c) == (list.decide(c) == :allow) }
  }
}

pub fn Filter.new(list: Policy, part: Traffic) -> Filter {
  claim result.agrees_with(list, part)

  trimmed(
    list.rules,
    rule => Clause { action: rule.action, traffic: rule.traffic },
    list.default_action,
    part,
  )
}

pub fn Filter.allows(self, c: Connection) -> Bool {
  (@rules.first_where(rule => rule.traffic.has(c))?.action else @default_action) == :allow
}

// Whether any of its rules, or its default, is a denial.
pub fn Filter.may_deny(self) -> Bool {
  @default_action == :deny or @rules.any(rule => rule.action == :deny)
}

// Whether it's plain, with no search, that whatever gets this action still gets it from `next`. It
// is if `next` only adds rules with that action, or only removes rules with the other.
pub fn Filter.plainly_keeps(self, action: Action, next: Filter) -> Bool {
  claim if result {
    every c: Connection {
      if @allows(c) == (action == :allow) { next.allows(c) == @allows(c) }
    }
  }

  @thins_to(next, action.opposite()) or next.thins_to(self, action)
}

// Whether removing some rules with this action would leave the other filter. The default may stand
// for such a rule, with any others behind it.
fn Filter.thins_to(self, other: Filter, removed: Action) -> Bool {
  claim if result {
    every c: Connection {
      if @allows(c) != (removed == :allow) { other.allows(c) == @allows(c) }
    }
  }

  var kept = 0
  for done, rule in @rules {
    invariant kept <= other.rules.size and every c: Connection {
      first = @rules[..done].first_where(seen => seen.traffic.has(c))
      first?.action == removed
        or first == other.rules[..kept].first_where(seen => seen.traffic.has(c))
    }

    if other.rules.get(kept) == rule { kept += 1 } else if rule.action != removed { return false }
  }

  @default_action == removed
    or (kept == other.rules.size and @default_action == other.default_action)
}

// Allows what this denies, and denies what it allows.
pub fn Filter.opposite(self) -> Filter {
  claim every c: Connection { result.allows(c) != @allows(c) }

  rules = @rules.map(rule => Clause { ..rule, action: rule.action.opposite() })
  Filter { rules, default_action: @default_action.opposite() }
}

pub fn Filter.within(self, part: Traffic) -> Filter {
  claim every c: Connection {
    if part.has(c) { result.allows(c) == @allows(c) }
  }

  trimmed(@rules, rule => rule, @default_action, part)
}

// Copies just the rules that overlap the part. One that matches all of it becomes the default.
inline fn trimmed<T>(
  rules: [T],
  clause_of: fn(T) -> Clause,
  default_action: Action,
  part: Traffic,
) -> Filter {
  var kept = List<Clause>()
  kept.reserve(min(rules.size, 32))
  for done, rule in rules {
    invariant every c: Connection {
      if part.has(c) {
        kept.first_where(clause => clause.traffic.has(c))
          == rules[..done]
            .first_where(seen => clause_of(seen).traffic.has(c))
            .map(seen => clause_of(seen))
      }
    }

    next = clause_of(rule)
    if not next.traffic.overlaps(part) { continue }
    if next.traffic.contains(part) { return Filter { rules: kept, default_action: next.action } }
    kept.push(next)
  }

  Filter { rules: kept, default_action }
}

// How many of its rules may allow some of the part, counting the default.
pub fn Filter.openings(self, part: Traffic) -> Size {
  var count = 0
  for rule in @rules {
    if not rule.traffic.overlaps(part) { continue }
    if rule.action == :allow { count += 1 }
    if rule.traffic.contains(part) { return count }
  }

  if @default_action == :allow { count + 1 } else { count }
}

// What it denies before it has allowed anything.
pub fn Filter.outright_denials(self) -> List<Traffic> {
  claim every c: Connection {
    if @allows(c) {
      every denied in result { not denied.has(c) }
    }
  }

  var denied = List<Traffic>()
  for rule in @rules {
    if rule.action == :allow { return denied }
    denied.push(rule.traffic)
  }

  if @default_action == :allow { denied } else { [everything] }
}

pub spec fn all_allow(route: [Filter], c: Connection) -> Bool {
  every filter in route { filter.allows(c) }
}

pub spec fn is_stopped(target: Traffic, route: [Filter]) -> Bool {
  every c: Connection {
    if target.has(c) { not all_allow(route, c) }
  }
}
