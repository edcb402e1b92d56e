// Whether any of some traffic gets through several lists in a row. Different lists may stop
// different parts of it, so they have to be searched together.
import ./bands
import ./coverage
import ./policy { Action, Policy }
import ./traffic { Connection, everything, Traffic }

// What a list does with some traffic. It has just the rules that decide part of that traffic, and
// not their names, so it's cheap to copy.
pub data Filter { rules: List<Clause>, default_action: Action }
pub data Clause { action: Action, traffic: Traffic }

pub spec fn Filter.agrees_with(self, list: Policy, part: Traffic) -> Bool {
  every c: Connection {
    if part.has(c) { @allows(c) == (list.decide(c) == :allow) }
  }
}

pub fn Filter.new(list: Policy, part: Traffic) -> Filter {
  claim result.agrees_with(list, part)

  trimmed(
    list.rules,
    rule => Clause { action: rule.action, traffic: rule.traffic },
    list.default_action,
    part,
  )
}

pub fn Filter.allows(self, c: Connection) -> Bool {
  (@rules.first_where(rule => rule.traffic.has(c))?.action else @default_action) == :allow
}

// Whether any of its rules, or its default, is a denial.
pub fn Filter.may_deny(self) -> Bool {
  @default_action == :deny or @rules.any(rule => rule.action == :deny)
}

// Whether it's plain, with no search, that whatever gets this action still gets it from `next`. It
// is if `next` only adds rules with that action, or only removes rules with the other.
pub fn Filter.plainly_keeps(self, action: Action, next: Filter) -> Bool {
  claim if result {
    every c: Connection {
      if @allows(c) == (action == :allow) { next.allows(c) == @allows(c) }
    }
  }

  @thins_to(next, action.opposite()) or next.thins_to(self, action)
}

// Whether removing some rules with this action would leave the other filter. The default may stand
// for such a rule, with any others behind it.
fn Filter.thins_to(self, other: Filter, removed: Action) -> Bool {
  claim if result {
    every c: Connection {
      if @allows(c) != (removed == :allow) { other.allows(c) == @allows(c) }
    }
  }

  var kept = 0
  for done, rule in @rules {
    invariant kept <= other.rules.size and every c: Connection {
      first = @rules[..done].first_where(seen => seen.traffic.has(c))
      first?.action == removed
        or first == other.rules[..kept].first_where(seen => seen.traffic.has(c))
    }

    if other.rules.get(kept) == rule { kept += 1 } else if rule.action != removed { return false }
  }

  @default_action == removed
    or (kept == other.rules.size and @default_action == other.default_action)
}

// Allows what this denies, and denies what it allows.
pub fn Filter.opposite(self) -> Filter {
  claim every c: Connection { result.allows(c) != @allows(c) }

  rules = @rules.map(rule => Clause { ..rule, action: rule.action.opposite() })
  Filter { rules, default_action: @default_action.opposite() }
}

fn Filter.within(self, part: Traffic) -> Filter {
  claim every c: Connection {
    if part.has(c) { result.allows(c) == @allows(c) }
  }

  trimmed(@rules, rule => rule, @default_action, part)
}

// Copies just the rules that overlap the part. One that matches all of it becomes the default.
inline fn trimmed<T>(
  rules: [T],
  clause_of: fn(T) -> Clause,
  default_action: Action,
  part: Traffic,
) -> Filter {
  var kept = List<Clause>()
  kept.reserve(min(rules.size, 32))
  for done, rule in rules {
    invariant every c: Connection {
      if part.has(c) {
        kept.first_where(clause => clause.traffic.has(c))
          == rules[..done]
            .first_where(seen => clause_of(seen).traffic.has(c))
            .map(seen => clause_of(seen))
      }
    }

    next = clause_of(rule)
    if not next.traffic.overlaps(part) { continue }
    if next.traffic.contains(part) { return Filter { rules: kept, default_action: next.action } }
    kept.push(next)
  }

  Filter { rules: kept, default_action }
}

// How many of its rules may allow some of the part, counting the default.
fn Filter.openings(self, part: Traffic) -> Size {
  var count = 0
  for rule in @rules {
    if not rule.traffic.overlaps(part) { continue }
    if rule.action == :allow { count += 1 }
    if rule.traffic.contains(part) { return count }
  }

  if @default_action == :allow { count + 1 } else { count }
}

// What it denies before it has allowed anything.
fn Filter.outright_denials(self) -> List<Traffic> {
  claim every c: Connection {
    if @allows(c) {
      every denied in result { not denied.has(c) }
    }
  }

  var denied = List<Traffic>()
  for rule in @rules {
    if rule.action == :allow { return denied }
    denied.push(rule.traffic)
  }

  if @default_action == :allow { denied } else { [everything] }
}

pub spec fn all_allow(route: [Filter], c: Connection) -> Bool {
  every filter in route { filter.allows(c) }
}

pub spec fn is_stopped(target: Traffic, route: [Filter]) -> Bool {
  every c: Connection {
    if target.has(c) { not all_allow(route, c) }
  }
}

// Returns one of the target's connections that every filter allows, if there's any.
pub fn find_allowed(target: Traffic, route: [Filter]) -> Connection? {
  claim if result is some(c) {
    target.has(c) and all_allow(route, c)
  } else {
    is_stopped(target, route)
  }

  // Each filter can multiply the work, and one or two usually do all the stopping. So a filter
  // joins the search only once it has denied a guess, and is tried in pairs first.
  var guess = try first_guess(target, route), joined = List<Filter>()
  while route.first_where(filter => not filter.allows(guess)) is some(denier) {
    invariant every c: Connection {
      if all_allow(route, c) { all_allow(joined, c) }
    }

    if joined.size > 1 {
      for other in joined { _ = try search(target, [other, copy denier]) }
    }

    joined.push(denier)
    guess = try search(target, joined)
  }

  guess
}

// Returns one of the target's connections that's likely to get through.
fn first_guess(target: Traffic, route: [Filter]) -> Connection? {
  claim if result is some(c) { target.has(c) } else { is_stopped(target, route) }

  denied = route.flat_map(filter => filter.outright_denials())
  :gap(guess) = coverage.search(target, denied) else return none
  if route.all(filter => filter.allows(guess)) { guess } else { bands.guess(target, route) }
}

// Cuts the target up until each piece is stopped, or has a guess that gets through.
fn search(target: Traffic, route: [Filter]) -> Connection? {
  claim if result is some(c) { target.has(c) } else { is_stopped(target, route) }

  var pending: List<Piece> = [Piece(target, route)]
  while pending.pop() is some(piece) {
    invariant every part in pending { target.contains(part.traffic) }
    invariant every c: Connection {
      if target.has(c) and all_allow(route, c) {
        any part in pending { part.lets_through(c) }
      }
    }

    guess = first_guess(piece.traffic, piece.route) else continue
    if piece.route.all(filter => filter.allows(guess)) {
      set_aside = route.first_where(filter => not filter.allows(guess)) else return guess
      pending.push(Piece(piece.traffic, piece.route + [set_aside.within(piece.traffic)]))
    } else {
      pending.append(piece.best_cut(guess).map(part => Piece(part, piece.route).lightened()))
    }
  }

  none
}

// Traffic that isn't known to be stopped yet, and what each list does with it.
data Piece { traffic: Traffic, route: List<Filter> }

spec fn Piece.lets_through(self, c: Connection) -> Bool { @traffic.has(c) and all_allow(@route, c) }

fn Piece.new(part: Traffic, route: [Filter]) -> Piece {
  claim result.traffic == part
  claim every c: Connection {
    result.lets_through(c) == (part.has(c) and all_allow(route, c))
  }

  Piece { traffic: part, route: route.map(filter => filter.within(part)) }
}

// A filter that's far longer than the rest would be scanned for every piece that they're cut into,
// so it's set aside until it denies a guess.
fn Piece.lightened(take self) -> Piece {
  claim result.traffic == @traffic
  claim every c: Connection {
    if @lets_through(c) { result.lets_through(c) }
  }

  total = @route.sum(filter => filter.rules.size)
  @route.retain(filter => filter.rules.size <= 100 + 8 * (total - filter.rules.size))
  self
}

// A cut along any rule would give the right answer, so this choice is only for speed. It tries
// each list's middle rule, and the one that decides the guess.
fn Piece.best_cut(self, guess: Connection) -> List<Traffic> {
  claim @traffic.is_made_of(result)

  var cuts = List<List<Traffic>>()
  for filter in @route {
    middle = filter.rules.get(filter.rules.size / 2) else continue
    cuts.append(@traffic.cuts(middle.traffic))
    if filter.rules.first_where(rule => rule.traffic.has(guess)) is some(rule)
        and rule.action == :deny {
      cuts.append(@traffic.cuts(rule.traffic))
    }
  }

  if cuts is [only] { return only }
  cuts.min_by(parts => parts.sum(part => @ways_through(part)))
    else panic("lists with no rules are settled by a guess")
}

// How many ways there are to take a rule from each list that may allow some of the part.
fn Piece.ways_through(self, part: Traffic) -> F64 {
  var product = 1.0
  for filter in @route {
    product *= F64(filter.openings(part))
    if product == 0.0 { break }
  }

  product
}
