// Whether any of some traffic gets through several lists in a row. Different lists may stop
// different parts of it, so they have to be searched together.
import ./bands { Guess }
import ./coverage
import ./filters { all_allow, Filter, is_stopped }
import ./traffic { Connection, Traffic }

// Returns one of the target's connections that every filter allows, if there's any.
pub fn find_allowed(target: Traffic, route: [Filter]) -> Connection? {
  claim if result is some(c) {
    target.has(c) and all_allow(route, c)
  } else {
    is_stopped(target, route)
  }

  // Each filter can multiply the work, and one or two usually do all the stopping. So a filter
  // joins the search only once it has denied a guess, and is tried in pairs first.
  :candidate(first) = first_guess(target, route) else return none
  var guess = first, joined = List<Filter>()
  while route.first_where(filter => not filter.allows(guess)) is some(denier) {
    invariant every c: Connection {
      if all_allow(route, c) { all_allow(joined, c) }
    }

    if joined.size > 1 {
      for other in joined {
        if search(target, [other, copy denier]) is :all_stopped { return none }
      }
    }

    joined.push(denier)
    match search(target, joined) {
      :all_stopped => return none
      :candidate(next) => guess = next
    }
  }

  guess
}

// Looks for one of the target's connections that's likely to get through.
fn first_guess(target: Traffic, route: [Filter]) -> Guess {
  claim result.is_sound(target, route)

  denied = route.flat_map(filter => filter.outright_denials())
  :gap(guess) = coverage.search(target, denied) else return :all_stopped
  if route.all(filter => filter.allows(guess)) { return :candidate(guess) }
  bands.guess(target, route)
}

// Cuts the target up until each piece is stopped, or has a guess that gets through.
fn search(target: Traffic, route: [Filter]) -> Guess {
  claim result.is_sound(target, route)

  var pending: List<Piece> = [Piece(target, route)]
  while pending.pop() is some(piece) {
    invariant every part in pending { target.contains(part.traffic) }
    invariant every c: Connection {
      if target.has(c) and all_allow(route, c) {
        any part in pending { part.lets_through(c) }
      }
    }

    :candidate(guess) = first_guess(piece.traffic, piece.route) else continue
    if piece.route.all(filter => filter.allows(guess)) {
      set_aside =
        route.first_where(filter => not filter.allows(guess)) else return :candidate(guess)
      pending.push(Piece(piece.traffic, piece.route + [set_aside.within(piece.traffic)]))
    } else {
      pending.append(piece.best_cut(guess).map(part => Piece(part, piece.route).lightened()))
    }
  }

  :all_stopped
}

// Traffic that isn't known to be stopped yet, and what each list does with it.
data Piece { traffic: Traffic, route: List<Filter> }

spec fn Piece.lets_through(self, c: Connection) -> Bool { @traffic.has(c) and all_allow(@route, c) }

fn Piece.new(part: Traffic, route: [Filter]) -> Piece {
  claim result.traffic == part
  claim every c: Connection {
    result.lets_through(c) == (part.has(c) and all_allow(route, c))
  }

  Piece { traffic: part, route: route.map(filter => filter.within(part)) }
}

// Bringing a filter back means searching its piece again, so it's set aside only if it's most of
// the work: it has this many times the rules of the others together.
const long_filter_ratio = 8

// It needs this many rules on top of that, since a short filter costs little to scan.
const long_filter_margin = 100

// A filter that's far longer than the rest would be scanned for every piece that they're cut into,
// so it's set aside until it denies a guess.
fn Piece.lightened(take self) -> Piece {
  claim result.traffic == @traffic
  claim every c: Connection {
    if @lets_through(c) { result.lets_through(c) }
  }

  total = @route.sum(filter => filter.rules.size)
  @route.retain(filter => {
    others = total - filter.rules.size
    filter.rules.size <= long_filter_margin + long_filter_ratio * others
  })

  self
}

// A cut along any rule would give the right answer, so this choice is only for speed. It tries
// each list's middle rule, and the one that decides the guess.
fn Piece.best_cut(self, guess: Connection) -> List<Traffic> {
  claim @traffic.is_made_of(result)

  var cuts = List<List<Traffic>>()
  for filter in @route {
    middle = filter.rules.get(filter.rules.size / 2) else continue
    cuts.append(@traffic.cuts(middle.traffic))
    if filter.rules.first_where(rule => rule.traffic.has(guess)) is some(rule)
        and rule.action == :deny {
      cuts.append(@traffic.cuts(rule.traffic))
    }
  }

  if cuts is [only] { return only }
  cuts.min_by(parts => parts.sum(part => @ways_through(part)))
    else panic("lists with no rules are settled by a guess")
}

// How many ways there are to take a rule from each list that may allow some of the part.
fn Piece.ways_through(self, part: Traffic) -> F64 {
  var product = 1.0
  for filter in @route {
    product *= F64(filter.openings(part))
    if product == 0.0 { break }
  }

  product
}
