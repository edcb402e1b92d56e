// Whether some traffic is wholly covered by other traffic. Hidden rules, changes and blocked
// connections all come down to this question.
import ./traffic { Connection, Field, Traffic }

pub type Coverage =
  | gap(Connection)      // None of the covers has this connection.
  | covered(List<Size>)  // The covers at these positions have all of the traffic between them.

pub fn search(target: Traffic, covers: [Traffic]) -> Coverage {
  claim if result is :gap(c) {
    target.has(c) and every cover in covers { not cover.has(c) }
  }

  claim if result is :covered(positions) {
    (every i in positions { i < covers.size }) and every c: Connection {
      if target.has(c) {
        any i in positions { covers[i].has(c) }
      }
    }
  }

  // Broad traffic below narrow covers is mostly gap, so a guess usually saves cutting it up.
  for guess in [target.example(), target.second_example()] {
    if not covers.any(cover => cover.has(guess)) { return :gap(guess) }
  }

  var pending: List<Piece> = [Piece(target, List.filled_by(covers.size, i => i), covers)]
  var used = Set<Size>()
  while pending.pop() is some(piece) {
    invariant every part in pending { target.contains(part.traffic) and part.is_consistent(covers) }
    invariant every i in used { i < covers.size }
    invariant every c: Connection {
      if target.has(c) {
        (any part in pending { part.traffic.has(c) }) or any i in used { covers[i].has(c) }
      }
    }

    best = piece.best_cover(covers) else return :gap(piece.traffic.example())
    if not piece.is_broad(covers[best]) and piece.covering_bands(covers) is some(bands) {
      used.extend(bands)
      continue
    }

    used.add(best)
    pending.append(piece.without(covers[best], covers))
  }

  :covered(used.keys())
}

// Traffic that isn't known to be covered yet, and the positions of the covers that overlap it.
data Piece { traffic: Traffic, overlapping: List<Size> }

spec fn Piece.is_consistent(self, covers: [Traffic]) -> Bool {
  (every i in @overlapping { i < covers.size and @traffic.overlaps(covers[i]) })
    and every i, cover in covers {
      if @traffic.overlaps(cover) { @overlapping.has(i) }
    }
}

fn Piece.new(part: Traffic, candidates: [Size], covers: [Traffic]) -> Piece {
  Piece { traffic: part, overlapping: candidates.filter(i => part.overlaps(covers[i])) }
}

fn Piece.without(self, hole: Traffic, covers: [Traffic]) -> List<Piece> {
  proved require @is_consistent(covers)
  claim every rest in result {
    @traffic.contains(rest.traffic) and rest.is_consistent(covers)
  }

  claim every c: Connection {
    if @traffic.has(c) {
      hole.has(c) or any rest in result { rest.traffic.has(c) }
    }
  }

  @traffic.without(hole).map(rest => Piece(rest, @overlapping, covers))
}

// Any cover that overlaps would give the right answer, so this choice is only for speed.
// - The largest overlap is best, since narrow covers can cut the piece into a vast number of
//   fragments that one broad cover would have taken at once.
// - Narrow bands come last. Cutting along those of two fields would make a piece for every pair,
//   and `covering_bands` needs no cuts.
// - Ties go by a hash of the position, like a quicksort's pivot. Taking a sorted list of hosts in
//   order would leave all the others in one piece every time.
fn Piece.best_cover(self, covers: [Traffic]) -> Size? {
  claim if result is some(i) { @overlapping.has(i) } else { @overlapping.is_empty() }

  @overlapping.first_where(i => covers[i].contains(@traffic)) else @overlapping.max_by(i => {
    is_worth_a_cut = @is_broad(covers[i]) or covers[i].band_field(@traffic) is none
    (is_worth_a_cut, @traffic.intersection(covers[i]).volume(), u32.wrap(i) *% 0x9e37_79b9)
  })
}

// A cover is broad if this many of its size could make up the piece. That's few enough to name in
// an answer, and to cut along without making many fragments.
const few_covers = 8.0

// A few broad covers make a shorter answer than many bands would, so they're cut out first.
fn Piece.is_broad(self, cover: Traffic) -> Bool {
  @traffic.intersection(cover).volume() >= @traffic.volume() / few_covers
}

spec fn Piece.is_covered_by(self, positions: [Size], covers: [Traffic]) -> Bool {
  (every i in positions { i < covers.size }) and every c: Connection {
    if @traffic.has(c) {
      any i in positions { covers[i].has(c) }
    }
  }
}

// Returns bands of one field that cover the piece between them, if there are any.
fn Piece.covering_bands(self, covers: [Traffic]) -> List<Size>? {
  claim if result is some(found) { @is_covered_by(found, covers) }

  bands = @overlapping.filter(i => covers[i].band_field(@traffic) is not none)
  for field in Field.all {
    along = bands.filter(i => covers[i].band_field(@traffic) == field)
    if @join_bands(along, field, covers) is some(used) { return used }
  }

  none
}

fn Piece.join_bands(self, take bands: List<Size>, field: Field, covers: [Traffic]) -> List<Size>? {
  proved require every i in bands { i < covers.size and covers[i].band_field(@traffic) == field }
  claim if result is some(found) { @is_covered_by(found, covers) }

  // A network comes before the hosts in it, so that they aren't named as well.
  bands.sort_by_int(i => -Int(covers[i].span(field).last))
  bands.sort_by_int(i => covers[i].span(field).first)

  whole = @traffic.span(field)
  var used = List<Size>(), next = whole.first
  for i in bands {
    invariant every j in used { j < covers.size }
    invariant every c: Connection {
      if @traffic.has(c) and c.value(field) < next {
        any j in used { covers[j].has(c) }
      }
    }

    span = covers[i].span(field)
    if not span.has(next) { continue }
    used.push(i)
    if span.last >= whole.last { return used }
    next = span.last + 1
  }

  none
}
