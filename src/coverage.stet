// Whether some traffic is wholly covered by other traffic. Hidden rules, changes and blocked
// connections all come down to this question.
import ./traffic { Connection, Traffic }

pub type Coverage =
  | gap(Connection)      // None of the covers has this connection.
  | covered(List<Size>)  // The covers at these positions have all of the traffic between them.

pub fn search(target: Traffic, covers: [Traffic]) -> Coverage {
  claim if result is :gap(c) {
    target.has(c) and every cover in covers { not cover.has(c) }
  }

  claim if result is :covered(positions) {
    (every i in positions { i < covers.size }) and every c: Connection {
      if target.has(c) {
        any i in positions { covers[i].has(c) }
      }
    }
  }

  var pending: List<Traffic> = [target], used = List<Size>()
  while pending.pop() is some(piece) {
    invariant every part in pending { target.contains(part) }
    invariant every i in used { i < covers.size }
    invariant every c: Connection {
      if target.has(c) {
        (any part in pending { part.has(c) }) or any i in used { covers[i].has(c) }
      }
    }

    best = largest_overlap(piece, covers) else return :gap(piece.example())
    used.push_unique(best)
    pending.append(piece.without(covers[best]))
  }

  :covered(used)
}

// Any cover that overlaps would give the right answer. But narrow ones can cut the piece into a
// vast number of fragments, all of which one broad cover would have taken at once.
fn largest_overlap(piece: Traffic, covers: [Traffic]) -> Size? {
  claim if result is some(i) { i < covers.size and piece.overlaps(covers[i]) }
  claim if result is none {
    every cover in covers { not piece.overlaps(cover) }
  }

  var best: Size? = none, best_volume = 0.0
  for i, cover in covers {
    if not piece.overlaps(cover) { continue }
    if cover.contains(piece) { return i }
    volume = piece.intersection(cover).volume()
    if best is none or volume > best_volume {
      best = i
      best_volume = volume
    }
  }

  best
}
