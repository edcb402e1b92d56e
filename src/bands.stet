// What lists deny by one field alone. Many go through hosts or ports one by one, and a single sweep
// along that field then settles what would take thousands of cuts.
import ./filters { all_allow, Filter, is_stopped }
import ./traffic { Connection, Field, Span, Traffic }

// What a partial search makes of some traffic.
pub type Guess =
  | all_stopped            // This settles it: none of the traffic gets through.
  | candidate(Connection)  // This part of it may get through, and has still to be tried.

pub spec fn Guess.is_sound(self, target: Traffic, route: [Filter]) -> Bool {
  match self {
    :all_stopped => is_stopped(target, route)
    :candidate(c) => target.has(c)
  }
}

// Looks for one of the target's connections that isn't stopped by any one of its fields. It may
// still be stopped by several together.
pub fn guess(target: Traffic, route: [Filter]) -> Guess {
  claim result.is_sound(target, route)

  var open = target
  for field in Field.all {
    invariant target.contains(open)

    stopped = stopped_spans(target, route, field)
    gap = first_gap(target.span(field), stopped) else return :all_stopped
    open = open.narrowed(field, gap)
  }

  :candidate(open.example())
}

// The values of the field at which some filter denies all of the target.
fn stopped_spans(target: Traffic, route: [Filter], field: Field) -> List<Span> {
  claim every c: Connection {
    if target.has(c) and all_allow(route, c) {
      every span in result { not span.has(c.value(field)) }
    }
  }

  route.flat_map(filter => sweep(target.span(field), marks_along(filter, target, field)))
}

// Returns the first stretch of `whole` that's in none of the spans.
fn first_gap(whole: Span, take spans: List<Span>) -> Span? {
  claim if result is none {
    every value: u32 {
      if whole.has(value) {
        any span in old spans { span.has(value) }
      }
    }
  }

  spans.sort_by_int(span => span.first)
  var first = whole.first
  for span in spans {
    invariant every value: u32 {
      if whole.first <= value < first {
        any passed in spans { passed.has(value) }
      }
    }

    if span.first > first { return Span { first, last: min(span.first - 1, whole.last) } }
    if span.last >= whole.last { return none }
    first = max(first, span.last + 1)
  }

  Span { first, last: whole.last }
}

// A rule as it's seen along one field. Within its span, it either denies all of the target, or may
// allow some of it.
data Mark { position: Size, span: Span, denies: Bool }

fn is_earlier(a: Mark, b: Mark) -> Bool { a.position < b.position }

spec fn may_allow(marks: [Mark], value: u32) -> Bool {
  any mark in marks {
    not mark.denies and mark.span.has(value) and every other in marks {
      if other.denies and other.span.has(value) { mark.position < other.position }
    }
  }
}

// A denial that depends on other fields too is left out, since that can only allow more.
fn marks_along(filter: Filter, target: Traffic, field: Field) -> List<Mark> {
  claim every c: Connection {
    if target.has(c) and filter.allows(c) { may_allow(result, c.value(field)) }
  }

  whole = target.span(field)
  var marks = List<Mark>()
  marks.reserve(filter.rules.size + 1)
  for position, rule in filter.rules {
    invariant every mark in marks { mark.position < position }
    invariant every c: Connection {
      if target.has(c) and filter.allows(c) {
        may_allow(marks, c.value(field))
          or ((every i in 0..position { not filter.rules[i].traffic.has(c) })
            and every mark in marks { not (mark.denies and mark.span.has(c.value(field))) })
      }
    }

    mark = Mark { position, span: rule.traffic.span(field), denies: rule.action == :deny }
    if mark.denies and rule.traffic.band_field(target) != field { continue }
    marks.push(mark)
    if mark.span.contains(whole) { return marks }
  }

  marks.push(Mark {
    position: filter.rules.size,
    span: whole,
    denies: filter.default_action == :deny,
  })

  marks
}

// Returns the stretches of `whole` whose earliest mark denies.
fn sweep(whole: Span, take marks: List<Mark>) -> List<Span> {
  claim every value: u32 {
    if may_allow(old marks, value) {
      every span in result { not span.has(value) }
    }
  }

  if not marks.any(mark => mark.denies) { return [] }
  marks.sort_by_int(mark => mark.span.first)

  // `begun` has each mark that includes `at`, and may have some that ended before it.
  var denied = List<Span>(), begun = Heap<Mark>(), next = 0, at = whole.first
  loop {
    invariant is_heap(begun.items(), is_earlier)
    invariant every mark in begun.items() { marks.has(mark) and mark.span.first <= at }
    invariant every i in 0..next { marks[i].span.last < at or begun.items().has(marks[i]) }
    invariant every value: u32 {
      if may_allow(marks, value) {
        every span in denied { not span.has(value) }
      }
    }

    if next < marks.size and marks[next].span.first <= at {
      begun.push(marks[next], is_earlier)
      next += 1
      continue
    }

    earliest = begun.peek() else panic("a filter's last mark spans the whole field")
    if earliest.span.last < at {
      begun.pop(is_earlier)
      continue
    }

    var last = earliest.span.last
    if next < marks.size { last = min(last, marks[next].span.first - 1) }
    if earliest.denies { denied.push(Span { first: at, last }) }
    if last >= whole.last { return denied }
    at = last + 1
  }
}
