// Exact positions along one straight segment, and the spans between them.

// A position on a segment, from 0 at its start to 1 at its end. It isn't kept in lowest terms, so
// compare two with `is_before`, and not with `==`.
pub data Fraction { part: i128, whole: i128 } where 0 <= part <= whole and whole >= 1

pub const start = Fraction { part: 0, whole: 1 }
pub const end = Fraction { part: 1, whole: 1 }

// Returns the position on the segment that's nearest to `part / whole`, which may be past either
// end.
pub fn Fraction.nearest(part: i128, whole: i128) -> Fraction {
  require whole >= 1
  claim every at: Fraction {
    if precedes(at, end) { precedes(at, result) == (at.part * whole < part * at.whole) }
  }

  if part <= 0 { start } else if part >= whole { end } else { Fraction { part, whole } }
}

pub spec fn precedes(a: Fraction, b: Fraction) -> Bool { a.part * b.whole < b.part * a.whole }

pub fn Fraction.is_before(self, other: Fraction) -> Bool {
  claim result == precedes(self, other)

  // The cross products may need 254 bits, which `mul_div` has room for.
  scaled = other.whole.mul_div(@part, @whole, :floor) else never
  scaled < other.part
}

pub fn earlier(a: Fraction, b: Fraction) -> Fraction {
  if b.is_before(a) { b } else { a }
}

pub fn later(a: Fraction, b: Fraction) -> Fraction {
  if a.is_before(b) { b } else { a }
}

pub data Span { from: Fraction, to: Fraction }

// Spans are taken to leave out their last position. Rules about every position are then rules about
// lengths, since no span or gap holds just one.
pub spec fn holds(span: Span, at: Fraction) -> Bool {
  not precedes(at, span.from) and precedes(at, span.to)
}

pub spec fn any_holds(all: [Span], at: Fraction) -> Bool {
  any span in all { holds(span, at) }
}

// Each span has a length, and ends no later than the next begins.
pub spec fn are_in_order(all: [Span]) -> Bool {
  (every span in all { precedes(span.from, span.to) })
    and every i in 1..all.size { not precedes(all[i].from, all[i - 1].to) }
}

pub spec fn count_after(all: [Fraction], at: Fraction) -> Int {
  all.count(position => precedes(at, position))
}

// Returns the spans from the first of the positions to the second, the third to the fourth, and so
// on.
pub fn between_pairs(take ends: List<Fraction>) -> List<Span> {
  proved require ends.size % 2 == 0
  claim every at: Fraction {
    any_holds(result, at) == (count_after(old ends, at) % 2 == 1)
  }

  ends.sort_with((a, b) => a.is_before(b))

  var between = List<Span>()
  for pair in 0..ends.size / 2 {
    invariant every at: Fraction {
      any_holds(between, at) == (count_after(ends[..2 * pair], at) % 2 == 1)
    }

    between.push(Span { from: ends[2 * pair], to: ends[2 * pair + 1] })
  }

  between
}

// Returns the parts of the segment that none of the spans covers, in order.
pub fn gaps_between(take covered: List<Span>) -> List<Span> {
  proved require every span in covered { precedes(span.from, span.to) }

  // No gap is missed, however thin it is.
  claim every at: Fraction {
    if precedes(at, end) { any_holds(old covered, at) or any_holds(result, at) }
  }

  // No gap is made up.
  claim every at: Fraction { not (any_holds(old covered, at) and any_holds(result, at)) }
  claim are_in_order(result)

  covered.sort_with((a, b) => a.from.is_before(b.from))

  var gaps = List<Span>(), reached = start
  for done, span in covered {
    invariant every at: Fraction {
      if precedes(at, reached) { any_holds(covered, at) or any_holds(gaps, at) }
    }

    invariant every i in 0..done { not precedes(reached, covered[i].to) }
    invariant gaps.size == 0 or not precedes(reached, gaps[gaps.size - 1].to)

    if reached.is_before(span.from) { gaps.push(Span { from: reached, to: span.from }) }
    reached = later(reached, span.to)
  }

  if reached.is_before(end) { gaps.push(Span { from: reached, to: end }) }
  gaps
}

// Comparing cross products puts fractions in one order.
pub proof fn order_is_linear(a: Fraction, b: Fraction, c: Fraction) {
  about precedes(a, c), precedes(a, b)
  claim if precedes(a, c) { precedes(a, b) or precedes(b, c) }
}
