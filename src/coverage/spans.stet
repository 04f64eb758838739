// Exact positions along one straight segment, and the spans between them.

// A position on a segment, from 0 at its start to 1 at its end. It isn't kept in lowest terms, so
// compare two with `is_before`, and not with `==`.
pub data Fraction { part: i128, whole: i128 } where 0 <= part <= whole and whole >= 1

pub const start = Fraction { part: 0, whole: 1 }
pub const end = Fraction { part: 1, whole: 1 }

// Returns the position on the segment that's nearest to `part / whole`, which may be past either
// end.
pub fn Fraction.nearest(part: i128, whole: i128) -> Fraction {
  require whole >= 1

  if part <= 0 { start } else if part >= whole { end } else { Fraction { part, whole } }
}

pub spec fn precedes(a: Fraction, b: Fraction) -> Bool { a.part * b.whole < b.part * a.whole }

pub fn Fraction.is_before(self, other: Fraction) -> Bool {
  claim result == precedes(self, other)

  // The cross products may need 254 bits, which `mul_div` has room for.
  scaled = other.whole.mul_div(@part, @whole, :floor) else never
  scaled < other.part
}

pub fn earlier(a: Fraction, b: Fraction) -> Fraction {
  if b.is_before(a) { b } else { a }
}

pub fn later(a: Fraction, b: Fraction) -> Fraction {
  if a.is_before(b) { b } else { a }
}

pub data Span { from: Fraction, to: Fraction }

// Returns the parts of the segment that none of the spans covers, in order.
pub fn gaps_between(take covered: List<Span>) -> List<Span> {
  covered.sort_with((a, b) => a.from.is_before(b.from))

  var gaps = List<Span>(), reached = start
  for span in covered {
    if reached.is_before(span.from) { gaps.push(Span { from: reached, to: span.from }) }
    reached = later(reached, span.to)
  }

  if reached.is_before(end) { gaps.push(Span { from: reached, to: end }) }
  gaps
}
