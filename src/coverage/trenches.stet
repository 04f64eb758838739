// A planned trench, and distances along it.
//
// A length is a square root, so this is the only module that has to round. It keeps a lower and an
// upper bound on each distance. Distances describe an answer, and have no part in deciding it.
import ./plane { Point, Segment }
import ./rings { dot, heading }
import ./spans { Fraction, precedes }

part proofs/trenches

// A distance from the trench's first point, in the map's unit.
pub type Distance = Decimal(9)

// Lengths are added up in ticks, which are much finer than a Distance so that rounding doesn't
// build up over many legs.
const ticks_per_billionth = 1_000_000_000
const square_ticks = ticks_per_billionth * ticks_per_billionth

data TickBounds { low: i128, high: i128 }

// One straight part of a trench.
pub type Leg { pub readonly segment: Segment, start: TickBounds, length: TickBounds }
  claim measures(@length, @segment)

// The segment's true length is between these bounds, which are at most a tick apart.
spec fn measures(length: TickBounds, segment: Segment) -> Bool {
  squared = dot(heading(segment), heading(segment)) * square_ticks
  length.low * length.low <= squared <= length.high * length.high
    and 1 <= length.low <= length.high <= length.low + 1
}

pub type Trench { internal readonly legs: List<Leg> } where legs.size >= 1
  claim follow_on(@legs)

// Each leg starts at the sum of the lengths before it.
spec fn follow_on(legs: [Leg]) -> Bool {
  every i, leg in legs {
    if i == 0 {
      leg.start.low == 0 and leg.start.high == 0
    } else {
      leg.start.low == legs[i - 1].start.low + legs[i - 1].length.low
        and leg.start.high == legs[i - 1].start.high + legs[i - 1].length.high
    }
  }
}

// An exact place on a trench: a position on the leg with this number.
pub data Place { leg: Int, position: Fraction }

pub spec fn comes_before(a: Place, b: Place) -> Bool {
  a.leg < b.leg or (a.leg == b.leg and precedes(a.position, b.position))
}

// A bend belongs to the leg that begins there, and the trench's last point is left out.
internal spec fn Trench.has(self, place: Place) -> Bool {
  0 <= place.leg < @legs.size and precedes(place.position, spans.end)
}

pub type TrenchError = no_length | too_long

pub TrenchError is Shown {
  fn text(self) -> Text {
    match self {
      :no_length => "a trench needs two different points"
      :too_long => "a trench can't be longer than 9,223,372,036 units"
    }
  }
}

// The legs run from each bend to the next.
spec fn connect(legs: [Leg], bends: [Point]) -> Bool {
  legs.size == bends.size - 1 and every i, leg in legs {
    leg.segment.from == bends[i] and leg.segment.to == bends[i + 1]
  }
}

// A point that repeats the one before it is skipped.
pub fn Trench.through(path: [Point]) -> Trench fails TrenchError {
  // No part of the path is left out, added or moved out of its order.
  claim if succeeds { connect(result.legs, path.deduped()) }
  claim (fails :no_length) == every point in path { point == path[0] }

  var legs = List<Leg>(), total = TickBounds { low: 0, high: 0 }
  for at in 1..path.size {
    invariant path.size == 0 or connect(legs, path[..at].deduped())
    invariant if legs.last() is some(leg) {
      total.low == leg.start.low + leg.length.low and total.high == leg.start.high + leg.length.high
    } else {
      total.low == 0 and total.high == 0
    }

    if path[at - 1] == path[at] { continue }

    segment = Segment { from: path[at - 1], to: path[at] }
    length = length_of(segment)
    legs.push(Leg { segment, start: total, length })
    total = TickBounds { low: total.low + length.low, high: total.high + length.high }
    if total.high > i128(Int.max_value()) * ticks_per_billionth { fail :too_long }
  }

  if legs.is_empty() { fail :no_length }
  Trench { legs }
}

// The squared length in ticks doesn't fit in an i128. So this finds the root in billionths, and
// then refines it, keeping only how far off its square is. The root in big isn't proved.
fn length_of(segment: Segment) -> TickBounds {
  claim measures(result, segment)
  claim never panics

  direction = segment.direction()
  squared = direction.dot(direction)
  guess = i128(direction.x.abs() + direction.y.abs())
  above = lower_to_root(guess, squared - guess * guess).0 + 1
  (low, rest) = lower_to_root(above * ticks_per_billionth, (squared - above * above) * square_ticks)
  TickBounds { low, high: if rest == 0 { low } else { low + 1 } }
}

// Returns the square root of `guess * guess + error`, rounded down, and what its square leaves
// over. This is Newton's method, from above.
fn lower_to_root(guess: i128, error: i128) -> (i128, i128) {
  proved require guess >= 1, error <= 0, guess * guess + error >= 1
  claim result.0 * result.0 + result.1 == guess * guess + error
  claim 1 <= result.0 <= guess, 0 <= result.1 <= 2 * result.0
  claim terminates

  var root = guess, rest = error
  while rest < 0 {
    invariant root * root + rest == guess * guess + error
    invariant 1 <= root <= guess and error <= rest <= 2 * root
    decreases root

    step = (-rest - 1) / (2 * root) + 1
    prove 1 <= step <= root
    rest += step * (2 * root - step)
    root -= step
  }

  (root, rest)
}

// Returns the whole length, rounded up.
pub fn Trench.length(self) -> Distance { @legs[@legs.size - 1].distance_rounded_up(spans.end) }

// The position is at least this many billionths along the trench, even by the lower bounds.
spec fn Leg.is_at_least(self, billionths: Int, at: Fraction) -> Bool {
  (billionths * ticks_per_billionth - @start.low) * at.whole <= @length.low * at.part
}

// It's at most this many, even by the upper bounds.
spec fn Leg.is_at_most(self, billionths: Int, at: Fraction) -> Bool {
  (billionths * ticks_per_billionth - @start.high) * at.whole >= @length.high * at.part
}

// The place's true distance along the trench is between these two.
internal spec fn Trench.encloses(self, from: Distance, to: Distance, place: Place) -> Bool {
  0 <= place.leg < @legs.size
    and @legs[place.leg].is_at_least(from.units, place.position)
    and @legs[place.leg].is_at_most(to.units, place.position)
}

// No greater Distance is sure to be at or before the place.
internal spec fn Trench.rounds_down_to(self, place: Place, distance: Distance) -> Bool {
  0 <= place.leg < @legs.size
    and @legs[place.leg].is_at_least(distance.units, place.position)
    and not @legs[place.leg].is_at_least(distance.units + 1, place.position)
}

// No smaller Distance is sure to be at or after it.
internal spec fn Trench.rounds_up_to(self, place: Place, distance: Distance) -> Bool {
  0 <= place.leg < @legs.size
    and @legs[place.leg].is_at_most(distance.units, place.position)
    and not @legs[place.leg].is_at_most(distance.units - 1, place.position)
}

// A place has one rounding each way, however its fraction is written.
internal proof fn rounds_one_way(
  trench: Trench,
  a: Place,
  b: Place,
  first: Distance,
  second: Distance,
) {
  require not comes_before(a, b), not comes_before(b, a)
  claim if trench.rounds_down_to(a, first) and trench.rounds_down_to(b, second) { first == second }
  claim if trench.rounds_up_to(a, first) and trench.rounds_up_to(b, second) { first == second }

  if 0 <= a.leg < trench.legs.size {
    distances_rise(trench.legs, a, b, first.units)
    distances_rise(trench.legs, b, a, first.units)
    distances_rise(trench.legs, a, b, second.units)
    distances_rise(trench.legs, b, a, second.units)
  }
}

// Returns the distances of two places, rounded outward.
internal fn Trench.distances_around(self, from: Place, to: Place) -> (Distance, Distance) {
  proved require @has(from), comes_before(from, to), to.leg < @legs.size
  claim @rounds_down_to(from, result.0), @rounds_up_to(to, result.1)

  // They enclose all that's between the places, and never round it away.
  claim result.0 < result.1
  claim every place: Place {
    if not comes_before(place, from) and not comes_before(to, place) {
      @encloses(result.0, result.1, place)
    }
  }

  low = @legs[from.leg].distance_rounded_down(from.position)
  high = @legs[to.leg].distance_rounded_up(to.position)
  proof distances_differ(@legs, from, to, low.units, high.units)
  prove every place: Place {
    if not comes_before(place, from) and not comes_before(to, place) { @encloses(low, high, place) }
  } by {
    distances_rise(@legs, from, place, low.units)
    distances_rise(@legs, place, to, high.units)
  }

  (low, high)
}

pub fn Leg.distance_rounded_down(self, at: Fraction) -> Distance {
  claim @is_at_least(result.units, at), not @is_at_least(result.units + 1, at)

  distance(@start.low, @length.low, at, :floor)
}

pub fn Leg.distance_rounded_up(self, at: Fraction) -> Distance {
  claim @is_at_most(result.units, at), not @is_at_most(result.units - 1, at)

  distance(@start.high, @length.high, at, :ceiling)
}

fn distance(start: i128, length: i128, at: Fraction, rounding: Round) -> Distance {
  along = length.mul_div(at.part, at.whole, rounding) else panic("a part is at most the whole")
  billionths = (start + along).div_round(ticks_per_billionth, rounding) else never
  Distance.units(Int(billionths))
}
