// A planned trench, and distances along it.
//
// A length is a square root, so this is the only module that has to round. It keeps a lower and an
// upper bound on each distance. Distances describe an answer, and have no part in deciding it.
import big
import ./plane { Point, Segment }
import ./spans { Fraction }

// A distance from the trench's first point, in the map's unit.
pub type Distance = Decimal(9)

// Lengths are added up in ticks, which are much finer than a Distance so that rounding doesn't
// build up over many legs.
const ticks_per_billionth = 1_000_000_000

data TickBounds { low: i128, high: i128 }

// One straight part of a trench.
pub type Leg { pub readonly segment: Segment, start: TickBounds, length: TickBounds }

pub type Trench { internal readonly legs: List<Leg> } where legs.size >= 1

pub type TrenchError = no_length | too_long

pub TrenchError is Shown {
  fn text(self) -> Text {
    match self {
      :no_length => "a trench needs two different points"
      :too_long => "a trench can't be longer than 9,223,372,036 units"
    }
  }
}

spec fn has_leg(legs: [Leg], from: Point, to: Point) -> Bool {
  any leg in legs { leg.segment.from == from and leg.segment.to == to }
}

// A point that repeats the one before it is skipped.
pub fn Trench.through(path: [Point]) -> Trench fails TrenchError {
  // No part of the path is left out.
  claim if succeeds {
    every at in 1..path.size {
      path[at - 1] == path[at] or has_leg(result.legs, path[at - 1], path[at])
    }
  }

  var legs = List<Leg>(), total = TickBounds { low: 0, high: 0 }
  for at in 1..path.size {
    if path[at - 1] == path[at] { continue }

    segment = Segment { from: path[at - 1], to: path[at] }
    length = length_of(segment)
    legs.push(Leg { segment, start: total, length })
    total = TickBounds { low: total.low + length.low, high: total.high + length.high }
    if total.high > i128(Int.max_value()) * ticks_per_billionth { fail :too_long }
  }

  if legs.is_empty() { fail :no_length }
  Trench { legs }
}

fn length_of(segment: Segment) -> TickBounds {
  direction = segment.direction()
  squared = big.Integer.from_i128(direction.dot(direction))
    .mul_int(ticks_per_billionth * ticks_per_billionth).magnitude
  root = squared.sqrt()
  is_exact = root.mul(root) == squared
  low = root.to_integer().to_i128() else panic("a segment is shorter than 2^92 ticks")
  TickBounds { low, high: if is_exact { low } else { low + 1 } }
}

// Returns the whole length, rounded up.
pub fn Trench.length(self) -> Distance { @legs[@legs.size - 1].distance_rounded_up(spans.end) }

pub fn Leg.distance_rounded_down(self, at: Fraction) -> Distance {
  claim (result.units * ticks_per_billionth - @start.low) * at.whole <= @length.low * at.part

  distance(@start.low, @length.low, at, :floor)
}

pub fn Leg.distance_rounded_up(self, at: Fraction) -> Distance {
  claim (result.units * ticks_per_billionth - @start.high) * at.whole >= @length.high * at.part

  distance(@start.high, @length.high, at, :ceiling)
}

fn distance(start: i128, length: i128, at: Fraction, rounding: Round) -> Distance {
  along = length.mul_div(at.part, at.whole, rounding) else panic("a part is at most the whole")
  billionths = (start + along).div_round(ticks_per_billionth, rounding) else never
  Distance.units(Int(billionths))
}
