// Why a later place has a greater distance.
part of trenches

proof fn starts_rise(legs: [Leg], earlier: Int, later: Int) {
  require follow_on(legs), 0 <= earlier < later < legs.size
  claim legs[earlier].start.low + legs[earlier].length.low <= legs[later].start.low
  claim legs[earlier].start.high + legs[earlier].length.high <= legs[later].start.high

  if earlier + 1 < later { starts_rise(legs, earlier, later - 1) }
}

proof fn start_bounds_are_in_order(legs: [Leg], number: Int) {
  require follow_on(legs), 0 <= number < legs.size
  claim legs[number].start.low <= legs[number].start.high

  if number > 0 { start_bounds_are_in_order(legs, number - 1) }
}

// This compares `ticks` with the same length's share at two positions.
proof fn shares_rise(ticks: Int, length: Int, a: Fraction, b: Fraction) {
  require length >= 1, not precedes(b, a)
  claim if ticks * a.whole <= length * a.part { ticks * b.whole <= length * b.part }
  claim if ticks * a.whole < length * a.part { ticks * b.whole < length * b.part }
  claim if precedes(a, b) and ticks * a.whole <= length * a.part {
    ticks * b.whole < length * b.part
  }
}

proof fn distances_rise(legs: [Leg], a: Place, b: Place, billionths: Int) {
  require follow_on(legs), 0 <= a.leg, not comes_before(b, a), b.leg < legs.size
  claim if legs[a.leg].is_at_least(billionths, a.position) {
    legs[b.leg].is_at_least(billionths, b.position)
  }

  claim if legs[b.leg].is_at_most(billionths, b.position) {
    legs[a.leg].is_at_most(billionths, a.position)
  }

  (first, second, ticks) = (legs[a.leg], legs[b.leg], billionths * ticks_per_billionth)
  if a.leg != b.leg {
    starts_rise(legs, a.leg, b.leg)
    shares_rise(ticks - first.start.low, first.length.low, a.position, spans.end)
    shares_rise(ticks - first.start.high, first.length.high, a.position, spans.end)
  }
}

proof fn distances_differ(legs: [Leg], a: Place, b: Place, low: Int, high: Int) {
  require follow_on(legs),
    0 <= a.leg,
    comes_before(a, b),
    b.leg < legs.size,
    precedes(a.position, spans.end)
  require legs[a.leg].is_at_least(low, a.position), legs[b.leg].is_at_most(high, b.position)
  claim low < high

  leg = legs[a.leg]
  later = if a.leg == b.leg { b.position } else { spans.end }
  distances_rise(legs, Place { leg: a.leg, position: later }, b, high)
  start_bounds_are_in_order(legs, a.leg)
  shares_rise(low * ticks_per_billionth - leg.start.low, leg.length.low, a.position, later)
}
