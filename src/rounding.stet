// Writes distances to a chosen number of decimal places.
import decimal
import ./coverage/coverage { Distance, Stretch }

pub type Places = Int where 0 <= it <= 9

// A distance as a count of its last decimal place, so 14.14 is 1414 at two places. It isn't a
// Distance, because the longest of those no longer fit in one once they're rounded up.
pub data Rounded { count: Int, places: Places }

pub Rounded is Shown {
  fn text(self) -> Text {
    claim every at, byte in result.bytes {
      if byte == '.' { result.size - at - 1 <= @places }
    }

    decimal.text(@count, @places).without_trailing_zeros()
  }
}

// What a 1 in the last of these places is worth, in billionths.
spec fn step(places: Places) -> Int {
  [1_000_000_000, 100_000_000, 10_000_000, 1_000_000, 100_000, 10_000, 1000, 100, 10, 1][places]
}

spec fn Rounded.billionths(self) -> Int { @count * step(@places) }

// Returns a stretch's two ends. Rounding them to the nearest could hide some of it, or all of it.
pub fn outward(stretch: Stretch, places: Places) -> (Rounded, Rounded) {
  claim result.0.places == places, result.1.places == places

  // They enclose the stretch, and each is the nearest that does.
  claim 0 <= stretch.from.units - result.0.billionths() < step(places)
  claim 0 <= result.1.billionths() - stretch.to.units < step(places)

  // No gap looks as if it had no length.
  claim if stretch.from < stretch.to { result.0.count < result.1.count }

  (down(stretch.from, places), up(stretch.to, places))
}

fn down(distance: Distance, places: Places) -> Rounded {
  Rounded { count: distance.units.floor_div(billionths_per_count(places)), places }
}

pub fn up(distance: Distance, places: Places) -> Rounded {
  claim result.places == places, 0 <= result.billionths() - distance.units < step(places)

  Rounded { count: distance.units.ceil_div(billionths_per_count(places)), places }
}

fn billionths_per_count(places: Places) -> Int { 10.pow(9 - places) }
