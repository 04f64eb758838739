// Writes distances to a chosen number of decimal places.
import decimal
import ./coverage/coverage { Distance, Stretch }

pub type Places = Int where 0 <= it <= 9

// A distance as a count of its last decimal place, so 14.14 is 1414 at two places. It isn't a
// Distance, because the longest of those no longer fit in one once they're rounded up.
pub data Rounded { count: Int, places: Places }

pub Rounded is Shown {
  fn text(self) -> Text { decimal.text(@count, @places).without_trailing_zeros() }
}

// Returns a stretch's two ends. Rounding them to the nearest could hide some of it, or all of it.
pub fn outward(stretch: Stretch, places: Places) -> (Rounded, Rounded) {
  (down(stretch.from, places), up(stretch.to, places))
}

fn down(distance: Distance, places: Places) -> Rounded {
  Rounded { count: distance.units.floor_div(billionths_per_count(places)), places }
}

pub fn up(distance: Distance, places: Places) -> Rounded {
  Rounded { count: distance.units.ceil_div(billionths_per_count(places)), places }
}

fn billionths_per_count(places: Places) -> Int { 10.pow(9 - places) }
