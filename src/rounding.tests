type Billionths = Int where it >= 0

fn both_ways(distance: Distance, places: Places) -> Text {
  "{down(distance, places)} {up(distance, places)}"
}

test "a distance is rounded down or up, however near the other is" {
  expect both_ways(14.142135623, 2) == "14.14 14.15"
  expect both_ways(0.000000001, 0) == "0 1"
  expect both_ways(0.000000001, 8) == "0 0.00000001"
  expect both_ways(99.999999999, 1) == "99.9 100"
}

test "a distance that needs no rounding stays, with no trailing zeros" {
  expect both_ways(0, each(0..=9)) == "0 0"
  expect both_ways(40, each(0..=9)) == "40 40"
  expect both_ways(70.5, 3) == "70.5 70.5"
}

test "the longest distance can be rounded up" {
  longest = Distance.units(Int.max_value())
  expect both_ways(longest, 0) == "9223372036 9223372037"
  expect both_ways(longest, 8) == "9223372036.8547758 9223372036.85477581"
  expect both_ways(longest, 9) == "9223372036.854775807 9223372036.854775807"
}

// Checks how a number is written, and returns its value in billionths.
fn read_back(written: Str, places: Places) -> i128 {
  (whole, after_point) = written.cut('.')
  if after_point is some(digits) {
    expect 1 <= digits.size <= places and not digits.ends_with("0")
  }

  billionths = whole + (after_point else "").pad_end(9, '0')
  i128(billionths.to_u64() else panic("a distance has only digits and a point"))
}

test "what's written is the nearest number on each side that has few enough places" (
  billionths: Billionths,
  places: Places,
) {
  distance = Distance.units(billionths)
  step = ("1" + "0".repeat(9 - places)).to_int() else panic("that's a number")
  expect 0 <= billionths - read_back(down(distance, places).text(), places) < step
  expect 0 <= read_back(up(distance, places).text(), places) - billionths < step
}
