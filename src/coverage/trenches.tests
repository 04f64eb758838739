import big { Integer }
import ./plane { Coordinate }
import ./shapes { points }

test "a distance that needs no rounding is exact" {
  trench = Trench.through(points([(0, 0), (3, 4), (3, 4), (3, 14)]))
  quarter = Fraction { part: 1, whole: 4 }
  expect trench.length() == 15
  expect trench.legs[1].distance_rounded_down(quarter) == 7.5
  expect trench.legs[1].distance_rounded_up(quarter) == 7.5
}

test "a distance that needs rounding lies between its two roundings" {
  leg = Trench.through(points([(0, 0), (1, 1)])).legs[0]
  expect leg.distance_rounded_down(spans.end) == 1.414213562
  expect leg.distance_rounded_up(spans.end) == 1.414213563
}

test "rounding doesn't build up over a thousand legs" {
  zigzag = List.filled_by(1001, at => Point { x: Coordinate(at), y: Coordinate(at % 2) })
  trench = Trench.through(zigzag)
  expect trench.legs[999].distance_rounded_down(spans.end) == 1414.213562373
  expect trench.length() == 1414.213562374
}

test "a path with no length, or more than a Distance holds, is refused" {
  expect Trench.through([]) fails :no_length
  expect Trench.through(points([(1, 1), (1, 1)])) fails :no_length

  shuttle = List.filled_by(11, at => Point { x: Coordinate(at % 2 * 1_000_000_000), y: 0 })
  expect Trench.through(shuttle[..10]).length() == 9_000_000_000
  expect Trench.through(shuttle) fails :too_long
}

test "the longest trench that a Distance holds is accepted, and one a billionth longer isn't" {
  shuttle = List.filled_by(10, at => Point { x: Coordinate(at % 2 * 1_000_000_000), y: 0 })
  longest = shuttle + points([(1_000_000_000, 223_372_036.854775807)])
  expect Trench.through(longest).length().units == Int.max_value()
  expect Trench.through(shuttle + points([(1_000_000_000, 223_372_036.854775808)])) fails :too_long
}

test "a leg's length is the root that big finds" (line: Segment) {
  squared = Integer.from_i128(line.direction().dot(line.direction())).mul_int(square_ticks)
  root = squared.magnitude.sqrt().to_integer()
  length = length_of(line)
  expect Integer.from_i128(length.low) == root
  expect length.high - length.low == if root.mul(root) == squared { 0 } else { 1 }
}
