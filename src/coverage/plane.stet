// Points and segments on a flat map. All arithmetic is on whole billionths of the map's unit, so
// nothing here rounds.

must not panic

// The range is what lets a product of two differences, and a sum of two of those, fit in an i128.
pub type Coordinate = Decimal(9) where -1_000_000_000 <= it <= 1_000_000_000

pub data Point { x: Coordinate, y: Coordinate }

type Difference = Int where -2_000_000_000_000_000_000 <= it <= 2_000_000_000_000_000_000

// The step from one point to another, in billionths.
pub data Vector { x: Difference, y: Difference }

internal fn Point.step_to(self, other: Point) -> Vector {
  Vector { x: other.x.units - @x.units, y: other.y.units - @y.units }
}

pub fn Vector.cross(self, other: Vector) -> i128 { i128(@x) * other.y - i128(@y) * other.x }

pub fn Vector.dot(self, other: Vector) -> i128 { i128(@x) * other.x + i128(@y) * other.y }

pub data Segment { from: Point, to: Point } where from != to

pub fn Segment.direction(self) -> Vector { @from.step_to(@to) }

// This is positive for a point to the left of the segment's line, and 0 for one on that line.
pub fn Segment.side_of(self, point: Point) -> i128 { @direction().cross(@from.step_to(point)) }
