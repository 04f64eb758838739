// Short ways to write shapes in tests.
import ./plane { Coordinate, Point, Segment }
import ./polygons { Polygon }

pub type Pair = (Coordinate, Coordinate)

pub fn points(pairs: [Pair]) -> List<Point> { pairs.map(((x, y)) => Point { x, y }) }

pub fn segment(from: Pair, to: Pair) -> Segment {
  Segment { from: Point { x: from.0, y: from.1 }, to: Point { x: to.0, y: to.1 } }
}

pub fn polygon(corners: [Pair]) -> Polygon {
  Polygon.of(points(corners)) else panic("a test's polygon has an area")
}

pub fn rectangle(low: Pair, high: Pair) -> Polygon {
  polygon([low, (high.0, low.1), high, (low.0, high.1)])
}

// A square of side 10, with a notch from x = 4 to 6 that reaches down from its top to y = 3.
pub fn notched() -> Polygon {
  polygon([(0, 0), (10, 0), (10, 10), (6, 10), (6, 3), (4, 3), (4, 10), (0, 10)])
}
