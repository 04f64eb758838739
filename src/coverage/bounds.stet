// Upright rectangles, which stand in for polygons in the index.
import ./plane { Point, Segment }
import ./rings { Arrow, Spot, arrow, contains, spot_at }
import ./spans { Fraction }

part proofs/bounds

pub data Bounds { low: Point, high: Point }

pub spec fn encloses(outer: Bounds, inner: Bounds) -> Bool {
  outer.low.x <= inner.low.x
    and outer.low.y <= inner.low.y
    and inner.high.x <= outer.high.x
    and inner.high.y <= outer.high.y
}

pub spec fn surrounds(bounds: Bounds, points: [Point]) -> Bool {
  every point in points { encloses(bounds, Bounds { low: point, high: point }) }
}

pub fn Bounds.around(points: [Point]) -> Bounds {
  require points.size >= 1
  claim surrounds(result, points)

  var bounds = Bounds { low: points[0], high: points[0] }
  for point in points { bounds = bounds.union(Bounds { low: point, high: point }) }
  bounds
}

pub fn Bounds.union(self, other: Bounds) -> Bounds {
  Bounds {
    low: Point { x: min(@low.x, other.low.x), y: min(@low.y, other.low.y) },
    high: Point { x: max(@high.x, other.high.x), y: max(@high.y, other.high.y) },
  }
}

// Testing the segment's line, as well as its extent, keeps a long diagonal trench from touching
// every ticket on the map.
pub fn Bounds.touches(self, segment: Segment) -> Bool {
  @overlaps_extent_of(segment) and @straddles_line_of(segment)
}

// This is why a search may skip all that's inside bounds that the segment doesn't touch.
pub proof fn touches_outer(outer: Bounds, inner: Bounds, segment: Segment) {
  claim if encloses(outer, inner) and inner.touches(segment) { outer.touches(segment) }
}

// And this is why it may skip a ticket whose own bounds the segment doesn't touch.
pub proof fn touches_around_ring(bounds: Bounds, corners: [Point], segment: Segment, at: Fraction) {
  require surrounds(bounds, corners), contains(corners, spot_at(segment, at))
  claim bounds.touches(segment)

  has_ground_of_ring(bounds, corners, spot_at(segment, at))
  touches_where_it_has(bounds, segment, at)
}

fn Bounds.overlaps_extent_of(self, segment: Segment) -> Bool {
  Segment { from, to } = segment
  @low.x <= max(from.x, to.x)
    and min(from.x, to.x) <= @high.x
    and @low.y <= max(from.y, to.y)
    and min(from.y, to.y) <= @high.y
}

fn Bounds.straddles_line_of(self, segment: Segment) -> Bool {
  direction = segment.direction()
  (left_x, right_x) = if direction.y >= 0 { (@low.x, @high.x) } else { (@high.x, @low.x) }
  (left_y, right_y) = if direction.x >= 0 { (@high.y, @low.y) } else { (@low.y, @high.y) }
  segment.side_of(Point { x: left_x, y: left_y }) >= 0
    and segment.side_of(Point { x: right_x, y: right_y }) <= 0
}
