// Why a ring contains nothing outside its bounds.
part of bounds

spec fn Bounds.has(self, spot: Spot) -> Bool {
  (low, high) = (arrow(spot, @low), arrow(spot, @high))
  low.x <= 0 <= high.x and low.y <= 0 <= high.y
}

proof fn has_ground_of_ring(bounds: Bounds, corners: [Point], spot: Spot) {
  require spot.scale > 0, surrounds(bounds, corners), contains(corners, spot)
  claim bounds.has(spot)

  (low, high) = (arrow(spot, bounds.low), arrow(spot, bounds.high))

  (east, west) = (Arrow { x: 1, y: 0 }, Arrow { x: -1, y: 0 })
  (north, south) = (Arrow { x: 0, y: 1 }, Arrow { x: 0, y: -1 })
  if high.x < 0 { rings.misses_spot_beside(corners, spot, east) }
  if low.x > 0 { rings.misses_spot_beside(corners, spot, west) }
  if high.y < 0 { rings.misses_spot_beside(corners, spot, north) }
  if low.y > 0 { rings.misses_spot_beside(corners, spot, south) }
}

proof fn touches_where_it_has(bounds: Bounds, segment: Segment, at: Fraction) {
  require bounds.has(spot_at(segment, at))
  claim bounds.overlaps_extent_of(segment)
  claim bounds.straddles_line_of(segment)

  Bounds { low, high } = bounds
  rings.side_is_the_same_all_along(segment, at, low)
  rings.side_is_the_same_all_along(segment, at, high)
  rings.side_is_the_same_all_along(segment, at, Point { x: low.x, y: high.y })
  rings.side_is_the_same_all_along(segment, at, Point { x: high.x, y: low.y })
  (spot, way) = (spot_at(segment, at), rings.heading(segment))
  (a, b) = (arrow(spot, low), arrow(spot, high))
  prove if way.y >= 0 { way.y * a.x <= 0 <= way.y * b.x } else { way.y * b.x <= 0 <= way.y * a.x }
}
