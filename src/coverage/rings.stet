// What it means for ground to be inside a ring of corners. Nothing here runs: these are the terms
// that the claims are stated in, and their arithmetic is exact.
import ./plane { Point, Segment }
import ./spans { Fraction, precedes }

part proofs/rings

// The point (x / scale, y / scale), in billionths, which needn't be a whole number of them.
pub spec data Spot { x: Int, y: Int, scale: Int }

pub spec data Arrow { x: Int, y: Int }

pub spec data Edge { from: Point, to: Point }

pub spec fn cross(a: Arrow, b: Arrow) -> Int { a.x * b.y - a.y * b.x }

pub spec fn dot(a: Arrow, b: Arrow) -> Int { a.x * b.x + a.y * b.y }

pub spec fn heading(segment: Segment) -> Arrow {
  Segment { from, to } = segment
  Arrow { x: to.x.units - from.x.units, y: to.y.units - from.y.units }
}

pub spec fn spot_at(segment: Segment, at: Fraction) -> Spot {
  Spot {
    x: segment.from.x.units * at.whole + heading(segment).x * at.part,
    y: segment.from.y.units * at.whole + heading(segment).y * at.part,
    scale: at.whole,
  }
}

// Points from the spot to the corner. It's too long by the spot's scale, which changes no sign.
pub spec fn arrow(spot: Spot, corner: Point) -> Arrow {
  Arrow { x: corner.x.units * spot.scale - spot.x, y: corner.y.units * spot.scale - spot.y }
}

// Each corner has an edge that comes to it from the one before, and the first from the last.
pub spec fn edges(corners: [Point]) -> [Edge] {
  last = corners.last() else return []
  edges_after(last, corners)
}

pub spec fn edges_after(origin: Point, corners: [Point]) -> [Edge] {
  claim result.size == corners.size
  claim every i, edge in result {
    edge.to == corners[i] and edge.from == if i == 0 { origin } else { corners[i - 1] }
  }

  to = corners.last() else return []
  earlier = corners[..corners.size - 1]
  edges_after(origin, earlier) + [Edge { from: earlier.last() else origin, to }]
}

pub spec fn Edge.has(self, spot: Spot) -> Bool {
  (a, b) = (arrow(spot, @from), arrow(spot, @to))
  cross(a, b) == 0 and dot(a, b) <= 0
}

// The edge crosses the ray that leaves the spot this way. An end that's on the ray's line counts as
// being to its right.
pub spec fn Edge.crosses_ray(self, spot: Spot, way: Arrow) -> Bool {
  sweeps_past(way, arrow(spot, @from), arrow(spot, @to))
}

spec fn sweeps_past(way: Arrow, a: Arrow, b: Arrow) -> Bool {
  (cross(way, a) <= 0 < cross(way, b) and cross(a, b) > 0)
    or (cross(way, b) <= 0 < cross(way, a) and cross(a, b) < 0)
}

// The edge has the spot, and goes on from there this way.
pub spec fn Edge.leads_on(self, spot: Spot, way: Arrow) -> Bool {
  (a, b) = (arrow(spot, @from), arrow(spot, @to))
  cross(way, a) == 0 and cross(way, b) == 0 and (dot(way, a) > 0) != (dot(way, b) > 0)
}

pub spec fn ray_crossings(all: [Edge], spot: Spot, way: Arrow) -> Int {
  all.count(edge => edge.crosses_ray(spot, way))
}

spec fn east() -> Arrow { Arrow { x: 1, y: 0 } }

// The spot is on the ring, or a ray due east from it crosses the ring an odd number of times.
pub spec fn contains(corners: [Point], spot: Spot) -> Bool {
  (any edge in edges(corners) { edge.has(spot) })
    or ray_crossings(edges(corners), spot, east()) % 2 == 1
}

// The segment is in the ring at this position, and for some length after it. This counts along the
// segment's own line, as `polygons.clip` does, and the next claims tie it to `contains`.
pub spec fn lies_over(corners: [Point], segment: Segment, at: Fraction) -> Bool {
  (spot, way) = (spot_at(segment, at), heading(segment))
  (any edge in edges(corners) { edge.leads_on(spot, way) })
    or ray_crossings(edges(corners), spot, way) % 2 == 1
}

// The segment meets the edge at this position, and parts from it at once.
pub spec fn Edge.grazes(self, segment: Segment, at: Fraction) -> Bool {
  @has(spot_at(segment, at)) and not @leads_on(spot_at(segment, at), heading(segment))
}

// A ring lies over just the positions that it contains, apart from some that its edges graze.
pub proof fn lies_over_what_it_contains(corners: [Point], segment: Segment, at: Fraction) {
  about lies_over(corners, segment, at)
  claim if lies_over(corners, segment, at) { contains(corners, spot_at(segment, at)) }
  claim if contains(corners, spot_at(segment, at)) {
    lies_over(corners, segment, at) or any edge in edges(corners) { edge.grazes(segment, at) }
  }

  (spot, way) = (spot_at(segment, at), heading(segment))
  prove every edge in edges(corners) {
    if edge.leads_on(spot, way) { edge.has(spot) }
  } by {
    opposite_on_one_line(way, arrow(spot, edge.from), arrow(spot, edge.to))
  }

  if every edge in edges(corners) { not edge.has(spot) } { rays_agree(corners, spot, way) }
}

// So the two differ at no more points than the ring has edges, and over no length.
pub proof fn edge_grazes_once(edge: Edge, segment: Segment, first: Fraction, second: Fraction) {
  claim if edge.grazes(segment, first) and edge.grazes(segment, second) {
    not precedes(first, second)
  }

  if edge.grazes(segment, first) and edge.grazes(segment, second) and precedes(first, second) {
    leads_on_to_later_spot(edge, segment, first, second)
  }
}

// Seen from this position, the corner is on the side that the code finds it on.
pub spec fn sees_side(segment: Segment, at: Fraction, corner: Point) -> Bool {
  seen = cross(heading(segment), arrow(spot_at(segment, at), corner))
  (seen > 0) == (segment.side_of(corner) > 0) and (seen == 0) == (segment.side_of(corner) == 0)
}

pub proof fn side_is_the_same_all_along(segment: Segment, at: Fraction, corner: Point) {
  claim sees_side(segment, at, corner)
}

// A ring doesn't contain a spot that's further some way than all of its corners.
pub proof fn misses_spot_beside(corners: [Point], spot: Spot, way: Arrow) {
  require way.x != 0 or way.y != 0, every corner in corners { dot(way, arrow(spot, corner)) < 0 }
  claim not contains(corners, spot)

  prove every edge in edges(corners) { not edge.has(spot) and not edge.crosses_ray(spot, way) } by {
    edge_behind(way, arrow(spot, edge.from), arrow(spot, edge.to))
  }

  rays_agree(corners, spot, way)
}

// A check on the definition itself: a rectangle contains the ground between its sides, and no more.
pub proof fn rectangle_contains_its_ground(low: Point, high: Point, spot: Spot) {
  require low.x < high.x, low.y < high.y, spot.scale > 0
  claim contains([low, Point { x: high.x, y: low.y }, high, Point { x: low.x, y: high.y }], spot)
    == (arrow(spot, low).x <= 0 <= arrow(spot, high).x
      and arrow(spot, low).y <= 0 <= arrow(spot, high).y)
}
