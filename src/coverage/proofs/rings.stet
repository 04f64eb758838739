// Why it doesn't matter which way a ray leaves a spot.
part of rings

// The arrow is in the wedge that turns left from due east until it reaches `way`.
spec fn in_wedge(way: Arrow, a: Arrow) -> Bool {
  if way.y > 0 { return a.y > 0 and cross(way, a) <= 0 }
  if way.y < 0 { return a.y > 0 or cross(way, a) <= 0 }
  way.x > 0 or a.y > 0 or (a.y == 0 and a.x < 0)
}

proof fn opposite_on_one_line(way: Arrow, a: Arrow, b: Arrow) {
  require way.x != 0 or way.y != 0, cross(way, a) == 0, cross(way, b) == 0
  claim cross(a, b) == 0
  claim if (dot(way, a) > 0) != (dot(way, b) > 0) { dot(a, b) <= 0 }
}

proof fn sign_of_product(a: Int, b: Int) {
  claim (a * b > 0) == ((a > 0 and b > 0) or (a < 0 and b < 0))
  claim (a * b == 0) == (a == 0 or b == 0)
}

// Two arrows that point the same way are on the same side of any line.
proof fn same_side(way: Arrow, a: Arrow, b: Arrow) {
  require cross(a, b) == 0, dot(a, b) > 0
  claim (cross(way, a) > 0) == (cross(way, b) > 0), (cross(way, a) < 0) == (cross(way, b) < 0)

  prove cross(way, a) * dot(b, b) == cross(way, b) * dot(a, b)
}

// An edge goes into or out of the wedge just when it crosses one of its two sides.
proof fn edge_and_wedge(way: Arrow, a: Arrow, b: Arrow) {
  require way.x != 0 or way.y != 0, cross(a, b) != 0 or dot(a, b) > 0
  claim (sweeps_past(way, a, b) != sweeps_past(east(), a, b))
    == (in_wedge(way, a) != in_wedge(way, b))

  if cross(a, b) == 0 {
    same_side(way, a, b)
  } else if way.y != 0 {
    // This ties the way that the edge turns to the sides that its ends are on.
    prove cross(a, b) * way.y == cross(way, b) * a.y - cross(way, a) * b.y
  }
}

proof fn path_and_wedge(origin: Point, corners: [Point], spot: Spot, way: Arrow) {
  require way.x != 0 or way.y != 0
  require every edge in edges_after(origin, corners) { not edge.has(spot) }
  claim {
    all = edges_after(origin, corners)
    ((ray_crossings(all, spot, way) + ray_crossings(all, spot, east())) % 2 == 1)
      == (in_wedge(way, arrow(spot, origin))
        != in_wedge(way, arrow(spot, corners.last() else origin)))
  }

  if corners.size > 0 {
    path_and_wedge(origin, corners[..corners.size - 1], spot, way)
    edge = edges_after(origin, corners)[corners.size - 1]
    edge_and_wedge(way, arrow(spot, edge.from), arrow(spot, edge.to))
  }
}

// A ring ends where it began, so it leaves the wedge as often as it enters.
proof fn rays_agree(corners: [Point], spot: Spot, way: Arrow) {
  require way.x != 0 or way.y != 0, every edge in edges(corners) { not edge.has(spot) }
  claim ray_crossings(edges(corners), spot, way) % 2
    == ray_crossings(edges(corners), spot, east()) % 2

  if corners.last() is some(last) { path_and_wedge(last, corners, spot, way) }
}

proof fn edge_behind(way: Arrow, a: Arrow, b: Arrow) {
  require way.x != 0 or way.y != 0, dot(way, a) < 0, dot(way, b) < 0
  claim cross(a, b) != 0 or dot(a, b) > 0
  claim not sweeps_past(way, a, b)

  (p, q, s, t, size) = (dot(way, a), dot(way, b), cross(way, a), cross(way, b), dot(way, way))
  prove cross(a, b) * size == p * t - q * s
  prove dot(a, b) * size == p * q + s * t
}

spec fn times(a: Arrow, factor: Int) -> Arrow { Arrow { x: a.x * factor, y: a.y * factor } }

spec fn minus(a: Arrow, b: Arrow) -> Arrow { Arrow { x: a.x - b.x, y: a.y - b.y } }

proof fn scaling_keeps_signs(a: Arrow, m: Int, b: Arrow, n: Int) {
  require m > 0, n > 0
  claim (cross(times(a, m), times(b, n)) == 0) == (cross(a, b) == 0)
  claim (dot(times(a, m), times(b, n)) > 0) == (dot(a, b) > 0)
}

// An edge that has two spots, which are `step` apart, runs from the first toward the second.
proof fn edge_with_two_spots(step: Arrow, a: Arrow, b: Arrow) {
  require step.x != 0 or step.y != 0, cross(a, b) == 0, dot(a, b) <= 0
  require cross(minus(a, step), minus(b, step)) == 0, dot(minus(a, step), minus(b, step)) <= 0
  claim cross(step, a) == 0, cross(step, b) == 0, (dot(step, a) > 0) != (dot(step, b) > 0)

  (side, p, q, size) = (cross(step, a), dot(step, a), dot(step, b), dot(step, step))
  prove cross(step, b) == side
  prove size > 0
  prove side * (p - q) == cross(a, b) * size
  prove p * q + side * side == dot(a, b) * size
  prove (p - size) * (q - size) + side * side == dot(minus(a, step), minus(b, step)) * size
  sign_of_product(side, p - q)
  sign_of_product(side, side)
  sign_of_product(p, q)
}

proof fn leads_on_to_later_spot(edge: Edge, segment: Segment, first: Fraction, second: Fraction) {
  require edge.has(spot_at(segment, first)), edge.has(spot_at(segment, second))
  require precedes(first, second)
  claim edge.leads_on(spot_at(segment, first), heading(segment))

  (near, far, way) = (spot_at(segment, first), spot_at(segment, second), heading(segment))
  (a, b) = (arrow(near, edge.from), arrow(near, edge.to))
  (c, d) = (arrow(far, edge.from), arrow(far, edge.to))
  apart = second.part * first.whole - first.part * second.whole
  prove times(c, first.whole) == minus(times(a, second.whole), times(way, apart))
  prove times(d, first.whole) == minus(times(b, second.whole), times(way, apart))
  scaling_keeps_signs(a, second.whole, b, second.whole)
  scaling_keeps_signs(c, first.whole, d, first.whole)
  scaling_keeps_signs(way, apart, a, second.whole)
  scaling_keeps_signs(way, apart, b, second.whole)
  edge_with_two_spots(times(way, apart), times(a, second.whole), times(b, second.whole))
}
