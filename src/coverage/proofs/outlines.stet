// Why a shortcut changes nothing that a segment meets.
part of outlines

// A ray from the spot meets the two lists of edges alike.
spec fn look_alike(a: [Edge], b: [Edge], spot: Spot, way: Arrow) -> Bool {
  ray_crossings(a, spot, way) % 2 == ray_crossings(b, spot, way) % 2
    and (any edge in a { edge.leads_on(spot, way) }) == any edge in b { edge.leads_on(spot, way) }
}

// One chain can replace the other in any ring, as seen from anywhere on the segment.
spec fn stands_in_for(a: [Point], b: [Point], segment: Segment) -> Bool {
  a.size >= 1 and b.size >= 1 and a[a.size - 1] == b[b.size - 1] and every origin: Point {
    every at: Fraction {
      look_alike(
        edges_after(origin, a),
        edges_after(origin, b),
        spot_at(segment, at),
        heading(segment),
      )
    }
  }
}

proof fn edges_of_joined(origin: Point, first: [Point], second: [Point]) {
  require first.size >= 1
  claim edges_after(origin, first + second)
    == edges_after(origin, first) + edges_after(first[first.size - 1], second)
}

proof fn joined_look_alike(a: [Edge], b: [Edge], c: [Edge], d: [Edge], spot: Spot, way: Arrow) {
  require look_alike(a, b, spot, way), look_alike(c, d, spot, way)
  claim look_alike(a + c, b + d, spot, way)
}

proof fn halves_stand_in(a: [Point], b: [Point], c: [Point], d: [Point], segment: Segment) {
  require stands_in_for(a, b, segment), stands_in_for(c, d, segment)
  claim stands_in_for(a + c, b + d, segment)

  joint = a[a.size - 1]
  prove every origin: Point {
    every at: Fraction {
      look_alike(
        edges_after(origin, a + c),
        edges_after(origin, b + d),
        spot_at(segment, at),
        heading(segment),
      )
    }
  } by {
    edges_of_joined(origin, a, c)
    edges_of_joined(origin, b, d)  // Both chains split at the same joint.
    joined_look_alike(
      edges_after(origin, a),
      edges_after(origin, b),
      edges_after(joint, c),
      edges_after(joint, d),
      spot_at(segment, at),
      heading(segment),
    )
  }
}

// The chain and the edge between its ends make a ring, which doesn't lie over the position.
proof fn chord_looks_alike(origin: Point, corners: [Point], segment: Segment, at: Fraction) {
  require corners.size >= 1, not lies_over(corners, segment, at)
  claim look_alike(
    edges_after(origin, [corners[0], corners[corners.size - 1]]),
    edges_after(origin, corners),
    spot_at(segment, at),
    heading(segment),
  )

  (first, last, rest) = (corners[0], corners[corners.size - 1], corners[1..])
  (spot, way) = (spot_at(segment, at), heading(segment))
  (lead, chord) = (Edge { from: origin, to: first }, Edge { from: first, to: last })
  prove edges(corners) == [Edge { from: last, to: first }] + edges_after(first, rest)
  joined_look_alike([lead], [lead], [chord], edges_after(first, rest), spot, way)
}

proof fn chord_stands_in(whole: Bounds, corners: [Point], segment: Segment) {
  require corners.size >= 1, surrounds(whole, corners), not whole.touches(segment)
  claim stands_in_for([corners[0], corners[corners.size - 1]], corners, segment)

  prove every origin: Point {
    every at: Fraction {
      look_alike(
        edges_after(origin, [corners[0], corners[corners.size - 1]]),
        edges_after(origin, corners),
        spot_at(segment, at),
        heading(segment),
      )
    }
  } by {
    if lies_over(corners, segment, at) { bounds.touches_around_ring(whole, corners, segment, at) }
    chord_looks_alike(origin, corners, segment, at)
  }
}
