// The area of a ticket, and the parts of a segment that lie in it.
import ./plane { Point, Segment }
import ./rings {
  Edge, arrow, cross, dot, edges, heading, lies_over, ray_crossings, sees_side, spot_at,
}
import ./spans { Fraction, Span, any_holds, holds, precedes }

// One ring of corners, in either direction. A point is in the polygon if it's on the ring, or if a
// ray from it crosses the ring an odd number of times.
pub type Polygon { pub readonly corners: List<Point> } where corners.size >= 1

// Returns none if all the corners are on one line. The last corner may repeat the first.
pub fn Polygon.of(take corners: List<Point>) -> Polygon? {
  claim if result is some(polygon) { polygon.corners == old corners }
  claim (result is none) == every from in old corners {
    every to in old corners {
      every corner in old corners { from == to or Segment { from, to }.side_of(corner) == 0 }
    }
  }

  from = try corners.first()
  to = try corners.first_where(corner => corner != from)
  line = Segment { from, to }
  if corners.all(corner => line.side_of(corner) == 0) { return none }

  Polygon { corners }
}

// Returns the parts of the segment that are in the ring. They may overlap, and are in no order.
// A point where the two only touch has no length, and is left out.
internal fn clip(corners: [Point], segment: Segment) -> List<Span> {
  require corners.size >= 1
  claim every at: Fraction {
    if precedes(at, spans.end) { any_holds(result, at) == lies_over(corners, segment, at) }
  }

  claim every span in result { precedes(span.from, span.to) }

  var inside = List<Span>(), crossings = List<Fraction>()
  var previous = corners[corners.size - 1]
  var previous_side = segment.side_of(previous)
  spec first_side = previous_side
  for done, corner in corners {
    invariant previous == corners[if done == 0 { corners.size - 1 } else { done - 1 }]
    invariant previous_side == segment.side_of(previous)
    invariant (crossings.size % 2 == 0) == ((previous_side > 0) == (first_side > 0))
    invariant every at: Fraction {
      if precedes(at, spans.end) {
        any_holds(inside, at) == any edge in edges(corners)[..done] {
          edge.leads_on(spot_at(segment, at), heading(segment))
        }
      }
    }

    invariant every at: Fraction {
      if precedes(at, spans.end) {
        spans.count_after(crossings, at)
          == ray_crossings(edges(corners)[..done], spot_at(segment, at), heading(segment))
      }
    }

    side = segment.side_of(corner)
    prove edges(corners)[done] == Edge { from: previous, to: corner }
    prove every at: Fraction {
      sees_side(segment, at, previous) and sees_side(segment, at, corner)
    } by {
      // So the sides that the code finds once are those that a ray from any position sees.
      rings.side_is_the_same_all_along(segment, at, previous)
      rings.side_is_the_same_all_along(segment, at, corner)
    }

    // A corner on the line counts as being to its right, as if the line lay a hair to the left. So
    // no corner is a special case, and all that's lost is the edges along the line itself.
    if previous_side > 0 and side <= 0 {
      crossings.push(crossing(segment, previous, corner))
    } else if side > 0 and previous_side <= 0 {
      crossings.push(crossing(segment, corner, previous))
    } else if side == 0 and previous_side == 0 {
      inside.push(span_along(segment, previous, corner))
    }

    previous = corner
    previous_side = side
  }

  // The whole line begins outside the polygon, so it enters and leaves by turns.
  inside += spans.between_pairs(crossings)
  inside.retain(span => span.from.is_before(span.to))
  inside
}

// Returns where an edge crosses the segment's line, or the segment's end if that's beyond it.
fn crossing(segment: Segment, left: Point, right: Point) -> Fraction {
  proved require segment.side_of(left) > 0 >= segment.side_of(right)
  claim never panics

  // Unless it's at an end of the segment, the crossing is exactly on the edge's line.
  claim if 0 < result.part < result.whole {
    line = Segment { from: right, to: left }
    line.side_of(segment.from) * (result.whole - result.part)
        + line.side_of(segment.to) * result.part
      == 0
  }

  claim every at: Fraction {
    if precedes(at, spans.end) {
      precedes(at, result)
        == (cross(arrow(spot_at(segment, at), right), arrow(spot_at(segment, at), left)) > 0)
    }
  }

  edge = right.step_to(left)
  Fraction.nearest(segment.from.step_to(right).cross(edge), segment.direction().cross(edge))
}

// Returns the part of the segment that's between two points on its line.
fn span_along(segment: Segment, first: Point, second: Point) -> Span {
  claim every at: Fraction {
    if precedes(at, spans.end) {
      (spot, way) = (spot_at(segment, at), heading(segment))
      holds(result, at)
        == ((dot(way, arrow(spot, first)) > 0) != (dot(way, arrow(spot, second)) > 0))
    }
  }

  a = position_along(segment, first)
  b = position_along(segment, second)
  Span { from: spans.earlier(a, b), to: spans.later(a, b) }
}

fn position_along(segment: Segment, point: Point) -> Fraction {
  claim never panics
  claim every at: Fraction {
    if precedes(at, spans.end) {
      precedes(at, result) == (dot(heading(segment), arrow(spot_at(segment, at), point)) > 0)
    }
  }

  direction = segment.direction()
  Fraction.nearest(segment.from.step_to(point).dot(direction), direction.dot(direction))
}
