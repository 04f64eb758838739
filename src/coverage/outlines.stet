// An index of one ring's corners, so that a segment needn't be clipped against all of its edges.
import ./bounds { Bounds, surrounds }
import ./plane { Point, Segment }
import ./rings { Arrow, Edge, Spot, edges, edges_after, heading, lies_over, ray_crossings, spot_at }
import ./spans { Fraction }

part proofs/outlines

const max_plain_size = 16

// A chain of corners is either taken as it is, or has bounds and an outline for each half. The
// corners themselves are kept by the polygon.
pub type Outline = plain | halved(bounds: Bounds, first: Outline, second: Outline)

pub spec fn Outline.fits(self, corners: [Point]) -> Bool {
  :halved(whole, first, second) = self else return true
  corners.size >= 2
    and surrounds(whole, corners)
    and first.fits(corners[..corners.size / 2])
    and second.fits(corners[corners.size / 2..])
}

pub fn Outline.of(corners: [Point]) -> Outline {
  claim result.fits(corners)

  if corners.size <= max_plain_size { return :plain }

  half = corners.size / 2
  :halved(Bounds.around(corners), Outline.of(corners[..half]), Outline.of(corners[half..]))
}

// Returns a ring with fewer corners, which lies over just the same parts of this segment.
pub fn Outline.simplify(self, corners: [Point], segment: Segment) -> List<Point> {
  proved require corners.size >= 1, @fits(corners)
  claim result.size >= 1
  claim every at: Fraction {
    lies_over(result, segment, at) == lies_over(corners, segment, at)
  }

  @shortcut(corners, segment)
}

// Where the segment misses a chain's bounds, one edge between the chain's ends does as well as the
// chain, since all the ground between the two is within those bounds.
fn Outline.shortcut(self, corners: [Point], segment: Segment) -> List<Point> {
  proved require corners.size >= 1, @fits(corners)
  claim stands_in_for(result, corners, segment)

  :halved(whole, first, second) = self else return copy corners
  if not whole.touches(segment) {
    proof chord_stands_in(whole, corners, segment)
    return [corners[0], corners[corners.size - 1]]
  }

  half = corners.size / 2
  (head, tail) = (corners[..half], corners[half..])
  (short_head, short_tail) = (first.shortcut(head, segment), second.shortcut(tail, segment))
  proof halves_stand_in(short_head, head, short_tail, tail, segment)
  short_head + short_tail
}
