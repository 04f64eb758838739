import ./shapes { Pair, notched, points, polygon, rectangle }

// Lists the parts of a segment that are outside the polygon, in percent of its length.
fn outside(area: Polygon, from: Pair, to: Pair) -> Text {
  gaps = spans.gaps_between(clip(area.corners, shapes.segment(from, to)))
  gaps.map(gap => "{percent(gap.from)}-{percent(gap.to)}").join(" ")
}

fn percent(at: Fraction) -> i128 { i128(100).mul_div(at.part, at.whole, :floor) else never }

test "a segment is inside, across or outside a square" {
  square = rectangle((0, 0), (10, 10))
  expect outside(square, (1, 1), (9, 8)) == ""
  expect outside(square, (-5, 5), (15, 5)) == "0-25 75-100"
  expect outside(square, (11, 5), (20, 5)) == "0-100"
}

test "every edge counts as inside, in both directions" {
  area = notched()
  for at, a in area.corners {
    b = area.corners[(at + 1) % area.corners.size]
    expect outside(area, (a.x, a.y), (b.x, b.y)) == ""
    expect outside(area, (b.x, b.y), (a.x, a.y)) == ""
  }
}

test "a segment leaves a concave polygon and reenters" {
  expect outside(notched(), (0, 5), (10, 5)) == "40-60"
  expect outside(notched(), (0, 10), (10, 10)) == "40-60"
  expect outside(notched(), (0, 3), (10, 3)) == ""
  expect outside(notched(), (0, 3.000000001), (10, 3)) == "40-60"
}

test "a segment passes through corners, or only touches one" {
  diamond = polygon([(0, 5), (5, 0), (10, 5), (5, 10), (0, 5)])
  expect outside(diamond, (-5, 5), (15, 5)) == "0-25 75-100"
  expect outside(diamond, (0, 0), (10, 0)) == "0-100"
  expect outside(diamond, (0, 10), (10, 10)) == "0-100"
}

test "a spike with no width is an edge like any other" {
  spiked = polygon([(0, 0), (8, 0), (4, 0), (0, 4)])
  expect outside(spiked, (0, 0), (10, 0)) == "80-100"
  expect outside(spiked, (6, -1), (6, 1)) == "0-100"
}

test "ground that a ring goes around twice is outside it" {
  star = polygon([(0, 6), (10, 6), (2, 0), (5, 10), (8, 0)])
  expect outside(star, (5, 4), (5, 8)) == "0-50"
}

test "the largest coordinates don't overflow" {
  far: plane.Coordinate = 1_000_000_000
  half = polygon([(-far, far), (far, -far), (far, far)])
  expect outside(half, (-far, -far), (far, far)) == "0-50"
  expect outside(half, (-far, far), (far, -far)) == ""
}

test "corners that are all on one line aren't a polygon" {
  expect Polygon.of([]) is none
  expect Polygon.of(points([(1, 1), (1, 1), (1, 1)])) is none
  expect Polygon.of(points([(0, 0), (0, 0), (1, 2), (3, 6)])) is none
}
