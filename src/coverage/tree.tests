import random
import ./plane { Coordinate, Point }
import ./shapes { points, segment }

fn random_point(edit rng: random.Rng) -> Point {
  Point { x: Coordinate(rng.between(-9, 9)), y: Coordinate(rng.between(-9, 9)) }
}

test "a segment touches a rectangle at a corner or along an edge, but not from beside it" {
  square = Bounds.around(points([(0, 2), (2, 0)]))
  expect square.touches(segment((0, 4), (4, 0)))
  expect square.touches(segment((2, 9), (2, -9)))
  expect not square.touches(segment((0, 4), (4, 0.000000001)))
  expect not square.touches(segment((4, 0.000000001), (0, 4)))
  expect not square.touches(segment((3, 3), (4, 4)))
}

test "the tree finds what a scan finds" (seed: u32, count: u8) {
  var rng = random.new(seed), entries = List<Entry>()
  for number in 0..Int(count) {
    corners = [random_point(edit rng), random_point(edit rng)]
    entries.push(Entry { bounds: Bounds.around(corners), number })
  }

  tree = Tree.of(entries)
  for _ in 0..10 {
    from = random_point(edit rng)
    to = random_point(edit rng)
    if from == to { continue }

    line = Segment { from, to }
    expect tree.touching(line).sorted_by(entry => entry.number)
      == entries.filter(entry => entry.bounds.touches(line))
  }
}
