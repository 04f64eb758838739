import random
import ./plane { Coordinate, Point }
import ./shapes { points, segment }

fn random_point(edit rng: random.Rng) -> Point {
  Point { x: Coordinate(rng.between(-9, 9)), y: Coordinate(rng.between(-9, 9)) }
}

test "a segment touches a rectangle at a corner or along an edge, but not from beside it" {
  square = Bounds.around(points([(0, 2), (2, 0)]))
  expect square.touches(segment((0, 4), (4, 0)))
  expect square.touches(segment((2, 9), (2, -9)))
  expect not square.touches(segment((0, 4), (4, 0.000000001)))
  expect not square.touches(segment((4, 0.000000001), (0, 4)))
  expect not square.touches(segment((3, 3), (4, 4)))
}

test "the tree finds what a scan finds" (seed: u32, count: u8) {
  var rng = random.new(seed), entries = List<Entry>()
  for number in 0..Int(count) {
    corners = [random_point(edit rng), random_point(edit rng)]
    entries.push(Entry { bounds: Bounds.around(corners), number })
  }

  tree = Tree.of(entries)
  for _ in 0..10 {
    from = random_point(edit rng)
    to = random_point(edit rng)
    if from == to { continue }

    line = Segment { from, to }
    expect tree.touching(line).sorted_by(entry => entry.number)
      == entries.filter(entry => entry.bounds.touches(line))
  }
}

// Returns how many rectangles a search for this segment has to test.
fn Tree.work(self, line: Segment) -> Int {
  match self {
    :leaf(entries) => entries.size
    :branch(whole, first, second) => {
      1 + if whole.touches(line) { first.work(line) + second.work(line) } else { 0 }
    }
  }
}

const rows = 4000

type Ends = even | ragged | staggered
type Company = alone | lots | crossing_roads | far_off_tickets

// Returns the corners of a stack of strips, each 10 wide, and of some other tickets.
fn stack(edit rng: random.Rng, ends: Ends, company: Company) -> List<[(Int, Int); 2]> {
  (length, top) = (10 << rng.below(24), 10 * rows)
  strips = List.filled_by(rows, row => {
    (west, east) = (rng.below(length), rng.below(length))
    match ends {
      :even => [(0, 10 * row), (length, 10 * row + 10)]
      :ragged => [(-west, 10 * row), (10 + east, 10 * row + 10)]
      :staggered => [(-west, 10 * row), (10 + length - west, 10 * row + 10)]
    }
  })

  others = List.filled_by(if company is :alone { 0 } else { rows / 10 }, _ => {
    (x, y) = (rng.between(-length, length) + rng.between(-top, top), rng.below(top))
    match company {
      :crossing_roads => [(x, -rng.below(top)), (x + 10, top + y)]
      :far_off_tickets => [(x + 500_000_000, y * 10_000), (x + 500_000_010, y * 10_000 + 10)]
      else => [(x, y), (x + 10, y + 10)]
    }
  })

  strips + others
}

test "a short leg is tested against few of a stack's strips, in any order" (seed: u32) {
  var rng = random.new(seed)
  var all = stack(edit rng, Ends.all[rng.below(3)], Company.all[rng.below(4)])
  if rng.chance(0.8) { rng.shuffle(edit all) }

  is_swapped = rng.chance(0.5)
  tree = Tree.of(List.filled_by(all.size, number => {
    Entry { bounds: Bounds.around(all[number].map(pair => placed(pair, is_swapped))), number }
  }))

  legs = List.filled_by(100, _ => {
    y = rng.below(10 * rows)
    Segment { from: placed((5, y), is_swapped), to: placed((6, y + 10), is_swapped) }
  })

  expect legs.sum(leg => tree.work(leg)) / legs.size <= rows / 10
}

fn placed(pair: (Int, Int), is_swapped: Bool) -> Point {
  (x, y) = if is_swapped { (pair.1, pair.0) } else { pair }
  Point { x: Coordinate(x), y: Coordinate(y) }
}
