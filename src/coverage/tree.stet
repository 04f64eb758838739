// A bounding volume hierarchy, which finds the rectangles that a segment touches.
import ./bounds { Bounds }
import ./plane { Segment }

const max_leaf_size = 8

pub data Entry { bounds: Bounds, number: Int }

// A branch's bounds enclose every entry below it.
pub type Tree = leaf(entries: List<Entry>) | branch(bounds: Bounds, first: Tree, second: Tree)

// Halves the entries across their longer side, so the depth is logarithmic however they lie.
pub fn Tree.of(take entries: List<Entry>) -> Tree {
  if entries.size <= max_leaf_size { return :leaf(entries) }

  whole = bounds_of(entries)
  size = whole.low.step_to(whole.high)
  entries.sort_by_int(entry => {
    Bounds { low, high } = entry.bounds
    if size.x >= size.y { low.x.units + high.x.units } else { low.y.units + high.y.units }
  })

  second_half = entries.split_off(entries.size / 2)
  :branch(whole, Tree.of(entries), Tree.of(second_half))
}

fn bounds_of(entries: [Entry]) -> Bounds {
  require entries.size >= 1

  var whole = entries[0].bounds
  for entry in entries { whole = whole.union(entry.bounds) }
  whole
}

pub fn Tree.touching(self, segment: Segment) -> List<Entry> {
  match self {
    :leaf(entries) => entries.filter(entry => entry.bounds.touches(segment))
    :branch(whole, first, second) => {
      if whole.touches(segment) { first.touching(segment) + second.touching(segment) } else { [] }
    }
  }
}
