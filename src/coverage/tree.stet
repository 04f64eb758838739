// A bounding volume hierarchy, which finds the rectangles that a segment touches.
import ./bounds { Bounds, encloses, touches_outer }
import ./plane { Segment }

const max_leaf_size = 8

pub data Entry { bounds: Bounds, number: Int }

pub type Tree = leaf(entries: List<Entry>) | branch(bounds: Bounds, first: Tree, second: Tree)

pub spec fn Tree.has(self, entry: Entry) -> Bool {
  match self {
    :leaf(entries) => entries.has(entry)
    :branch(_, first, second) => first.has(entry) or second.has(entry)
  }
}

// Each branch's bounds enclose every entry below it.
pub spec fn Tree.is_sound(self) -> Bool {
  :branch(whole, first, second) = self else return true
  first.is_sound() and second.is_sound() and every entry: Entry {
    if @has(entry) { encloses(whole, entry.bounds) }
  }
}

// Halves the entries across their longer side, so the depth is logarithmic however they lie.
pub fn Tree.of(take entries: List<Entry>) -> Tree {
  claim every entry: Entry { result.has(entry) == (old entries).has(entry) }
  claim result.is_sound()

  if entries.size <= max_leaf_size { return :leaf(entries) }

  whole = bounds_of(entries)
  size = whole.low.step_to(whole.high)
  entries.sort_by_int(entry => {
    Bounds { low, high } = entry.bounds
    if size.x >= size.y { low.x.units + high.x.units } else { low.y.units + high.y.units }
  })

  second_half = entries.split_off(entries.size / 2)
  :branch(whole, Tree.of(entries), Tree.of(second_half))
}

fn bounds_of(entries: [Entry]) -> Bounds {
  require entries.size >= 1
  claim every entry in entries { encloses(result, entry.bounds) }

  var whole = entries[0].bounds
  for entry in entries { whole = whole.union(entry.bounds) }
  whole
}

pub fn Tree.touching(self, segment: Segment) -> List<Entry> {
  proved require @is_sound()

  // A search finds just what testing every entry would.
  claim every entry: Entry {
    result.has(entry) == (@has(entry) and entry.bounds.touches(segment))
  }

  match self {
    :leaf(entries) => entries.filter(entry => entry.bounds.touches(segment))
    :branch(whole, first, second) => {
      // Skipping a branch loses nothing, since touching an entry means touching the branch.
      prove every entry: Entry {
        if @has(entry) and entry.bounds.touches(segment) { whole.touches(segment) }
      } by {
        // The branch's bounds enclose the entry's.
        touches_outer(whole, entry.bounds, segment)
      }

      if whole.touches(segment) { first.touching(segment) + second.touching(segment) } else { [] }
    }
  }
}
