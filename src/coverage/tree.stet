// A bounding volume hierarchy, which finds the rectangles that a segment touches.
import ./bounds { Bounds, encloses, touches_outer }
import ./plane { Segment, Vector }

const max_leaf_size = 8

pub data Entry { bounds: Bounds, number: Int }

pub type Tree = leaf(entries: List<Entry>) | branch(bounds: Bounds, first: Tree, second: Tree)

pub spec fn Tree.has(self, entry: Entry) -> Bool {
  match self {
    :leaf(entries) => entries.has(entry)
    :branch(_, first, second) => first.has(entry) or second.has(entry)
  }
}

// Each branch's bounds enclose every entry below it.
pub spec fn Tree.is_sound(self) -> Bool {
  :branch(whole, first, second) = self else return true
  first.is_sound() and second.is_sound() and every entry: Entry {
    if @has(entry) { encloses(whole, entry.bounds) }
  }
}

// Each shape of entry gets a branch of its own. A branch that mixed wide entries with tall ones
// would be mostly empty ground, and a search couldn't skip it.
pub fn Tree.of(take entries: List<Entry>) -> Tree {
  claim every entry: Entry { result.has(entry) == (old entries).has(entry) }
  claim result.is_sound()

  if entries.size <= max_leaf_size { return :leaf(entries) }

  shape = entries[0].shape()
  others = entries.filter(entry => entry.shape() != shape)
  if others.is_empty() { return halve(entries, shape) }

  whole = bounds_of(entries)
  entries.retain(entry => entry.shape() == shape)
  :branch(whole, halve(entries, shape), Tree.of(others))
}

// Returns the entry's rough proportions, such as 256 by 1. Most tickets are 1 by 1.
fn Entry.shape(self) -> Vector {
  size = @bounds.low.step_to(@bounds.high)
  Vector { x: times_longer(size.x, size.y), y: times_longer(size.y, size.x) }
}

// Returns how many times longer one side is than another, rounded down to a power of 16, or else 1.
fn times_longer(side: Int, other: Int) -> Int {
  if side / 16 > other { 16 * times_longer(side / 16, other) } else { 1 }
}

// Halves the entries across their longer side, so the depth is logarithmic however they lie. Sides
// are measured against the entries' shape, since a stack of long strips can be wider than it's tall
// and still only come apart into a top and a bottom.
fn halve(take entries: List<Entry>, shape: Vector) -> Tree {
  claim every entry: Entry { result.has(entry) == (old entries).has(entry) }
  claim result.is_sound()

  if entries.size <= max_leaf_size { return :leaf(entries) }

  whole = bounds_of(entries)
  is_wide = whole.low.step_to(whole.high).cross(shape) >= 0
  entries.sort_by_int(entry => {
    Bounds { low, high } = entry.bounds
    if is_wide { low.x.units + high.x.units } else { low.y.units + high.y.units }
  })

  second_half = entries.split_off(entries.size / 2)
  :branch(whole, halve(entries, shape), halve(second_half, shape))
}

fn bounds_of(entries: [Entry]) -> Bounds {
  require entries.size >= 1
  claim every entry in entries { encloses(result, entry.bounds) }

  var whole = entries[0].bounds
  for entry in entries { whole = whole.union(entry.bounds) }
  whole
}

pub fn Tree.touching(self, segment: Segment) -> List<Entry> {
  proved require @is_sound()

  // A search finds just what testing every entry would.
  claim every entry: Entry {
    result.has(entry) == (@has(entry) and entry.bounds.touches(segment))
  }

  match self {
    :leaf(entries) => entries.filter(entry => entry.bounds.touches(segment))
    :branch(whole, first, second) => {
      // Skipping a branch loses nothing, since touching an entry means touching the branch.
      prove every entry: Entry {
        if @has(entry) and entry.bounds.touches(segment) { whole.touches(segment) }
      } by {
        // The branch's bounds enclose the entry's.
        touches_outer(whole, entry.bounds, segment)
      }

      if whole.touches(segment) { first.touching(segment) + second.touching(segment) } else { [] }
    }
  }
}
