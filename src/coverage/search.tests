// Compares the index's answer with a scan of every ticket, and with the model's.
import big { Integer }
import ./model { World }
import ./samples { now }
import ./shapes { points }
import ./worlds { make_real, on_grid, real_reason }

// Returns an index that checks every edge of every ticket, since each has a plain outline and the
// whole map for its bounds.
fn scanning(take all: List<Ticket>) -> Index {
  far: Coordinate = 1_000_000_000
  whole_map = Bounds.around(points([(-far, -far), (far, far)]))
  entries = List.filled_by(all.size, number => Entry { bounds: whole_map, number })
  Index { outlines: all.map(_ => Outline.plain), tickets: all, tree: :leaf(entries) }
}

fn in_model_parts(distance: Distance) -> Integer {
  Integer.from_int(distance.units).mul_int(model.fineness)
}

// A distance is rounded outward by up to a billionth, and a billionth of that for each leg.
fn is_rounding(excess: Integer, trench: Trench) -> Bool {
  most = model.fineness + model.fineness / 1_000_000_000 * trench.legs.size
  excess.sign() >= 0 and excess.compare(Integer.from_int(most)) < 0
}

fn expect_model_answer(take world: World) {
  (index, trench) = make_real(edit world) else return
  stretches = index.uncovered(trench, now)
  expect stretches == scanning(index.tickets).uncovered(trench, now)

  expected = world.uncovered()
  expect stretches.size == expected.size
  for at, stretch in stretches {
    expect stretch.from < stretch.to
    expect is_rounding(expected[at].from.sub(in_model_parts(stretch.from)), trench)
    expect is_rounding(in_model_parts(stretch.to).sub(expected[at].to), trench)
    expect stretch.reason == real_reason(world, expected[at].numbers)
  }
}

test "index, scan and model agree on small, crowded maps" (seed: u32) {
  expect_model_answer(on_grid(seed, 1))
}

test "index, scan and model agree on a map that's nearly as large as coordinates allow" (
  seed: u32,
) {
  expect_model_answer(on_grid(seed, 55_555_555.123456789))
}

test "index, scan and model agree on a fixed thousand worlds" {
  for seed in 0..1000 { expect_model_answer(on_grid(seed, 0.1)) }
}

test "index, scan and model agree where a trench runs along a spike and past its tip" {
  expect_model_answer(on_grid(each(2523, 64257), each(1, 55_555_555.123456789)))
}

test "index, scan and model agree where corners miss by a billionth" (seed: u32, nudges: u32) {
  unit: Distance = each(0.000000003, 1, 55_555_555.123456789)
  expect_model_answer(on_grid(seed, unit).nudged(nudges))
}

test "index, scan and model agree on a fixed five hundred worlds of near misses" {
  for seed in 0..500 {
    expect_model_answer(on_grid(seed, 55_555_555.123456789).nudged(seed))
  }
}

test "index, scan and model agree where responses are about a year older than their tickets" (
  seed: u32,
  ages: u32,
) {
  expect_model_answer(on_grid(seed, 1).backdated(ages))
}

test "index, scan and model agree on rings of many corners" (seed: u32, nudges: u32) {
  world = World.winding(seed).scaled(each(3, 25_000_000_123_456_789))
  expect_model_answer(if each(true, false) { world.nudged(nudges) } else { world })
}

test "index, scan and model agree on a fixed two hundred worlds of rings with many corners" {
  for seed in 0..200 {
    expect_model_answer(World.winding(seed).scaled(1_000_000_000))
  }
}
