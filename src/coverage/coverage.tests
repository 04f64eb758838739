import big { Integer }
import ./model { PlainTicket, Spot, World }
import ./shapes { Pair, notched, points, polygon, rectangle }

const now = Moment.from_seconds(1_800_000_000)

fn valid(id: Str, take area: Polygon) -> Ticket {
  responses = [Response { utility: "gas", received: now - 2h }]
  Ticket { id, area, starts: now - 1h, expires: now + 1h, notified: ["gas"], responses }
}

fn expired(id: Str, take area: Polygon) -> Ticket { Ticket { ..valid(id, area), expires: now } }

fn uncovered(take all: List<Ticket>, path: [Pair]) -> List<Stretch> {
  Index.of(all).uncovered(Trench.through(points(path)), now)
}

fn bare(from: Distance, to: Distance) -> Stretch { Stretch { from, to, reason: :no_ticket } }

test "with no tickets, the whole trench is one stretch" {
  expect uncovered([], [(0, 0), (3, 4), (3, 9)]) == [bare(0, 10)]
}

test "tickets that share a slanted edge leave no gap, even if only one has a corner on it" {
  west = valid("west", polygon([(0, 0), (0.3, 0), (0.9, 2.1), (0, 2.1)]))
  east = valid("east", polygon([(0.3, 0), (0.5, 0.7), (0.9, 2.1), (2, 2.1), (2, 0)]))
  expect uncovered([west, east], [(0.1, 0.1), (1.9, 0.8), (0.1, 1.7)]).is_empty()
}

test "a gap of a billionth between two tickets is reported" {
  west = valid("west", rectangle((0, 0), (5, 9)))
  east = valid("east", rectangle((5.000000001, 0), (9, 9)))
  expect uncovered([west, east], [(0, 1), (9, 1)]) == [bare(5, 5.000000001)]
}

test "a gap far thinner than a billionth is reported, and has a length" {
  // The wedge between these is 10^-27 wide where the trench crosses it.
  west = valid("west", polygon([(-9, 0), (0, 0), (0, 1_000_000_000)]))
  east = valid("east", polygon([(9, 0), (0, 0), (0.000000001, 1_000_000_000)]))
  expect uncovered([west, east], [(-1, 0.000000001), (1, 0.000000001)]) == [bare(1, 1.000000001)]
  expect uncovered([west, east], [(-1, 0), (1, 0)]).is_empty()
}

test "an edge gives cover even with no ground beside it" {
  bent = valid("bent", polygon([(0, 0), (3, 4), (6, 0), (3, 4)]))
  expect uncovered([bent], [(0, 0), (3, 4), (6, 0), (0, 0)]) == [bare(10, 16)]
}

test "a trench that doubles back over a notch is uncovered twice" {
  expect uncovered([valid("U", notched())], [(1, 5), (9, 5), (1, 5)]) == [bare(3, 5), bare(11, 13)]
}

test "a stretch isn't cut by a ticket that it only touches" {
  expect uncovered([valid("A", rectangle((3, 4), (9, 9)))], [(0, 0), (3, 4), (6, 0)])
    == [bare(0, 10)]
}

test "stretches aren't joined across a covered leg" {
  top = valid("top", rectangle((0, 5), (5, 9)))
  expect uncovered([top], [(0, 0), (0, 5), (5, 5), (5, 0)]) == [bare(0, 5), bare(10, 15)]
}

test "a gap is cut where its reason changes" {
  all = [
    valid("good", rectangle((0, 0), (2, 9))),
    expired("old", rectangle((1, 0), (5, 9))),
    Ticket { ..valid("new", rectangle((4, 0), (7, 9))), responses: [] },
  ]
  lapsed = InvalidTicket { id: "old", faults: [:expired(now)] }
  waiting = InvalidTicket { id: "new", faults: [:no_response("gas")] }
  expect uncovered(all, [(0, 1), (9, 1)]) == [
    Stretch { from: 2, to: 4, reason: :invalid_tickets([lapsed]) },
    Stretch { from: 4, to: 5, reason: :invalid_tickets([lapsed, waiting]) },
    Stretch { from: 5, to: 7, reason: :invalid_tickets([waiting]) },
    bare(7, 9),
  ]
}

test "two tickets with one id are refused" {
  expect Index.of([valid("A", notched()), expired("A", notched())]) fails DuplicateId { id: "A" }
}

type Blank = Char where it is ' ' | '\t' | '\n' | '\r'

data Padding { before: List<Blank>, after: List<Blank> }

fn Padding.around(self, id: Str) -> Text {
  @before.map(blank => "{blank}").join("") + id + @after.map(blank => "{blank}").join("")
}

test "ids that differ only by blanks at their ends are refused, whatever the place and time" (
  stem: Text,
  first: Padding,
  second: Padding,
) {
  id = second.around(stem)
  all = [
    valid(first.around(stem), notched()),
    valid("not {stem}.", notched()),
    expired(id, rectangle((50, 50), (60, 60))),
  ]
  expect Index.of(all) fails DuplicateId { id }
}

test "any other difference makes two ids, and they're kept as they were given" {
  other = each("a 1", "A1", "A  1", "A\t1", "A 1\u{b}", "\u{c}A 1", "A 1\u{a0}", "\u{0}A 1")
  ids: List<Text> = [" A 1\n", "\t{other} "]
  expect Index.of(ids.map(id => valid(id, notched()))).tickets.map(ticket => ticket.id) == ids
}

test "a blank name is refused, wherever it is among the tickets and their names" {
  var all = ["A", "B", "C"].map(id => valid(id, notched()))
  number = each(0..3)
  all[number].notified.insert(each(0, 1), each("", " ", "\t", "\n", "\r", "\r\n \t "))
  id = all[number].id
  expect Index.of(all) fails BlankUtility { id }
}

test "no other kind of space makes a name blank" {
  utility = each("\u{b}", "\u{c}", "\u{a0}", "\u{200b}", "\u{3000}", " a ")
  responses = [Response { utility, received: now }]
  ticket = Ticket { ..valid("A", notched()), notified: [utility], responses }
  expect uncovered([ticket], [(0, 1), (9, 1)]).is_empty()
}

// The model's unit is a billionth of the map's.
fn real_points(spots: [Spot]) -> List<Point> {
  spots.map(((x, y)) => Point { x: Coordinate.units(x), y: Coordinate.units(y) })
}

fn real_ticket(number: Int, plain: PlainTicket) -> Ticket {
  Ticket {
    id: "{number}",
    area: Polygon.of(real_points(plain.ring)) else panic("flat rings were dropped"),
    starts: now + 1h * plain.starts,
    expires: now + 1h * plain.expires,
    notified: plain.notified.map(utility => "{utility}"),
    responses: plain.responses.map(((utility, hour)) => {
      Response { utility: "{utility}", received: now + 1h * hour }
    }),
  }
}

fn real_reason(world: World, numbers: [Int]) -> Reason {
  if numbers.is_empty() { return :no_ticket }

  :invalid_tickets(numbers.map(number => {
    plain = world.tickets[number]
    faults = plain.faults().map(fault => match fault {
      :too_early => Fault.not_started(now + 1h * plain.starts)
      :too_late => Fault.expired(now + 1h * plain.expires)
      :told_nobody => Fault.nobody_notified
      :awaits(utility) => Fault.no_response("{utility}")
    })

    InvalidTicket { id: "{number}", faults }
  }))
}

// `unit` is the size of the grid's squares on the map.
fn on_grid(seed: Int, unit: Distance) -> World { World.random(seed).scaled(unit.units) }

// Returns an index that checks every edge of every ticket, since each has a plain outline and the
// whole map for its bounds.
fn scanning(take all: List<Ticket>) -> Index {
  far: Coordinate = 1_000_000_000
  whole_map = Bounds.around(points([(-far, -far), (far, far)]))
  entries = List.filled_by(all.size, number => Entry { bounds: whole_map, number })
  Index { outlines: all.map(_ => Outline.plain), tickets: all, tree: :leaf(entries) }
}

fn in_model_parts(distance: Distance) -> Integer {
  Integer.from_int(distance.units).mul_int(model.fineness)
}

// A distance is rounded outward by up to a billionth, and a billionth of that for each leg.
fn is_rounding(excess: Integer, trench: Trench) -> Bool {
  most = model.fineness + model.fineness / 1_000_000_000 * trench.legs.size
  excess.sign() >= 0 and excess.compare(Integer.from_int(most)) < 0
}

// Drops the world's flat rings, and returns none if its trench has no length.
fn make_real(edit world: World) -> (Index, Trench)? {
  world.tickets.retain(plain => Polygon.of(real_points(plain.ring)) is not none)
  if world.path.all(spot => spot == world.path[0]) { return none }

  numbers = List.filled_by(world.tickets.size, number => number)
  index = Index.of(numbers.map(number => real_ticket(number, world.tickets[number])))
  (index, Trench.through(real_points(world.path)))
}

fn expect_model_answer(take world: World) {
  (index, trench) = make_real(edit world) else return
  stretches = index.uncovered(trench, now)
  expect stretches == scanning(index.tickets).uncovered(trench, now)

  expected = world.uncovered()
  expect stretches.size == expected.size
  for at, stretch in stretches {
    expect stretch.from < stretch.to
    expect is_rounding(expected[at].from.sub(in_model_parts(stretch.from)), trench)
    expect is_rounding(in_model_parts(stretch.to).sub(expected[at].to), trench)
    expect stretch.reason == real_reason(world, expected[at].numbers)
  }
}

test "the index, a scan of every ticket and the model agree" (seed: u32) {
  expect_model_answer(on_grid(seed, 1))
}

test "they agree on a map that's nearly as large as coordinates allow" (seed: u32) {
  expect_model_answer(on_grid(seed, 55_555_555.123456789))
}

test "they agree on a fixed thousand worlds" {
  for seed in 0..1000 { expect_model_answer(on_grid(seed, 0.1)) }
}

test "they agree where a trench runs along a spike and past its tip" {
  expect_model_answer(on_grid(each(2523, 64257), each(1, 55_555_555.123456789)))
}

test "they agree where corners miss by a billionth" (seed: u32, nudges: u32) {
  unit: Distance = each(0.000000003, 1, 55_555_555.123456789)
  expect_model_answer(on_grid(seed, unit).nudged(nudges))
}

test "they agree on a fixed five hundred worlds of near misses" {
  for seed in 0..500 {
    expect_model_answer(on_grid(seed, 55_555_555.123456789).nudged(seed))
  }
}

test "they agree where responses are about a year older than their tickets" (seed: u32, ages: u32) {
  expect_model_answer(on_grid(seed, 1).backdated(ages))
}

test "they agree on rings of many corners" (seed: u32, nudges: u32) {
  world = World.winding(seed).scaled(each(3, 25_000_000_123_456_789))
  expect_model_answer(if each(true, false) { world.nudged(nudges) } else { world })
}

test "they agree on a fixed two hundred worlds of such rings" {
  for seed in 0..200 {
    expect_model_answer(World.winding(seed).scaled(1_000_000_000))
  }
}
