// A slow, plain model of the spec, in exact arithmetic. It calls nothing of the library's.
//
// It cuts each leg at every corner on it and wherever the line of any edge crosses it, and checks
// the middle of each part against every ticket, one by one.
import big { Integer }
import random

pub type PlainPoint = (Int, Int)

// Utilities are numbers, and times are hours from the time of the check.
pub data PlainTicket {
  ring: List<PlainPoint>,
  starts: Int,
  expires: Int,
  notified: List<Int>,
  responses: List<(Int, Int)>,
}

pub type PlainFault = too_early | too_late | told_nobody | awaits(utility: Int)

// A distance is counted in this many parts of the model's unit, and rounded outward.
pub const fineness = 1_000_000_000_000_000_000

pub data PlainStretch { from: Integer, to: Integer, numbers: List<Int> }

pub data World { tickets: List<PlainTicket>, path: List<PlainPoint> }

// On so small a grid, shared edges, trenches through corners and rings that cross are all common.
pub fn World.random(seed: Int) -> World {
  var rng = random.new(seed), all = List<PlainTicket>()
  side = rng.between(2, 16)
  for _ in 0..rng.below(30) {
    corner = (rng.below(side) - 2, rng.below(side) - 2)
    var responses = List<(Int, Int)>()
    for _ in 0..rng.below(9) { responses.push((rng.below(3), rng.between(-4, 1))) }
    corner_count = rng.between(3, 7)
    all.push(PlainTicket {
      ring: random_points(edit rng, corner_count, corner, 6),
      starts: rng.between(-5, 1),
      expires: rng.between(0, 6),
      notified: List.filled_by(rng.below(7).ceil_div(3), utility => utility),
      responses,
    })
  }

  point_count = rng.between(2, 6)
  World { tickets: all, path: random_points(edit rng, point_count, (0, 0), side) }
}

fn random_points(
  edit rng: random.Rng,
  count: Int,
  corner: PlainPoint,
  side: Int,
) -> List<PlainPoint> {
  List.filled_by(count, _ => (corner.0 + rng.below(side), corner.1 + rng.below(side)))
}

// Has a few rings of many short edges, so that a leg is near some of them and far from the rest.
pub fn World.winding(seed: Int) -> World {
  var rng = random.new(seed), world = World.random(seed)
  world.tickets.truncate(3)
  for edit ticket in world.tickets {
    step_count = rng.between(15, 90)
    ticket.ring = random_walk(edit rng, step_count)
  }

  World { ..world, path: random_walk(edit rng, 6) }
}

fn random_walk(edit rng: random.Rng, step_count: Int) -> List<PlainPoint> {
  var (x, y) = (rng.between(-4, 4), rng.between(-4, 4))
  List.filled_by(step_count, _ => {
    x = (x + rng.between(-2, 2)).clamp(-30, 30)
    y = (y + rng.between(-2, 2)).clamp(-30, 30)
    (x, y)
  })
}

pub fn World.scaled(self, factor: Int) -> World {
  World {
    tickets: @tickets.map(ticket => PlainTicket { ..ticket, ring: scaled(ticket.ring, factor) }),
    path: scaled(@path, factor),
  }
}

fn scaled(points: [PlainPoint], factor: Int) -> List<PlainPoint> {
  points.map(((x, y)) => (x * factor, y * factor))
}

// Moves some of the corners and bends by one unit, which turns shared edges into slivers and hits
// into near misses.
pub fn World.nudged(self, seed: Int) -> World {
  var rng = random.new(seed), world = copy self
  for edit ticket in world.tickets { nudge(edit rng, edit ticket.ring) }
  nudge(edit rng, edit world.path)
  world
}

fn nudge(edit rng: random.Rng, edit points: [PlainPoint]) {
  for edit point in points {
    if rng.chance(0.5) {
      point = (point.0 + rng.between(-1, 1), point.1 + rng.between(-1, 1))
    }
  }
}

const year = 365 * 24

// Moves some of the responses back to within an hour of 365 days before their ticket starts.
pub fn World.backdated(self, seed: Int) -> World {
  var rng = random.new(seed), world = copy self
  for edit ticket in world.tickets {
    for edit response in ticket.responses {
      if rng.chance(0.7) { response.1 = ticket.starts - year + rng.between(-1, 1) }
    }
  }

  world
}

pub fn World.uncovered(self) -> List<PlainStretch> {
  var stretches = List<PlainStretch>(), was_uncovered = false
  var walked_least = Integer.from_int(0), walked_most = Integer.from_int(0)
  for at in 1..@path.size {
    (a, b) = (@path[at - 1], @path[at])
    if a == b { continue }

    (least, most) = length_bounds(a, b)
    cuts = @cuts(a, b)
    for cut in 1..cuts.size {
      (low, high) = (cuts[cut - 1], cuts[cut])
      middle = Between { a, b, share: low.halfway_to(high) }
      numbers = List
        .filled_by(@tickets.size, number => number)
        .filter(number => { contains(@tickets[number].ring, middle) })

      is_uncovered = not numbers.any(number => @tickets[number].faults().is_empty())
      from = walked_least.add(low.of(least, :floor))
      to = walked_most.add(high.of(most, :ceiling))
      if is_uncovered and was_uncovered and stretches[stretches.size - 1].numbers == numbers {
        stretches[stretches.size - 1].to = to
      } else if is_uncovered {
        stretches.push(PlainStretch { from, to, numbers })
      }

      was_uncovered = is_uncovered
    }

    walked_least = walked_least.add(least)
    walked_most = walked_most.add(most)
  }

  stretches
}

fn length_bounds(a: PlainPoint, b: PlainPoint) -> (Integer, Integer) {
  dx = Integer.from_int(b.0 - a.0).mul_int(fineness)
  dy = Integer.from_int(b.1 - a.1).mul_int(fineness)
  squared = dx.mul(dx).add(dy.mul(dy))
  root = squared.magnitude.sqrt().to_integer()
  (root, if root.mul(root) == squared { root } else { root.add_int(1) })
}

pub fn PlainTicket.faults(self) -> List<PlainFault> {
  var faults = List<PlainFault>()
  if @starts > 0 { faults.push(:too_early) }
  if @expires <= 0 { faults.push(:too_late) }
  if @notified.is_empty() { faults.push(:told_nobody) }
  counted = @responses.filter(((_, hour)) => hour + year >= @starts)
  for utility in @notified {
    if not counted.any(((from, hour)) => from == utility and hour <= 0) {
      faults.push(:awaits(utility))
    }
  }

  faults
}

// How far along a leg something is.
data Share { part: Integer, whole: Integer }

fn share(part: i128, whole: i128) -> Share {
  Share { part: Integer.from_i128(part), whole: Integer.from_i128(whole) }
}

fn Share.compare(self, other: Share) -> Int {
  @part.mul(other.whole).compare(other.part.mul(@whole))
}

fn Share.halfway_to(self, other: Share) -> Share {
  Share {
    part: @part.mul(other.whole).add(other.part.mul(@whole)),
    whole: @whole.mul(other.whole).mul_int(2),
  }
}

fn Share.of(self, length: Integer, rounding: Round) -> Integer {
  length.mul(@part).div_rounded(@whole, rounding) else panic("a whole isn't 0")
}

fn World.cuts(self, a: PlainPoint, b: PlainPoint) -> List<Share> {
  var cuts: List<Share> = [share(0, 1), share(1, 1)]
  for ticket in @tickets {
    for at, p in ticket.ring {
      q = ticket.ring[(at + 1) % ticket.ring.size]
      (near, far) = (turn(p, q, a), turn(p, q, b))
      if near.sign() * far.sign() < 0 { cuts.push(share(near.abs(), near.abs() + far.abs())) }
      if turn(a, b, p) == 0 and steps(a, p) + steps(p, b) == steps(a, b) {
        cuts.push(share(steps(a, p), steps(a, b)))
      }
    }
  }

  cuts.sort_with((first, second) => first.compare(second) < 0)

  var distinct: List<Share> = [cuts[0]]
  for at in 1..cuts.size {
    if cuts[at - 1].compare(cuts[at]) < 0 { distinct.push(cuts[at]) }
  }

  distinct
}

fn turn(a: PlainPoint, b: PlainPoint, c: PlainPoint) -> i128 {
  i128(b.0 - a.0) * (c.1 - a.1) - i128(b.1 - a.1) * (c.0 - a.0)
}

fn steps(a: PlainPoint, b: PlainPoint) -> Int { (b.0 - a.0).abs() + (b.1 - a.1).abs() }

// A point that's strictly between a and b.
data Between { a: PlainPoint, b: PlainPoint, share: Share }

// Returns the sign at this point of a measure that changes evenly along any line.
fn Between.sign_of(self, measure: fn(PlainPoint) -> i128) -> Int {
  (at_a, at_b) = (measure(@a), measure(@b))
  if at_a.sign() * at_b.sign() >= 0 { return Int((at_a + at_b).sign()) }

  change = Integer.from_i128(at_b - at_a).mul(@share.part)
  Integer.from_i128(at_a).mul(@share.whole).add(change).sign()
}

// Returns the signs of how far this point is east and north of a corner.
fn Between.bearing_from(self, corner: PlainPoint) -> (Int, Int) {
  (@sign_of(end => i128(end.0 - corner.0)), @sign_of(end => i128(end.1 - corner.1)))
}

fn contains(ring: [PlainPoint], point: Between) -> Bool {
  var is_inside = false
  for at, p in ring {
    q = ring[(at + 1) % ring.size]
    (low, high) = if p.1 <= q.1 { (p, q) } else { (q, p) }
    (from_low, from_high) = (point.bearing_from(low), point.bearing_from(high))
    if from_low.1 < 0 or from_high.1 > 0 { continue }

    side = point.sign_of(end => turn(low, high, end))
    if side == 0 and from_low.0 * from_high.0 <= 0 { return true }
    if side > 0 and from_high.1 < 0 { is_inside = not is_inside }
  }

  is_inside
}
