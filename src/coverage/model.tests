// A slow, plain model of the spec on a small grid. It calls nothing of the library's.
//
// It cuts each leg at every corner on it and wherever the line of any edge crosses it, and checks
// the middle of each part against every ticket, one by one.
import random

pub type Spot = (Int, Int)

// Utilities are numbers, and times are hours from the time of the check.
pub data PlainTicket {
  ring: List<Spot>,
  starts: Int,
  expires: Int,
  notified: List<Int>,
  responses: List<(Int, Int)>,
}

pub type PlainFault = too_early | too_late | told_nobody | awaits(utility: Int)

pub data PlainStretch { from: F64, to: F64, numbers: List<Int> }

pub data World { tickets: List<PlainTicket>, path: List<Spot> }

// On so small a grid, shared edges, trenches through corners and rings that cross are all common.
pub fn World.random(seed: Int) -> World {
  var rng = random.new(seed), all = List<PlainTicket>()
  side = rng.between(2, 16)
  for _ in 0..rng.below(30) {
    corner = (rng.below(side) - 2, rng.below(side) - 2)
    var responses = List<(Int, Int)>()
    for _ in 0..rng.below(9) { responses.push((rng.below(3), rng.between(-4, 1))) }
    corner_count = rng.between(3, 7)
    all.push(PlainTicket {
      ring: random_spots(edit rng, corner_count, corner, 6),
      starts: rng.between(-5, 1),
      expires: rng.between(0, 6),
      notified: List.filled_by(rng.below(7).ceil_div(3), utility => utility),
      responses,
    })
  }

  point_count = rng.between(2, 6)
  World { tickets: all, path: random_spots(edit rng, point_count, (0, 0), side) }
}

fn random_spots(edit rng: random.Rng, count: Int, corner: Spot, side: Int) -> List<Spot> {
  List.filled_by(count, _ => (corner.0 + rng.below(side), corner.1 + rng.below(side)))
}

pub fn World.uncovered(self) -> List<PlainStretch> {
  var stretches = List<PlainStretch>(), walked = 0.0, was_uncovered = false
  for at in 1..@path.size {
    (a, b) = (@path[at - 1], @path[at])
    if a == b { continue }

    (dx, dy) = (b.0 - a.0, b.1 - a.1)
    length = F64(dx * dx + dy * dy).sqrt()
    cuts = @cuts(a, b)
    for cut in 1..cuts.size {
      (low, high) = (cuts[cut - 1], cuts[cut])
      (part, scale) = (low.0 * high.1 + high.0 * low.1, 2 * low.1 * high.1)
      middle = (a.0 * scale + dx * part, a.1 * scale + dy * part)
      numbers = List.filled_by(@tickets.size, number => number).filter(number => {
        contains(@tickets[number].ring.map(((x, y)) => (x * scale, y * scale)), middle)
      })

      is_uncovered = not numbers.any(number => @tickets[number].faults().is_empty())
      to = walked + length * value(high)
      if is_uncovered and was_uncovered and stretches[stretches.size - 1].numbers == numbers {
        stretches[stretches.size - 1].to = to
      } else if is_uncovered {
        stretches.push(PlainStretch { from: walked + length * value(low), to, numbers })
      }

      was_uncovered = is_uncovered
    }

    walked += length
  }

  stretches
}

pub fn PlainTicket.faults(self) -> List<PlainFault> {
  var faults = List<PlainFault>()
  if @starts > 0 { faults.push(:too_early) }
  if @expires <= 0 { faults.push(:too_late) }
  if @notified.is_empty() { faults.push(:told_nobody) }
  for utility in @notified {
    if not @responses.any(((from, hour)) => from == utility and hour <= 0) {
      faults.push(:awaits(utility))
    }
  }

  faults
}

// These fractions are so small that their floats are equal only if they are.
fn value(fraction: (Int, Int)) -> F64 { F64(fraction.0) / F64(fraction.1) }

fn World.cuts(self, a: Spot, b: Spot) -> List<(Int, Int)> {
  var cuts: List<(Int, Int)> = [(0, 1), (1, 1)]
  for ticket in @tickets {
    for at, p in ticket.ring {
      q = ticket.ring[(at + 1) % ticket.ring.size]
      (near, far) = (turn(p, q, a), turn(p, q, b))
      if near * far < 0 { cuts.push((near.abs(), near.abs() + far.abs())) }
      if is_on_edge(a, b, p) { cuts.push((steps(a, p), steps(a, b))) }
    }
  }

  cuts.sort_by(value)
  cuts.dedup_by(value)
  cuts
}

fn turn(a: Spot, b: Spot, c: Spot) -> Int { (b.0 - a.0) * (c.1 - a.1) - (b.1 - a.1) * (c.0 - a.0) }

fn steps(a: Spot, b: Spot) -> Int { (b.0 - a.0).abs() + (b.1 - a.1).abs() }

fn is_on_edge(p: Spot, q: Spot, spot: Spot) -> Bool {
  turn(p, q, spot) == 0 and steps(p, spot) + steps(spot, q) == steps(p, q)
}

fn contains(ring: [Spot], spot: Spot) -> Bool {
  var is_inside = false
  for at, p in ring {
    q = ring[(at + 1) % ring.size]
    (low, high) = if p.1 <= q.1 { (p, q) } else { (q, p) }
    if is_on_edge(p, q, spot) { return true }
    if low.1 <= spot.1 < high.1 and turn(low, high, spot) > 0 { is_inside = not is_inside }
  }

  is_inside
}
