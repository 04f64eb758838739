// Checks whether a planned trench lies wholly within valid utility locate tickets.
//
// Build an `Index` of the tickets once, and then ask it for the `uncovered` stretches of any trench
// at any time.

pub module

import ./bounds { Bounds, surrounds }
import ./pieces { Overlay, Piece, any_piece_holds, is_overlaid }
import ./plane { Segment }
import ./polygons
import ./rings { contains, lies_over, spot_at }
import ./runs { Run, any_run_holds }
import ./spans { Fraction, Span, any_holds, holds, precedes }
import ./tickets
import ./tree { Entry, Tree }
import ./trenches { Place, comes_before }

part proofs/coverage

pub type Coordinate = plane.Coordinate
pub type Point = plane.Point
pub type Polygon = polygons.Polygon
pub type Response = tickets.Response
pub type Ticket = tickets.Ticket
pub type Fault = tickets.Fault
pub type Distance = trenches.Distance
pub type Trench = trenches.Trench
pub type TrenchError = trenches.TrenchError

// A part of a trench that no valid ticket covers. `from` is rounded down and `to` is rounded up.
pub data Stretch { from: Distance, to: Distance, reason: Reason }

pub type Reason = no_ticket | invalid_tickets(List<InvalidTicket>)

pub Reason is Shown {
  fn text(self) -> Text {
    match self {
      :no_ticket => "no ticket"
      :invalid_tickets(all) => all.map(ticket => ticket.text()).join(", ")
    }
  }
}

pub data InvalidTicket { id: Text, faults: List<Fault> }

pub InvalidTicket is Shown {
  fn text(self) -> Text {
    faults = @faults.map(fault => fault.text()).join("; ")
    "ticket {@id} ({faults})"
  }
}

pub data DuplicateId { id: Text }

pub DuplicateId is Shown {
  fn text(self) -> Text { "two tickets have the id {@id}" }
}

// A ticket's number is its position in `tickets`.
pub type Index { tickets: List<Ticket>, tree: Tree }
  claim @tree.is_sound()
  claim every entry: Entry {
    if @tree.has(entry) { 0 <= entry.number < @tickets.size }
  }
  // The tree has every ticket, under bounds that enclose it.
  claim every number, ticket in @tickets {
    any entry: Entry {
      @tree.has(entry) and entry.number == number and surrounds(entry.bounds, ticket.area.corners)
    }
  }

spec fn has_distinct_ids(all: [Ticket]) -> Bool {
  every j in 0..all.size {
    every i in 0..j { all[i].id != all[j].id }
  }
}

// Two tickets with one id are refused, since a stale copy could cover what the real one doesn't.
pub fn Index.of(take all: List<Ticket>) -> Index fails DuplicateId {
  claim if succeeds { identical(result.tickets, old all) }
  claim succeeds == has_distinct_ids(old all)

  var ids = Set<Text>(), entries = List<Entry>()
  for number, ticket in all {
    invariant every id in ids {
      any i in 0..number { all[i].id == id }
    }

    invariant every i in 0..number { ids.has(all[i].id) }
    invariant has_distinct_ids(all[..number])
    invariant entries.size == number
    invariant every i, entry in entries {
      entry.number == i and surrounds(entry.bounds, all[i].area.corners)
    }

    if ids.has(ticket.id) { fail DuplicateId { id: ticket.id } }
    ids.add(ticket.id)
    entries.push(Entry { bounds: Bounds.around(ticket.area.corners), number })
  }

  Index { tickets: all, tree: Tree.of(entries) }
}

// The ground at this position is inside some valid ticket.
spec fn Index.covers(self, segment: Segment, position: Fraction, at: Moment) -> Bool {
  any ticket in @tickets {
    tickets.is_valid(ticket, at) and contains(ticket.area.corners, spot_at(segment, position))
  }
}

spec fn Index.covers_all(self, legs: [trenches.Leg], at: Moment) -> Bool {
  every leg in legs {
    every position: Fraction {
      if precedes(position, spans.end) { @covers(leg.segment, position, at) }
    }
  }
}

// Returns the stretches that no valid ticket covers, in order. The trench is wholly covered if
// there are none. A stretch runs on around bends, and ends where cover begins or its reason
// changes.
pub fn Index.uncovered(self, trench: Trench, at: Moment) -> List<Stretch> {
  claim if result.is_empty() { @covers_all(trench.legs, at) }

  // Every place that's outside all of the valid tickets is within some stretch.
  claim every place: Place {
    if trench.has(place) and not @covers(trench.legs[place.leg].segment, place.position, at) {
      any stretch in result { trench.encloses(stretch.from, stretch.to, place) }
    }
  }

  claim every stretch in result { stretch.from < stretch.to }

  // The stretches are the exact answer's runs, rounded outward and with their reasons.
  claim any found: List<Run> {
    @leaves(found, trench, at) and @reports(result, found, trench, at)
  }

  found = @uncovered_runs(trench, at)
  prove every leg in 0..trench.legs.size {
    every position: Fraction {
      found.size > 0 or not any_run_holds(found, Place { leg, position })
    }
  }

  stretches = found.map(run => @stretch(run, trench, at))
  prove @reports(stretches, found, trench, at)
  stretches
}

// Any two indexes of the same tickets give the same answer. One whose tree is a single leaf, with
// the whole map for each ticket's bounds, checks every ticket one by one.
pub proof fn tree_changes_nothing(a: Index, b: Index, trench: Trench, at: Moment) {
  require a.tickets == b.tickets
  claim a.uncovered(trench, at) == b.uncovered(trench, at)

  (first, second) = (a.uncovered(trench, at), b.uncovered(trench, at))
  prove every x: List<Run> {
    every y: List<Run> {
      if a.leaves(x, trench, at)
          and a.reports(first, x, trench, at)
          and b.leaves(y, trench, at)
          and b.reports(second, y, trench, at) {
        first == second
      }
    }
  } by {
    leave_the_same_places(a, b, x, y, trench, at)
    leave_the_same_places(b, a, y, x, trench, at)
    runs.are_unique(x, y)
    prove every i in 0..x.size { first[i] == second[i] } by {
      trenches.rounds_one_way(trench, x[i].from, y[i].from, first[i].from, second[i].from)
      trenches.rounds_one_way(trench, x[i].to, y[i].to, first[i].to, second[i].to)
      name_one_way(a, b, first[i].reason, second[i].reason, x[i].numbers, at)
    }
  }
}

fn Index.stretch(self, run: Run, trench: Trench, at: Moment) -> Stretch {
  proved require run.has_length(), @are_labeled([run], trench)
  claim @describes(result, run, trench, at), result.from < result.to
  claim every place: Place {
    if run.holds(place) { trench.encloses(result.from, result.to, place) }
  }

  prove run.holds(Place {
    leg: run.to.leg,
    position: if run.from.leg == run.to.leg { run.from.position } else { spans.start },
  })

  (from, to) = trench.distances_around(run.from, run.to)
  Stretch { from, to, reason: @reason(run.numbers, at) }
}

spec fn Index.reports(
  self,
  stretches: [Stretch],
  found: [Run],
  trench: Trench,
  at: Moment,
) -> Bool {
  stretches.size == found.size
    and every i, run in found { @describes(stretches[i], run, trench, at) }
}

spec fn Index.describes(self, stretch: Stretch, run: Run, trench: Trench, at: Moment) -> Bool {
  trench.rounds_down_to(run.from, stretch.from)
    and trench.rounds_up_to(run.to, stretch.to)
    and @names(stretch.reason, run.numbers, at)
}

// The reason names the tickets with these numbers, in order, and all that's wrong with each.
spec fn Index.names(self, reason: Reason, numbers: [Int], at: Moment) -> Bool {
  :invalid_tickets(named) = reason else return numbers.size == 0
  named.size == numbers.size > 0 and every i, number in numbers {
    0 <= number < @tickets.size
      and named[i].id == @tickets[number].id
      and tickets.lists_faults(named[i].faults, @tickets[number], at)
  }
}

// This is the exact answer, in terms of every ticket and with no mention of the tree. The runs hold
// just the places that no valid ticket lies over, and each has the numbers of the tickets that do.
spec fn Index.leaves(self, found: [Run], trench: Trench, at: Moment) -> Bool {
  runs.are_in_order(found) and @are_labeled(found, trench) and every place: Place {
    any_run_holds(found, place)
      == (trench.has(place) and not @clears(trench.legs[place.leg].segment, place.position, at))
  }
}

spec fn Index.are_labeled(self, found: [Run], trench: Trench) -> Bool {
  every run in found {
    every place: Place {
      if run.holds(place) {
        trench.has(place) and @are_over(run.numbers, trench.legs[place.leg].segment, place.position)
      }
    }
  }
}

fn Index.uncovered_runs(self, trench: Trench, at: Moment) -> List<Run> {
  claim @leaves(result, trench, at)

  var found = List<Run>()
  for number, leg in trench.legs {
    invariant runs.are_in_order(found) and @are_labeled(found, trench)
    invariant found.size == 0 or found[found.size - 1].to.leg < number
    invariant every place: Place {
      any_run_holds(found, place)
        == (place.leg < number
          and trench.has(place)
          and not @clears(trench.legs[place.leg].segment, place.position, at))
    }

    spec before = found
    uncovered = @uncovered_pieces(leg.segment, at)
    for done, piece in uncovered {
      invariant runs.are_in_order(found) and @are_labeled(found, trench)
      invariant if done == 0 {
        found == before
      } else {
        found.size > 0
          and found[found.size - 1].to
            == Place { leg: number, position: uncovered[done - 1].span.to }
      }

      invariant every place: Place {
        any_run_holds(found, place)
          == (any_run_holds(before, place)
            or (place.leg == number and any_piece_holds(uncovered[..done], place.position)))
      }

      runs.append(edit found, number, piece)
    }
  }

  found
}

// Returns the numbers of the tickets that a segment has to be checked against.
fn Index.candidates(self, segment: Segment) -> List<Int> {
  claim every number in result { 0 <= number < @tickets.size }

  // No ticket that matters is left out.
  claim every number, ticket in @tickets {
    every position: Fraction {
      if lies_over(ticket.area.corners, segment, position) { result.has(number) }
    }
  }

  prove every entry: Entry {
    every position: Fraction {
      if @tree.has(entry)
          and surrounds(entry.bounds, @tickets[entry.number].area.corners)
          and lies_over(@tickets[entry.number].area.corners, segment, position) {
        entry.bounds.touches(segment)
      }
    }
  } by {
    bounds.touches_around_ring(entry.bounds, @tickets[entry.number].area.corners, segment, position)
  }

  @tree.touching(segment).map(entry => entry.number)
}

// Some valid ticket lies over this position.
spec fn Index.clears(self, segment: Segment, position: Fraction, at: Moment) -> Bool {
  any ticket in @tickets {
    tickets.is_valid(ticket, at) and lies_over(ticket.area.corners, segment, position)
  }
}

// These are the numbers of just the tickets that lie over this position, in order.
spec fn Index.are_over(self, numbers: [Int], segment: Segment, position: Fraction) -> Bool {
  pieces.is_rising(numbers) and every number: Int {
    numbers.has(number)
      == (0 <= number < @tickets.size
        and lies_over(@tickets[number].area.corners, segment, position))
  }
}

fn Index.uncovered_pieces(self, segment: Segment, at: Moment) -> List<Piece> {
  claim every position: Fraction {
    if precedes(position, spans.end) {
      any_piece_holds(result, position) == not @clears(segment, position, at)
    }
  }

  claim pieces.are_in_order(result)
  claim every piece in result {
    every position: Fraction {
      if holds(piece.span, position) { @are_over(piece.numbers, segment, position) }
    }
  }

  candidates = @candidates(segment)
  var covered = List<Span>(), invalid = List<Int>()
  for done, number in candidates {
    invariant every position: Fraction {
      if precedes(position, spans.end) {
        any_holds(covered, position) == any earlier in candidates[..done] {
          tickets.is_valid(@tickets[earlier], at)
            and lies_over(@tickets[earlier].area.corners, segment, position)
        }
      }
    }

    invariant every earlier in candidates[..done] {
      tickets.is_valid(@tickets[earlier], at) or invalid.has(earlier)
    }

    ticket = @tickets[number]
    if ticket.faults(at).is_empty() {
      covered += ticket.area.clip(segment)
    } else {
      invalid.push(number)
    }
  }

  gaps = spans.gaps_between(covered)
  if gaps.is_empty() { return [] }

  pieces.cut(gaps, @overlays(invalid, segment))
}

fn Index.overlays(self, numbers: [Int], segment: Segment) -> List<Overlay> {
  proved require every number in numbers { 0 <= number < @tickets.size }
  claim every position: Fraction {
    every number: Int {
      if precedes(position, spans.end) {
        is_overlaid(result, number, position)
          == (numbers.has(number) and lies_over(@tickets[number].area.corners, segment, position))
      }
    }
  }

  var overlays = List<Overlay>()
  for done, number in numbers {
    invariant every position: Fraction {
      every earlier: Int {
        if precedes(position, spans.end) {
          is_overlaid(overlays, earlier, position)
            == (numbers[..done].has(earlier)
              and lies_over(@tickets[earlier].area.corners, segment, position))
        }
      }
    }

    overlays += @tickets[number].area.clip(segment).map(span => Overlay { span, number })
  }

  overlays
}

fn Index.reason(self, numbers: [Int], at: Moment) -> Reason {
  proved require every number in numbers { 0 <= number < @tickets.size }
  claim @names(result, numbers, at)

  if numbers.is_empty() { return :no_ticket }

  :invalid_tickets(numbers.map(number => {
    InvalidTicket { id: @tickets[number].id, faults: @tickets[number].faults(at) }
  }))
}
