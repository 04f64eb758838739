// Checks whether a planned trench lies wholly within valid utility locate tickets.
//
// Build an `Index` of the tickets once, and then ask it for the `uncovered` stretches of any trench
// at any time, or for the trench's `outlook` over the whole time that the work lasts.

pub module

import ./bounds { Bounds, surrounds }
import ./outlines { Outline }
import ./periods { any_period_holds }
import ./pieces { Overlay, Piece, any_piece_holds, is_overlaid }
import ./plane { Segment }
import ./polygons
import ./rings { contains, edges, lies_over, spot_at }
import ./runs { Run, any_run_holds }
import ./spans { Fraction, Span, any_holds, holds, precedes }
import ./tickets { have_same_id, names_its_utilities }
import ./tree { Entry, Tree }
import ./trenches { Place, comes_before }

part terms, search, windows, proofs/coverage, proofs/windows

pub type Coordinate = plane.Coordinate
pub type Point = plane.Point
pub type Polygon = polygons.Polygon
pub type Response = tickets.Response
pub type Ticket = tickets.Ticket
pub type Fault = tickets.Fault
pub type Distance = trenches.Distance
pub type Trench = trenches.Trench
pub type TrenchError = trenches.TrenchError
pub type Period = periods.Period

// A part of a trench that no valid ticket covers. `from` is rounded down and `to` is rounded up.
pub data Stretch { from: Distance, to: Distance, reason: Reason }

pub type Reason = no_ticket | invalid_tickets(List<InvalidTicket>)

pub Reason is Shown {
  fn text(self) -> Text {
    match self {
      :no_ticket => "no ticket"
      :invalid_tickets(all) => all.map(ticket => ticket.text()).join(", ")
    }
  }
}

pub data InvalidTicket { id: Text, faults: List<Fault> }

pub InvalidTicket is Shown {
  fn text(self) -> Text {
    faults = @faults.map(fault => fault.text()).join("; ")
    "ticket {@id} ({faults})"
  }
}

// How a trench is covered through a window of time. It's wholly covered if there's no lapse.
pub data Outlook {
  lapses: List<Lapse>,        // These are in order of when they begin, and then of where.
  all_covered: List<Period>,  // These are the longest parts of the window with no lapse, in order.
  renewal: Renewal?,          // This is none if there's a lapse at the window's last moment.
}

// A stretch, and a longest unbroken part of the window through which `uncovered` gives it.
pub data Lapse { stretch: Stretch, period: Period }

// `by` is the first moment, at or after the window's end, at which any of the trench is uncovered.
// The ids are those of the tickets that covered that part until then, in the order given.
pub data Renewal { by: Moment, ids: List<Text> }

pub data EmptyWindow { window: Period }

pub EmptyWindow is Shown {
  fn text(self) -> Text {
    "a window's end must be later than its start, but this one is {@window}"
  }
}

pub data DuplicateId { id: Text }

pub DuplicateId is Shown {
  fn text(self) -> Text { "two tickets have the id {@id}" }
}

pub data BlankUtility { id: Text }

pub BlankUtility is Shown {
  fn text(self) -> Text { "ticket {@id} notified a utility with a blank name" }
}

// A ticket's number is its position in `tickets`, and its outline's in `outlines`.
pub type Index { tickets: List<Ticket>, outlines: List<Outline>, tree: Tree }
  // Only an index gives a verdict, so there's none for tickets of which one notified a blank name.
  claim every ticket in @tickets { names_its_utilities(ticket) }
  // Nor is there one for tickets of which two have the same id, however it's padded.
  claim has_distinct_ids(@tickets)
  claim @outlines.size == @tickets.size
  claim every number, ticket in @tickets { @outlines[number].fits(ticket.area.corners) }
  claim @tree.is_sound()
  claim every entry: Entry {
    if @tree.has(entry) { 0 <= entry.number < @tickets.size }
  }
  // The tree has every ticket, under bounds that enclose it.
  claim every number, ticket in @tickets {
    any entry: Entry {
      @tree.has(entry) and entry.number == number and surrounds(entry.bounds, ticket.area.corners)
    }
  }

spec fn has_distinct_ids(all: [Ticket]) -> Bool {
  every j in 0..all.size {
    every i in 0..j { not have_same_id(all[i], all[j]) }
  }
}

// Two tickets with one id are refused, since a stale copy could cover what the real one doesn't.
// Spaces, tabs, line feeds and carriage returns at an id's ends don't make it another id. A ticket
// that notified a blank name is refused too, wherever it lies and whatever its times.
pub fn Index.of(take all: List<Ticket>) -> Index fails DuplicateId | BlankUtility {
  claim if succeeds { identical(result.tickets, old all) }
  claim succeeds
    == (has_distinct_ids(old all) and every ticket in old all { names_its_utilities(ticket) })

  claim if fails DuplicateId(_) { not has_distinct_ids(old all) }
  claim if fails BlankUtility { id } {
    any ticket in old all { ticket.id == id and not names_its_utilities(ticket) }
  }

  var ids = Set<Text>(), entries = List<Entry>()
  for number, ticket in all {
    invariant every id in ids {
      any i in 0..number { all[i].trimmed_id() == id }
    }

    invariant every i in 0..number { ids.has(all[i].trimmed_id()) }
    invariant has_distinct_ids(all[..number])  // So there's no duplicate if the loop finishes.
    invariant every i, entry in entries {
      entry.number == i and surrounds(entry.bounds, all[i].area.corners)
    }

    if ids.has(ticket.trimmed_id()) { fail DuplicateId { id: ticket.id } }
    if ticket.notified_blank_name() { fail BlankUtility { id: ticket.id } }
    ids.add(ticket.trimmed_id())
    entries.push(Entry { bounds: Bounds.around(ticket.area.corners), number })
  }

  outlines = all.map(ticket => Outline.of(ticket.area.corners))
  Index { tickets: all, outlines, tree: Tree.of(entries) }
}

// Returns the stretches that no valid ticket covers, in order. The trench is wholly covered if
// there are none. A stretch runs on around bends, and ends where cover begins or its reason
// changes.
pub fn Index.uncovered(self, trench: Trench, at: Moment) -> List<Stretch> {
  claim if result.is_empty() { @covers_every_point(trench, at) }

  // Every place that's outside all of the valid tickets is within some stretch.
  claim every place: Place {
    if trench.has(place) and not @covers_point(trench.legs[place.leg].segment, place.position, at) {
      any stretch in result { trench.encloses(stretch.from, stretch.to, place) }
    }
  }

  // No stretch is made up, or rounded away.
  claim every stretch in result { stretch.from < stretch.to }
  claim every stretch in result {
    any run: Run {
      @describes(stretch, run, trench, at) and @is_bare(run, trench, at)
    }
  }

  // The stretches are the exact answer's runs, rounded outward and with their reasons.
  claim @is_answer(result, trench, at)

  found = @uncovered_runs(trench, at)
  prove every run in found { @is_bare(run, trench, at) }

  found.map(run => @stretch(run, trench, at))
}

// Checks the trench at every moment of a window, from its start until just before its end.
pub fn Index.outlook(self, trench: Trench, window: Period) -> Outlook fails EmptyWindow {
  claim fails == (window.until <= window.from)

  // Neither the verdict, a covered period nor a renewal passes over a moment with anything
  // uncovered.
  claim if succeeds {
    every at: Moment {
      if (result.lapses.is_empty() and window.holds(at))
          or any_period_holds(result.all_covered, at)
          or (result.renewal is some(renewal) and window.until <= at < renewal.by) {
        @covers_every_point(trench, at)
      }
    }
  }

  // There's no lapse while every place has a valid ticket, whichever ticket that is at each moment.
  claim if succeeds {
    every lapse in result.lapses {
      every at: Moment {
        if lapse.period.holds(at) { not @covers_every_length(trench, at) }
      }
    }
  }

  // The lapses are just those of the trench's sections, and each is as long as it can be.
  claim if succeeds {
    any all: List<Run> {
      @are_sections(all, trench) and @are_lapses_of(result.lapses, all, trench, window)
    }
  }

  claim if succeeds {
    result.lapses.sorted((a, b) => a.period.from < b.period.from)
  }

  // No covered moment is left out, and no covered period is split.
  claim if succeeds {
    periods.are_apart(result.all_covered) and every at: Moment {
      any_period_holds(result.all_covered, at)
        == (window.holds(at) and @covers_every_length(trench, at))
    }
  }

  // A renewal is given just if the window ends covered, and is no sooner than it has to be.
  claim if succeeds {
    (result.renewal is not none) == @covers_every_length(trench, window.until - 1us)
  }

  claim if succeeds and result.renewal is some(renewal) {
    window.until <= renewal.by and not @covers_every_length(trench, renewal.by)
  }

  // It names just the tickets that run out then.
  claim if succeeds and result.renewal is some(renewal) {
    any numbers: List<Int> {
      @has_ids_of(renewal, numbers)
        and every number: Int { numbers.has(number) == @runs_out(number, trench, renewal.by) }
    }
  }

  if window.until <= window.from { fail EmptyWindow { window } }

  sections = @sections(trench, window)
  prove every at: Moment {
    @covers_every_length(trench, at)
      == every section in sections { not @are_invalid(section.run.numbers, at) }
  } by {
    sections_decide_cover(self, runs_of(sections), trench, at)
  }

  prove every at: Moment {
    if @covers_every_length(trench, at) { @covers_every_point(trench, at) }
  }

  lapses = @lapses(sections, trench, proof_only(window))
  prove every at: Moment {
    (any lapse in lapses { lapse.period.holds(at) })
      == (window.holds(at) and not @covers_every_length(trench, at))
  }

  all_covered = periods.gaps_between(lapses.map(lapse => lapse.period), window)
  ends_covered = lapses.all(lapse => lapse.period.until < window.until)
  Outlook {
    lapses,
    all_covered,
    renewal: if ends_covered {
      @renewal(sections, proof_only(trench), proof_only(window))
    } else {
      none
    },
  }
}

// At each moment of a window, the lapses that hold have just the stretches that a check then gives.
pub proof fn lapses_match_each_moment(index: Index, trench: Trench, window: Period, at: Moment) {
  require window.from <= at < window.until
  claim if index.outlook(trench, window) returns outlook {
    if index.uncovered(trench, at) returns stretches { hold_just(outlook.lapses, stretches, at) }
  }

  if index.outlook(trench, window) returns outlook {
    if index.uncovered(trench, at) returns stretches {
      lapses_agree(index, outlook.lapses, stretches, trench, window, at)
    }
  }
}

// Any two indexes of the same tickets give the same answer. One whose tree is a single leaf, with
// the whole map for each ticket's bounds and plain outlines, checks every edge of every ticket.
pub proof fn tree_changes_nothing(a: Index, b: Index, trench: Trench, at: Moment) {
  require a.tickets == b.tickets
  claim a.uncovered(trench, at) == b.uncovered(trench, at)

  answers_agree(a, b, a.uncovered(trench, at), b.uncovered(trench, at), trench, at)
}

// Adding or removing responses from over 365 days before their tickets start changes no answer. By
// `lapses_match_each_moment`, it changes none at any moment of a window either.
pub proof fn old_responses_change_nothing(a: Index, b: Index, trench: Trench, at: Moment) {
  require differ_only_in_old_responses(a, b)
  claim a.uncovered(trench, at) == b.uncovered(trench, at)

  answers_agree(a, b, a.uncovered(trench, at), b.uncovered(trench, at), trench, at)
}
