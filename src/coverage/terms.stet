// The terms that the claims of `Index.uncovered` and `Index.outlook` are stated in.
part of coverage

// There are two terms for cover. `covers_point` is what a user means by it, so the claims that no
// gap is missed use that. But it can't say where a stretch begins and ends, since a ticket that
// only touches a trench covers a point there, and cuts no stretch. So the exact answer is stated by
// `covers_length`. That implies `covers_point`, and the two differ only at single points on
// tickets' edges, as rings.stet proves.

// The ground at this position is inside some valid ticket.
spec fn Index.covers_point(self, segment: Segment, position: Fraction, at: Moment) -> Bool {
  any ticket in @tickets {
    tickets.is_valid(ticket, at) and contains(ticket.area.corners, spot_at(segment, position))
  }
}

// The segment is inside some valid ticket at this position, and for some length after it.
spec fn Index.covers_length(self, segment: Segment, position: Fraction, at: Moment) -> Bool {
  any ticket in @tickets {
    tickets.is_valid(ticket, at) and lies_over(ticket.area.corners, segment, position)
  }
}

spec fn Index.covers_every_point(self, trench: Trench, at: Moment) -> Bool {
  every place: Place {
    if trench.has(place) {
      @covers_point(trench.legs[place.leg].segment, place.position, at)
    }
  }
}

spec fn Index.covers_every_length(self, trench: Trench, at: Moment) -> Bool {
  every place: Place {
    if trench.has(place) {
      @covers_length(trench.legs[place.leg].segment, place.position, at)
    }
  }
}

// The run has a length, and no valid ticket contains any of it, but for single points on its edges.
spec fn Index.is_bare(self, run: Run, trench: Trench, at: Moment) -> Bool {
  run.has_length() and every place: Place {
    if run.holds(place) {
      trench.has(place) and every ticket in @tickets {
        (corners, segment) = (ticket.area.corners, trench.legs[place.leg].segment)
        if tickets.is_valid(ticket, at) and contains(corners, spot_at(segment, place.position)) {
          any edge in edges(corners) { edge.grazes(segment, place.position) }
        }
      }
    }
  }
}

// These are the numbers of just the tickets that lie over this position, in order.
spec fn Index.are_over(self, numbers: [Int], segment: Segment, position: Fraction) -> Bool {
  pieces.is_rising(numbers) and every number: Int {
    numbers.has(number)
      == (0 <= number < @tickets.size
        and lies_over(@tickets[number].area.corners, segment, position))
  }
}

// This is the exact answer, in terms of every ticket and with no mention of the tree. The runs hold
// just the places that no valid ticket lies over, and each has the numbers of the tickets that do.
spec fn Index.leaves(self, found: [Run], trench: Trench, at: Moment) -> Bool {
  runs.are_in_order(found) and @are_labeled(found, trench) and every place: Place {
    any_run_holds(found, place)
      == (trench.has(place)
        and not @covers_length(trench.legs[place.leg].segment, place.position, at))
  }
}

// These are all of the trench's sections, in order. A section is a longest part that has the same
// tickets over all of it, valid or not. So they're what's left uncovered once every ticket expires.
spec fn Index.are_sections(self, all: [Run], trench: Trench) -> Bool {
  @leaves(all, trench, end_of_time)
}

spec fn Index.are_labeled(self, found: [Run], trench: Trench) -> Bool {
  every run in found {
    every place: Place {
      if run.holds(place) {
        trench.has(place) and @are_over(run.numbers, trench.legs[place.leg].segment, place.position)
      }
    }
  }
}

spec fn Index.is_answer(self, stretches: [Stretch], trench: Trench, at: Moment) -> Bool {
  any found: List<Run> {
    @leaves(found, trench, at) and @reports(stretches, found, trench, at)
  }
}

spec fn Index.reports(
  self,
  stretches: [Stretch],
  found: [Run],
  trench: Trench,
  at: Moment,
) -> Bool {
  stretches.size == found.size
    and every i, run in found { @describes(stretches[i], run, trench, at) }
}

spec fn Index.describes(self, stretch: Stretch, run: Run, trench: Trench, at: Moment) -> Bool {
  trench.rounds_down_to(run.from, stretch.from)
    and trench.rounds_up_to(run.to, stretch.to)
    and @names(stretch.reason, run.numbers, at)
}

// The reason names the tickets with these numbers, in order, and all that's wrong with each.
spec fn Index.names(self, reason: Reason, numbers: [Int], at: Moment) -> Bool {
  :invalid_tickets(named) = reason else return numbers.size == 0
  named.size == numbers.size > 0 and every i, number in numbers {
    0 <= number < @tickets.size
      and named[i].id == @tickets[number].id
      and tickets.lists_faults(named[i].faults, @tickets[number], at)
  }
}

// The two have the same tickets, apart from any responses that are too old to count.
spec fn differ_only_in_old_responses(a: Index, b: Index) -> Bool {
  a.tickets.size == b.tickets.size and every number, ticket in a.tickets {
    tickets.differ_only_in_old_responses(ticket, b.tickets[number])
  }
}

spec fn Index.are_invalid(self, numbers: [Int], at: Moment) -> Bool {
  every number in numbers {
    0 <= number < @tickets.size and not tickets.is_valid(@tickets[number], at)
  }
}

// The run is uncovered at this moment, and this is its stretch.
spec fn Index.gives(self, stretch: Stretch, run: Run, trench: Trench, at: Moment) -> Bool {
  @are_invalid(run.numbers, at) and @describes(stretch, run, trench, at)
}

// The run gives the lapse's stretch all through its period, which couldn't be longer at either end.
spec fn Index.is_lapse_of(self, lapse: Lapse, run: Run, trench: Trench, window: Period) -> Bool {
  (from, until) = (lapse.period.from, lapse.period.until)
  window.from <= from < until <= window.until
    and (from == window.from or not @gives(lapse.stretch, run, trench, from - 1us))
    and (until == window.until or not @gives(lapse.stretch, run, trench, until))
    and every at: Moment {
      if lapse.period.holds(at) { @gives(lapse.stretch, run, trench, at) }
    }
}

// Some lapse has the run's stretch at this moment.
spec fn Index.has_lapse(self, lapses: [Lapse], run: Run, trench: Trench, at: Moment) -> Bool {
  any lapse in lapses {
    lapse.period.holds(at) and @gives(lapse.stretch, run, trench, at)
  }
}

// Each lapse is of one of the runs, and each run has one whenever it's uncovered in the window.
spec fn Index.are_lapses_of(
  self,
  lapses: [Lapse],
  all: [Run],
  trench: Trench,
  window: Period,
) -> Bool {
  (every lapse in lapses {
    any run in all { @is_lapse_of(lapse, run, trench, window) }
  })
    and every run in all {
      every at: Moment {
        if window.holds(at) and @are_invalid(run.numbers, at) {
          @has_lapse(lapses, run, trench, at)
        }
      }
    }
}

// The lapses that hold at this moment have all of these stretches, and no others.
spec fn hold_just(lapses: [Lapse], stretches: [Stretch], at: Moment) -> Bool {
  (every lapse in lapses {
    if lapse.period.holds(at) { stretches.has(lapse.stretch) }
  })
    and every stretch in stretches {
      any lapse in lapses { lapse.period.holds(at) and lapse.stretch == stretch }
    }
}

// The ticket with this number was valid just before this moment, and lies over a place that's
// uncovered at it.
spec fn Index.runs_out(self, number: Int, trench: Trench, at: Moment) -> Bool {
  0 <= number < @tickets.size
    and tickets.is_valid(@tickets[number], at - 1us)
    and any place: Place {
      trench.has(place)
        and not @covers_length(trench.legs[place.leg].segment, place.position, at)
        and lies_over(@tickets[number].area.corners, trench.legs[place.leg].segment, place.position)
    }
}

// The renewal has the ids of the tickets with these numbers, once each and in the order given.
spec fn Index.has_ids_of(self, renewal: Renewal, numbers: [Int]) -> Bool {
  pieces.is_rising(numbers) and renewal.ids.size == numbers.size and every i, number in numbers {
    0 <= number < @tickets.size and renewal.ids[i] == @tickets[number].id
  }
}
