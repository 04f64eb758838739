// Why the sections of a trench, which are cut just once, give the answer for every moment.
part of coverage

spec fn runs_of(sections: [Section]) -> [Run] { sections.map(section => section.run) }

// The section's fields are what their comments say.
spec fn Index.has_times_of(self, section: Section, window: Period) -> Bool {
  numbers = section.run.numbers
  periods.are_apart(section.gaps)
    and (every at: Moment {
      any_period_holds(section.gaps, at) == (window.holds(at) and @are_invalid(numbers, at))
    })
    and window.until <= section.next_gap
    and @are_invalid(numbers, section.next_gap)
    and every at: Moment {
      if window.until <= at < section.next_gap { not @are_invalid(numbers, at) }
    }
}

spec fn Index.are_valid_periods(self, known: Map<Int, Period>) -> Bool {
  every number, period in known {
    0 <= number < @tickets.size
      and every at: Moment { period.holds(at) == tickets.is_valid(@tickets[number], at) }
  }
}

spec fn Index.have_same_faults_at_both(
  self,
  numbers: [Int],
  first: Moment,
  second: Moment,
) -> Bool {
  every number in numbers {
    0 <= number < @tickets.size and tickets.has_same_faults_at_both(@tickets[number], first, second)
  }
}

spec fn is_over_gap(number: Int, sections: [Section], at: Moment) -> Bool {
  any section in sections { section.next_gap == at and section.run.numbers.has(number) }
}

spec fn Index.are_expiring(self, numbers: [Int], sections: [Section], at: Moment) -> Bool {
  pieces.is_rising(numbers) and every number: Int {
    numbers.has(number)
      == (is_over_gap(number, sections, at)
        and 0 <= number < @tickets.size
        and tickets.is_valid(@tickets[number], at - 1us))
  }
}

proof fn reason_lasts_with_its_faults(
  index: Index,
  reason: Reason,
  numbers: [Int],
  from: Moment,
  at: Moment,
) {
  require index.names(reason, numbers, from)
  claim index.names(reason, numbers, at) == index.have_same_faults_at_both(numbers, from, at)
}

// Every place is in some section, and is uncovered just when that section's tickets are all
// invalid.
proof fn sections_decide_cover(index: Index, all: [Run], trench: Trench, at: Moment) {
  require index.are_sections(all, trench)
  claim every place: Place { any_run_holds(all, place) == trench.has(place) }
  claim every run in all {
    every place: Place {
      if run.holds(place) {
        trench.has(place)
          and index.are_invalid(run.numbers, at)
            == not index.covers_length(trench.legs[place.leg].segment, place.position, at)
      }
    }
  }

  claim index.covers_every_length(trench, at)
    == every run in all { not index.are_invalid(run.numbers, at) }
}

spec fn Index.invalid_runs(self, all: [Run], at: Moment) -> [Run] {
  all.filter(run => @are_invalid(run.numbers, at))
}

// The runs that are uncovered at a moment are the sections whose tickets are all invalid then.
proof fn sections_make_the_answer(index: Index, all: [Run], trench: Trench, at: Moment) {
  require index.are_sections(all, trench)
  claim index.leaves(index.invalid_runs(all, at), trench, at)

  sections_decide_cover(index, all, trench, at)
  runs.stay_in_order(all, run => index.are_invalid(run.numbers, at))
}

proof fn describe_one_way(
  index: Index,
  first: Stretch,
  second: Stretch,
  x: Run,
  y: Run,
  trench: Trench,
  at: Moment,
) {
  require x.matches(y),
    index.describes(first, x, trench, at),
    index.describes(second, y, trench, at)
  claim first == second

  trenches.rounds_one_way(trench, x.from, y.from, first.from, second.from)
  trenches.rounds_one_way(trench, x.to, y.to, first.to, second.to)
}

proof fn lapses_agree(
  index: Index,
  lapses: [Lapse],
  stretches: [Stretch],
  trench: Trench,
  window: Period,
  at: Moment,
) {
  require window.holds(at), index.is_answer(stretches, trench, at)
  require any all: List<Run> {
    index.are_sections(all, trench) and index.are_lapses_of(lapses, all, trench, window)
  }

  claim hold_just(lapses, stretches, at)

  prove every all: List<Run> {
    every found: List<Run> {
      if index.are_sections(all, trench)
          and index.are_lapses_of(lapses, all, trench, window)
          and index.leaves(found, trench, at)
          and index.reports(stretches, found, trench, at) {
        hold_just(lapses, stretches, at)
      }
    }
  } by {
    bare = index.invalid_runs(all, at)
    sections_make_the_answer(index, all, trench, at)
    leave_the_same_places(index, index, found, bare, trench, at)
    leave_the_same_places(index, index, bare, found, trench, at)
    runs.are_unique(found, bare)
    prove every i in 0..bare.size {
      every lapse in lapses {
        if index.gives(lapse.stretch, bare[i], trench, at) { lapse.stretch == stretches[i] }
      }
    } by {
      describe_one_way(index, stretches[i], lapse.stretch, found[i], bare[i], trench, at)
    }

    prove every lapse in lapses {
      if lapse.period.holds(at) {
        any run in bare { index.gives(lapse.stretch, run, trench, at) }
      }
    }

    prove every run in bare { index.has_lapse(lapses, run, trench, at) }
  }
}

proof fn sections_decide_renewal(
  index: Index,
  all: [Run],
  number: Int,
  trench: Trench,
  at: Moment,
) {
  require index.are_sections(all, trench)
  claim index.runs_out(number, trench, at) == any run in all {
    index.are_invalid(run.numbers, at)
      and run.numbers.has(number)
      and tickets.is_valid(index.tickets[number], at - 1us)
  }

  sections_decide_cover(index, all, trench, at)
  prove every run in all { run.holds(run.from) }
}
