// How an index follows a trench through a window of time.
//
// A stretch ends wherever the tickets over it change, whether they're valid or not. So its ends
// never move, and time only decides whether it's uncovered, and why. The trench is therefore cut
// just once, and each section is followed through the times of its own tickets.
part of coverage

// Every ticket has expired by the last Moment that there is.
const end_of_time = Moment.checked_from_micros(1 << 59) else panic("this is the last Moment")

// A longest part of a trench that has the same tickets over all of it.
data Section {
  run: Run,
  gaps: List<Period>,  // These are the parts of the window in which none of its tickets is valid.
  next_gap: Moment,    // This is the first such moment at or after the window's end.
}

// Returns all of the trench's sections, in order.
fn Index.sections(self, trench: Trench, window: Period) -> List<Section> {
  claim @are_sections(runs_of(result), trench)
  claim every section in result { @has_times_of(section, window) }

  // With no ticket valid, every section is an uncovered run.
  all = @uncovered_runs(trench, end_of_time)
  spec found = all

  // A long ticket lies over many sections, so its period is only worked out once.
  var known = Map<Int, Period>(), sections = List<Section>()
  for done, run in take all {
    invariant runs_of(sections) == found[..done]
    invariant @are_valid_periods(known)

    var valid = List<Period>()
    for count, number in run.numbers {
      invariant @are_valid_periods(known)
      invariant every at: Moment {
        any_period_holds(valid, at) == not @are_invalid(run.numbers[..count], at)
      }

      valid.push(known.get_or_insert_by(number, () => @tickets[number].valid_period()))
    }

    gaps = periods.gaps_between(valid, window)
    sections.push(Section { run, gaps, next_gap: periods.next_gap(valid, window.until) })
  }

  sections
}

fn Index.lapses(
  self,
  sections: [Section],
  trench: Trench,
  window: ProofOnly<Period>,
) -> List<Lapse> {
  proved require @are_sections(runs_of(sections), trench)
  proved require every section in sections { @has_times_of(section, window) }
  claim @are_lapses_of(result, runs_of(sections), trench, window)
  claim result.sorted((a, b) => a.period.from < b.period.from)

  var lapses = List<Lapse>()
  for section in sections { lapses += @lapses_of(section, trench, window) }

  // The sort is stable, so those that begin together stay in order along the trench.
  lapses.sort_by_int(lapse => lapse.period.from.micros())
  lapses
}

fn Index.lapses_of(
  self,
  section: Section,
  trench: Trench,
  window: ProofOnly<Period>,
) -> List<Lapse> {
  proved require section.run.has_length(),
    @are_labeled([section.run], trench),
    @has_times_of(section, window)
  claim @are_lapses_of(result, [section.run], trench, window)

  var lapses = List<Lapse>()
  for done, gap in section.gaps {
    invariant every lapse in lapses { @is_lapse_of(lapse, section.run, trench, window) }
    invariant every at: Moment {
      if any_period_holds(section.gaps[..done], at) { @has_lapse(lapses, section.run, trench, at) }
    }

    prove any_period_holds(section.gaps, gap.from)
      and any_period_holds(section.gaps, gap.until - 1us)
    lapses += @lapses_in(gap, section.run, trench)
  }

  lapses
}

// Cuts a gap in a run's cover wherever its reason changes.
fn Index.lapses_in(self, gap: Period, run: Run, trench: Trench) -> List<Lapse> {
  proved require run.has_length(), @are_labeled([run], trench)
  proved require every at: Moment {
    if gap.holds(at) { @are_invalid(run.numbers, at) }
  }

  claim every lapse in result { @is_lapse_of(lapse, run, trench, gap) }
  claim every at: Moment {
    if gap.holds(at) { @has_lapse(result, run, trench, at) }
  }

  var lapses = List<Lapse>(), from = gap.from
  while from < gap.until {
    invariant gap.from <= from
    invariant if gap.from < from < gap.until {
      not @have_same_faults_at_both(run.numbers, from - 1us, from)
    }

    invariant every at: Moment {
      if gap.from <= at < from { @has_lapse(lapses, run, trench, at) }
    }

    until = @next_change(run.numbers, from, gap.until)
    stretch = @stretch(run, trench, from)
    prove every at: Moment {
      @names(stretch.reason, run.numbers, at) == @have_same_faults_at_both(run.numbers, from, at)
    } by {
      reason_lasts_with_its_faults(self, stretch.reason, run.numbers, from, at)
    }

    prove @is_lapse_of(Lapse { stretch, period: Period { from, until } }, run, trench, gap)
    lapses.push(Lapse { stretch, period: Period { from, until } })
    from = until
  }

  lapses
}

// Returns when the faults of any of these tickets next change, or the limit if that comes first.
fn Index.next_change(self, numbers: [Int], after: Moment, limit: Moment) -> Moment {
  proved require after < limit, every number in numbers { 0 <= number < @tickets.size }
  claim after < result <= limit,
    result == limit or not @have_same_faults_at_both(numbers, after, result)
  claim every at: Moment {
    if after <= at < result { @have_same_faults_at_both(numbers, after, at) }
  }

  var first = limit
  for number in numbers {
    if @tickets[number].next_change(after) is some(change) { first = min(first, change) }
  }

  first
}

fn Index.renewal(
  self,
  sections: [Section],
  trench: ProofOnly<Trench>,
  window: ProofOnly<Period>,
) -> Renewal {
  proved require @are_sections(runs_of(sections), trench)
  proved require every section in sections { @has_times_of(section, window) }
  claim any section in sections { section.next_gap == result.by }
  claim every section in sections { result.by <= section.next_gap }
  claim any numbers: List<Int> {
    @has_ids_of(result, numbers)
      and every number: Int { numbers.has(number) == @runs_out(number, trench, result.by) }
  }

  by = sections.map(section => section.next_gap).min() else panic("a trench has a section")
  numbers = @expiring(sections, by)
  prove every section in sections {
    (section.next_gap == by) == @are_invalid(section.run.numbers, by)
  }

  prove every number: Int { numbers.has(number) == @runs_out(number, trench, by) } by {
    sections_decide_renewal(self, runs_of(sections), number, trench, by)
  }

  Renewal { by, ids: numbers.map(number => @tickets[number].id) }
}

// Returns the numbers of the tickets that were valid until a gap opens at this moment, in order.
fn Index.expiring(self, sections: [Section], at: Moment) -> List<Int> {
  claim @are_expiring(result, sections, at)

  // A long ticket may lie over very many of the sections, so repeats aren't kept.
  var over = Set<Int>()
  for done, section in sections {
    invariant every number: Int {
      over.has(number) == is_over_gap(number, sections[..done], at)
    }

    if section.next_gap == at { over.extend(section.run.numbers) }
  }

  numbers = over.keys().sorted()
  prove pieces.is_rising(numbers)
  prove every number: Int { numbers.has(number) == is_over_gap(number, sections, at) }
  numbers.filter(number => @tickets[number].faults(at - 1us).is_empty())
}
