// How an index follows a trench through a window of time.
//
// A stretch ends wherever the tickets over it change, whether they're valid or not. So its ends
// never move, and time only decides whether it's uncovered, and why. The trench is therefore cut
// just once, and each section is followed through the times of its own tickets.
part of coverage

// Every ticket has expired by the last Moment that there is.
const end_of_time = Moment.checked_from_micros(1 << 59) else panic("this is the last Moment")

// A longest part of a trench that has the same tickets over all of it.
data Section {
  run: Run,
  gaps: List<Period>,  // These are the parts of the window in which none of its tickets is valid.
  next_gap: Moment,    // This is the first such moment at or after the window's end.
}

// Returns all of the trench's sections, in order.
fn Index.sections(self, trench: Trench, window: Period) -> List<Section> {
  // A long ticket lies over many sections, so its period is only worked out once.
  var known = Map<Int, Period>(), sections = List<Section>()
  for run in take @uncovered_runs(trench, end_of_time) {
    var valid = List<Period>()
    for number in run.numbers {
      valid.push(known.get_or_insert_by(number, () => @tickets[number].valid_period()))
    }

    gaps = periods.gaps_between(valid, window)
    sections.push(Section { run, gaps, next_gap: periods.next_gap(valid, window.until) })
  }

  sections
}

fn Index.lapses(self, sections: [Section], trench: Trench) -> List<Lapse> {
  var lapses = List<Lapse>()
  for section in sections {
    for gap in section.gaps { lapses += @lapses_in(gap, section.run, trench) }
  }

  // The sort is stable, so those that begin together stay in order along the trench.
  lapses.sort_by_int(lapse => lapse.period.from.micros())
  lapses
}

// Cuts a gap in a run's cover wherever its reason changes.
fn Index.lapses_in(self, gap: Period, run: Run, trench: Trench) -> List<Lapse> {
  var lapses = List<Lapse>(), from = gap.from
  while from < gap.until {
    var until = gap.until
    for number in run.numbers {
      if @tickets[number].next_change(from) is some(change) { until = min(until, change) }
    }

    lapses.push(Lapse { stretch: @stretch(run, trench, from), period: Period { from, until } })
    from = until
  }

  lapses
}

fn Index.renewal(self, sections: [Section]) -> Renewal {
  by = sections.map(section => section.next_gap).min() else panic("a trench has a section")

  var over = Set<Int>()
  for section in sections {
    if section.next_gap == by { over.extend(section.run.numbers) }
  }

  expiring = over.keys().filter(number => @tickets[number].faults(by - 1us).is_empty()).sorted()
  Renewal { by, ids: expiring.map(number => @tickets[number].id) }
}
