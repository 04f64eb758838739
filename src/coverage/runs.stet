// Joins the uncovered pieces of a trench's legs into runs, whose ends are still exact.
import ./pieces { Piece }
import ./spans { holds, precedes }
import ./trenches { Place, comes_before }

part proofs/runs

// A part of a trench, with the numbers of the tickets that lie over all of it.
pub data Run { from: Place, to: Place, numbers: List<Int> }

// Like a span, a run leaves out its last place. A bend belongs to the leg that begins there.
pub spec fn Run.holds(self, place: Place) -> Bool {
  precedes(place.position, spans.end)
    and not comes_before(place, @from)
    and comes_before(place, @to)
}

pub spec fn Run.has_length(self) -> Bool { @holds(@from) and precedes(spans.start, @to.position) }

// Nothing lies between the end of the run and this place, which isn't before it.
fn Run.reaches(self, place: Place) -> Bool {
  if place.leg == @to.leg { return not @to.position.is_before(place.position) }

  place.leg > @to.leg
    and place.leg - 1 == @to.leg
    and not @to.position.is_before(spans.end)
    and not spans.start.is_before(place.position)
}

// Each run has a length and follows the one before it, and no two of them could be joined.
pub spec fn are_in_order(runs: [Run]) -> Bool {
  (every run in runs { run.has_length() }) and every i in 1..runs.size {
    not comes_before(runs[i].from, runs[i - 1].to)
      and not (runs[i - 1].reaches(runs[i].from) and runs[i - 1].numbers == runs[i].numbers)
  }
}

pub spec fn any_run_holds(runs: [Run], place: Place) -> Bool {
  any run in runs { run.holds(place) }
}

// Each place in the first runs is in the second ones too, with the same numbers.
pub spec fn are_within(first: [Run], second: [Run]) -> Bool {
  every run in first {
    every place: Place {
      if run.holds(place) {
        any other in second { other.holds(place) and other.numbers == run.numbers }
      }
    }
  }
}

pub spec fn coincide(a: Place, b: Place) -> Bool {
  not comes_before(a, b) and not comes_before(b, a)
}

pub spec fn Run.matches(self, other: Run) -> Bool {
  coincide(@from, other.from) and coincide(@to, other.to) and @numbers == other.numbers
}

// There's only one way to join the same places into runs.
pub proof fn are_unique(first: [Run], second: [Run]) {
  require are_in_order(first),
    are_in_order(second),
    are_within(first, second),
    are_within(second, first)
  claim first.size == second.size and every i, run in first { run.matches(second[i]) }

  if first.size > 0 and second.size > 0 {
    begins_no_earlier(first, second)
    begins_no_earlier(second, first)
    ends_no_earlier(first, second)
    ends_no_earlier(second, first)  // The first runs now match, and the rest do by induction.
    rest_is_within(first, second)
    rest_is_within(second, first)
    are_unique(first[1..], second[1..])
  }
}

// Leaving some runs out doesn't let any of the others be joined.
pub proof fn stay_in_order(runs: [Run], keep: fn(Run) -> Bool) {
  require are_in_order(runs)
  claim are_in_order(runs.filter(keep))

  prove every j in 0..runs.size {
    every i in 0..j { not comes_before(runs[j].from, runs[i].to) }
  }

  prove every j in 0..runs.size {
    every i in 0..j {
      not comes_before(runs[j].from, runs[i].to)
        and not (runs[i].reaches(runs[j].from) and runs[i].numbers == runs[j].numbers)
    }
  } by {
    prove runs[i + 1].has_length() and not comes_before(runs[i + 1].from, runs[i].to)
  }
}

// Adds a piece of this leg, which has to come after all of the runs.
pub fn append(edit runs: List<Run>, leg: Int, take piece: Piece) {
  spec added = old piece

  proved require are_in_order(runs), precedes(piece.span.from, piece.span.to)
  proved require runs.size == 0
    or not comes_before(Place { leg, position: piece.span.from }, runs[runs.size - 1].to)
  claim are_in_order(runs)
  claim runs.size > 0 and runs[runs.size - 1].to == Place { leg, position: added.span.to }
  claim every place: Place {
    any_run_holds(runs, place)
      == (any_run_holds(old runs, place)
        or (place.leg == leg and holds(added.span, place.position)))
  }

  // No place is given another's tickets.
  claim every run in runs {
    every place: Place {
      if run.holds(place) {
        (place.leg == leg and holds(added.span, place.position) and run.numbers == added.numbers)
          or any earlier in old runs { earlier.holds(place) and earlier.numbers == run.numbers }
      }
    }
  }

  (from, to) = (Place { leg, position: piece.span.from }, Place { leg, position: piece.span.to })
  if edit runs.last() is some(last) and last.reaches(from) and last.numbers == piece.numbers {
    last.to = to
  } else {
    runs.push(Run { from, to, numbers: piece.numbers })
  }
}
