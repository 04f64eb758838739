// Periods of time, and the gaps that they leave.
import time { Timestamp }

// A period includes its start and leaves out its end. It's empty unless its end is the later.
pub data Period { from: Moment, until: Moment }

pub Period is Shown {
  fn text(self) -> Text { "from {Timestamp.of(@from)} until {Timestamp.of(@until)}" }
}

pub spec fn Period.holds(self, at: Moment) -> Bool { @from <= at < @until }

pub spec fn any_period_holds(all: [Period], at: Moment) -> Bool {
  any period in all { period.holds(at) }
}

// No period is empty, and each ends some time before the next begins, so no two could be joined.
pub spec fn are_apart(all: [Period]) -> Bool {
  (every period in all { period.from < period.until }) and every j in 0..all.size {
    every i in 0..j { all[i].until < all[j].from }
  }
}

// Returns each longest part of the window that none of the periods holds, earliest first.
pub fn gaps_between(take all: List<Period>, window: Period) -> List<Period> {
  claim every at: Moment {
    any_period_holds(result, at) == (window.holds(at) and not any_period_holds(old all, at))
  }

  claim are_apart(result)

  all.retain(period => max(period.from, window.from) < min(period.until, window.until))
  all.sort_by_int(period => period.from.micros())

  var gaps = List<Period>(), reached = window.from
  for done, period in all {
    invariant window.from <= reached
    invariant every at: Moment {
      any_period_holds(gaps, at) == (window.from <= at < reached and not any_period_holds(all, at))
    }

    invariant every i in 0..done { all[i].until <= reached }
    invariant are_apart(gaps) and every gap in gaps { gap.until < min(reached, window.until) }

    if reached < period.from { gaps.push(Period { from: reached, until: period.from }) }
    reached = max(reached, period.until)
  }

  if reached < window.until { gaps.push(Period { from: reached, until: window.until }) }
  gaps
}

// Returns the first moment, at or after `from`, that none of the periods holds.
pub fn next_gap(take all: List<Period>, from: Moment) -> Moment {
  claim from <= result, not any_period_holds(old all, result)
  claim every at: Moment {
    if from <= at < result { any_period_holds(old all, at) }
  }

  all.sort_by_int(period => period.from.micros())

  var reached = from
  for done, period in all {
    // No gap has been passed over.
    invariant every at: Moment {
      if from <= at < reached { any_period_holds(all, at) }
    }

    invariant every i in 0..done { all[i].until <= reached }

    if reached < period.from { break }
    reached = max(reached, period.until)
  }

  reached
}
