// Why two lists of runs that hold the same places begin with the same run.
part of runs

// Only the first run holds places before its end, and only the second those from there to its end.
proof fn holder_is_clear(runs: [Run]) {
  require are_in_order(runs)
  claim every i in 1..runs.size { not comes_before(runs[i].from, runs[0].to) }
  claim every i in 2..runs.size { not comes_before(runs[i].from, runs[1].to) }
}

proof fn begins_no_earlier(first: [Run], second: [Run]) {
  require are_in_order(first),
    are_in_order(second),
    are_within(first, second),
    first.size > 0,
    second.size > 0
  claim not comes_before(first[0].from, second[0].from)
  claim if coincide(first[0].from, second[0].from) { first[0].numbers == second[0].numbers }

  holder_is_clear(second)
}

// Otherwise the next run would adjoin this one, with the same numbers.
proof fn ends_no_earlier(first: [Run], second: [Run]) {
  require are_in_order(first),
    are_in_order(second),
    are_within(second, first),
    first.size > 0,
    second.size > 0
  require coincide(first[0].from, second[0].from), first[0].numbers == second[0].numbers
  claim not comes_before(first[0].to, second[0].to)

  to = first[0].to
  if comes_before(to, second[0].to) {
    next = if precedes(to.position, spans.end) {
      to
    } else {
      Place { leg: to.leg + 1, position: spans.start }
    }

    holder_is_clear(first)
    prove second[0].holds(next)
  }
}

proof fn rest_is_within(first: [Run], second: [Run]) {
  require are_in_order(first), are_within(first, second), first.size > 0, second.size > 0
  require coincide(first[0].to, second[0].to)
  claim are_within(first[1..], second[1..])

  holder_is_clear(first)
}
