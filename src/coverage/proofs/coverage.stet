// Why the claims of `Index.uncovered` allow only one answer.
part of coverage

proof fn old_responses_change_no_fault(a: Index, b: Index, at: Moment) {
  require differ_only_in_old_responses(a, b)
  claim every number, ticket in a.tickets {
    tickets.is_valid(ticket, at) == tickets.is_valid(b.tickets[number], at)
  }

  claim every number, ticket in a.tickets {
    every faults: List<Fault> {
      tickets.lists_faults(faults, ticket, at)
        == tickets.lists_faults(faults, b.tickets[number], at)
    }
  }
}

proof fn number_one_way(
  a: Index,
  b: Index,
  x: [Int],
  y: [Int],
  segment: Segment,
  position: Fraction,
) {
  require differ_only_in_old_responses(a, b),
    a.are_over(x, segment, position),
    b.are_over(y, segment, position)
  claim x == y

  same_members_sorted(x, y, (m, n) => m < n)
}

proof fn leave_the_same_places(a: Index, b: Index, x: [Run], y: [Run], trench: Trench, at: Moment) {
  require differ_only_in_old_responses(a, b), a.leaves(x, trench, at), b.leaves(y, trench, at)
  claim runs.are_within(x, y)

  prove every run in x {
    every other in y {
      every place: Place {
        if run.holds(place) and other.holds(place) { run.numbers == other.numbers }
      }
    }
  } by {
    number_one_way(a, b, run.numbers, other.numbers, trench.legs[place.leg].segment, place.position)
  }

  old_responses_change_no_fault(a, b, at)
  prove every place: Place {
    if any_run_holds(x, place) { any_run_holds(y, place) }
  }
}

proof fn name_one_way(
  a: Index,
  b: Index,
  first: Reason,
  second: Reason,
  numbers: [Int],
  at: Moment,
) {
  require differ_only_in_old_responses(a, b),
    a.names(first, numbers, at),
    b.names(second, numbers, at)
  claim first == second

  old_responses_change_no_fault(a, b, at)
}

proof fn answers_agree(
  a: Index,
  b: Index,
  first: [Stretch],
  second: [Stretch],
  trench: Trench,
  at: Moment,
) {
  require differ_only_in_old_responses(a, b),
    a.is_answer(first, trench, at),
    b.is_answer(second, trench, at)
  claim first == second

  prove every x: List<Run> {
    every y: List<Run> {
      if a.leaves(x, trench, at)
          and a.reports(first, x, trench, at)
          and b.leaves(y, trench, at)
          and b.reports(second, y, trench, at) {
        first == second
      }
    }
  } by {
    leave_the_same_places(a, b, x, y, trench, at)
    leave_the_same_places(b, a, y, x, trench, at)
    runs.are_unique(x, y)
    prove every i in 0..x.size { first[i] == second[i] } by {
      trenches.rounds_one_way(trench, x[i].from, y[i].from, first[i].from, second[i].from)
      trenches.rounds_one_way(trench, x[i].to, y[i].to, first[i].to, second[i].to)
      name_one_way(a, b, first[i].reason, second[i].reason, x[i].numbers, at)
    }
  }
}
