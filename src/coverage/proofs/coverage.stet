// Why the claims of `Index.uncovered` allow only one answer.
part of coverage

proof fn number_one_way(
  a: Index,
  b: Index,
  x: [Int],
  y: [Int],
  segment: Segment,
  position: Fraction,
) {
  require a.tickets == b.tickets, a.are_over(x, segment, position), b.are_over(y, segment, position)
  claim x == y

  same_members_sorted(x, y, (m, n) => m < n)
}

proof fn leave_the_same_places(a: Index, b: Index, x: [Run], y: [Run], trench: Trench, at: Moment) {
  require a.tickets == b.tickets, a.leaves(x, trench, at), b.leaves(y, trench, at)
  claim runs.are_within(x, y)

  prove every run in x {
    every other in y {
      every place: Place {
        if run.holds(place) and other.holds(place) { run.numbers == other.numbers }
      }
    }
  } by {
    number_one_way(a, b, run.numbers, other.numbers, trench.legs[place.leg].segment, place.position)
  }

  prove every place: Place {
    if any_run_holds(x, place) { any_run_holds(y, place) }
  }
}

proof fn name_one_way(
  a: Index,
  b: Index,
  first: Reason,
  second: Reason,
  numbers: [Int],
  at: Moment,
) {
  require a.tickets == b.tickets, a.names(first, numbers, at), b.names(second, numbers, at)
  claim first == second
}
