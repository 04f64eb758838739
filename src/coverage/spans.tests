type Tenth = Int where 0 <= it <= 10

fn tenths(from: Tenth, to: Tenth) -> Span {
  Span { from: Fraction.nearest(from, 10), to: Fraction.nearest(to, 10) }
}

test "spans that adjoin or overlap leave no gap, in any order" {
  expect gaps_between([tenths(4, 10), tenths(0, 4)]).is_empty()
  expect gaps_between([tenths(0, 8), tenths(1, 2), tenths(5, 10)]).is_empty()
}

test "gaps are found before, between and after spans" {
  expect gaps_between([]) == [tenths(0, 10)]
  expect gaps_between([tenths(5, 9), tenths(1, 4)]) == [tenths(0, 1), tenths(4, 5), tenths(9, 10)]
}

test "the closest two fractions are told apart" {
  most = i128.max_value()
  from = Fraction { part: most - 2, whole: most - 1 }
  to = Fraction { part: most - 1, whole: most }
  expect gaps_between([Span { from: start, to: from }, Span { from: to, to: end }])
    == [Span { from, to }]
}

test "a position is in a gap just when it's in no span" (ends: List<(Tenth, Tenth)>) {
  ordered = ends.filter(((from, to)) => from < to)
  gaps = gaps_between(ordered.map(((from, to)) => tenths(from, to)))
  for tenth in 0..10 {
    middle = Fraction.nearest(2 * tenth + 1, 20)
    is_covered = ordered.any(((from, to)) => from <= tenth < to)
    found = gaps.count(gap => gap.from.is_before(middle) and middle.is_before(gap.to))
    expect found == if is_covered { 0 } else { 1 }
  }
}
