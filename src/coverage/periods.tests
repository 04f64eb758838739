type Micros = Int where 0 <= it <= 12

fn moment(micros: Int) -> Moment { Moment.epoch() + 1us * micros }

fn period(ends: (Micros, Micros)) -> Period {
  Period { from: moment(ends.0), until: moment(ends.1) }
}

fn periods(all: [(Micros, Micros)]) -> List<Period> { all.map(ends => period(ends)) }

test "periods that follow one another leave no gap, but a microsecond between them is one" {
  all = periods([(6, 9), (3, 5), (1, 3)])
  expect gaps_between(all, period((0, 12))) == periods([(0, 1), (5, 6), (9, 12)])
  expect gaps_between(all, period((1, 5))).is_empty()
  expect next_gap(all, moment(each(1..=5))) == moment(5)
}

test "an empty or a backward period doesn't split a gap" {
  expect gaps_between(periods([(4, 4), (8, 6)]), period((2, 10))) == periods([(2, 10)])
}

test "gaps are those found by trying every moment" (
  all: List<(Micros, Micros)>,
  window: (Micros, Micros),
) {
  free = List.filled_by(13, micros => micros).filter(micros => {
    micros >= window.0 and not all.any(((from, until)) => from <= micros < until)
  })

  var expected = List<Period>()
  for micros in free.filter(micros => micros < window.1) {
    if edit expected.last() is some(last) and last.until == moment(micros) {
      last.until = moment(micros + 1)
    } else {
      expected.push(Period { from: moment(micros), until: moment(micros + 1) })
    }
  }

  expect gaps_between(periods(all), period(window)) == expected
  expect next_gap(periods(all), moment(window.0)) == moment(free[0])
}
