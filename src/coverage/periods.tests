type Tick = Int where 0 <= it <= 12

fn moment(tick: Int) -> Moment { Moment.epoch() + 1us * tick }

fn period(ticks: (Tick, Tick)) -> Period {
  Period { from: moment(ticks.0), until: moment(ticks.1) }
}

fn periods(all: [(Tick, Tick)]) -> List<Period> { all.map(ticks => period(ticks)) }

test "periods that follow one another leave no gap, but a microsecond between them is one" {
  all = periods([(6, 9), (3, 5), (1, 3)])
  expect gaps_between(all, period((0, 12))) == periods([(0, 1), (5, 6), (9, 12)])
  expect gaps_between(all, period((1, 5))).is_empty()
  expect next_gap(all, moment(each(1..=5))) == moment(5)
}

test "an empty or a backward period doesn't split a gap" {
  expect gaps_between(periods([(4, 4), (8, 6)]), period((2, 10))) == periods([(2, 10)])
}

test "gaps are those found by trying every moment" (all: List<(Tick, Tick)>, window: (Tick, Tick)) {
  free = List.filled_by(13, tick => tick).filter(tick => {
    tick >= window.0 and not all.any(((from, until)) => from <= tick < until)
  })

  var expected = List<Period>()
  for tick in free.filter(tick => tick < window.1) {
    if edit expected.last() is some(last) and last.until == moment(tick) {
      last.until = moment(tick + 1)
    } else {
      expected.push(Period { from: moment(tick), until: moment(tick + 1) })
    }
  }

  expect gaps_between(periods(all), period(window)) == expected
  expect next_gap(periods(all), moment(window.0)) == moment(free[0])
}
