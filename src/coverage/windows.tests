import random
import ./samples { bare, now, valid }
import ./shapes { points, polygon, rectangle }
import ./worlds { make_real, on_grid }

// Times here are microseconds from `now`, so that a test can try every moment.
fn moment(micros: Int) -> Moment { now + 1us * micros }

fn between(from: Int, until: Int) -> Period { Period { from: moment(from), until: moment(until) } }

// Returns a ticket across the road, which is valid for this period.
fn across(id: Str, west: Coordinate, east: Coordinate, period: Period) -> Ticket {
  ticket = valid(id, rectangle((west, 0), (east, 2)))
  Ticket { ..ticket, starts: period.from, expires: period.until }
}

fn along_road(take all: List<Ticket>, window: Period) -> Outlook {
  Index.of(all).outlook(Trench.through(points([(0, 1), (9, 1)])), window)
}

test "a window whose end isn't later than its start is refused" {
  window = between(5, each(5, 4))
  expect along_road([], window) fails EmptyWindow { window }
}

test "a handover leaves a lapse only if it's late, even by a microsecond" {
  first = across("A", 0, 9, between(0, 4))
  expect along_road([across("B", 0, 9, between(4, 9)), first], between(0, 9)).lapses.is_empty()

  late = along_road([across("B", 0, 9, between(5, 9)), first], between(0, 9))
  expect late.lapses.map(lapse => lapse.period) == [between(4, 5)]
}

test "a change elsewhere on the trench doesn't split a lapse" {
  reason = Reason.invalid_tickets([InvalidTicket { id: "A", faults: [:expired(moment(4))] }])
  expect along_road([across("A", 0, 5, between(0, 4))], between(0, 9)).lapses == [
    Lapse { stretch: bare(5, 9), period: between(0, 9) },
    Lapse { stretch: Stretch { from: 0, to: 5, reason }, period: between(4, 9) },
  ]
}

test "two slivers that round to the same distances are two lapses" {
  top: Coordinate = 1_000_000_000
  index = Index.of([
    valid("west", polygon([(-9, 0), (0, 0), (0, top)])),
    valid("middle", polygon([(0, 0), (0.000000001, top), (0.000000002, top)])),
    valid("east", polygon([(9, 0), (0, 0), (0.000000003, top)])),
  ])

  trench = Trench.through(points([(-1, 0.000000001), (1, 0.000000001)]))
  sliver = Lapse { stretch: bare(1, 1.000000001), period: between(0, 9) }
  expect index.outlook(trench, between(0, 9)).lapses == [sliver, sliver]
}

test "renewal waits for tickets that take over after the window, and names the last of them" {
  all = [
    across("A", 0, 9, between(0, 4)),
    across("B", 0, 9, between(4, 7)),
    across("C", 0, 9, between(8, 9)),
  ]
  expect along_road(all, between(1, 3)) == Outlook {
    lapses: [],
    all_covered: [between(1, 3)],
    renewal: Renewal { by: moment(7), ids: ["B"] },
  }
}

test "a window may hold all of time" {
  always = Period { from: Moment.epoch() - (end_of_time - Moment.epoch()), until: end_of_time }
  responses = [Response { utility: "gas", received: always.from }]
  expect along_road([Ticket { ..across("A", 0, 9, always), responses }], always) == Outlook {
    lapses: [],
    all_covered: [always],
    renewal: Renewal { by: end_of_time, ids: ["A"] },
  }
}

// This is the slow model of a window, which checks the trench at each of its moments in turn.
fn outlook_by_moments(index: Index, trench: Trench, from: Int, until: Int) -> Outlook {
  var outlook = Outlook { lapses: [], all_covered: [], renewal: none }
  for at in from..until {
    stretches = index.uncovered(trench, moment(at))
    for stretch in stretches {
      open = outlook.lapses.find_where(lapse => {
        lapse.period.until == moment(at) and lapse.stretch == stretch
      })

      if open is some(position) {
        outlook.lapses[position].period.until = moment(at + 1)
      } else {
        outlook.lapses.push(Lapse { stretch, period: between(at, at + 1) })
      }
    }

    if not stretches.is_empty() { continue }

    if edit outlook.all_covered.last() is some(last) and last.until == moment(at) {
      last.until = moment(at + 1)
    } else {
      outlook.all_covered.push(between(at, at + 1))
    }

    if at == until - 1 { outlook.renewal = renewal_by_moments(index, trench, until) }
  }

  outlook
}

fn renewal_by_moments(index: Index, trench: Trench, until: Int) -> Renewal {
  var at = until
  while index.uncovered(trench, moment(at)).is_empty() { at += 1 }

  stretches = index.uncovered(trench, moment(at))
  expiring = index.tickets.filter(ticket => {
    ticket.faults(moment(at - 1)).is_empty() and stretches.any(stretch => {
      stretch.reason is :invalid_tickets(named) and named.any(other => other.id == ticket.id)
    })
  })

  Renewal { by: moment(at), ids: expiring.map(ticket => ticket.id) }
}

// Returns a crowded map whose times are a few microseconds apart, so that ties are common. Some
// tickets are widened into bands across the map, so that the whole trench is often covered.
fn changing_map(edit rng: random.Rng) -> (Index, Trench)? {
  var world = on_grid(rng.below(1 << 32), 1)
  (index, trench) = try make_real(edit world)

  var all = copy index.tickets
  for edit ticket in all {
    ticket.starts = moment(rng.between(-2, 10))
    ticket.expires = ticket.starts + 1us * rng.between(-1, 8)
    for edit response in ticket.responses { response.received = moment(rng.between(-8, 10)) }
    if rng.chance(0.5) {
      (seam, side) = (rng.below(3) * 3, if rng.chance(0.5) { -99 } else { 99 })
      ticket.area = rectangle((Coordinate(seam), -99), (Coordinate(side), 99))
    }
  }

  (Index.of(all), trench)
}

fn expect_model_outlook(seed: Int) -> Outlook? {
  var rng = random.new(seed)
  (index, trench) = try changing_map(edit rng)
  from = rng.between(-3, 10)
  until = from + rng.between(1, 10)
  outlook = index.outlook(trench, between(from, until))
  expect outlook == outlook_by_moments(index, trench, from, until)
  outlook
}

test "a window's outlook is what checking each of its moments gives" (seed: u32) {
  _ = expect_model_outlook(seed)
}

test "outlooks match their moments on a fixed two thousand maps, which have every kind" {
  all = List.filled_by(2000, seed => seed).filter_map(seed => expect_model_outlook(seed))
  expect all.count(outlook => outlook.lapses.is_empty()) >= 10
  expect all.count(outlook => outlook.lapses.size > 10) >= 10
  expect all.count(outlook => outlook.all_covered.size > 1) >= 10
  expect all.count(outlook => outlook.renewal is some(renewal) and renewal.ids.size > 1) >= 10
}

test "responses from over 365 days before a ticket starts change no outlook" (seed: u32) {
  var rng = random.new(seed)
  (index, trench) = changing_map(edit rng) else return

  var all = copy index.tickets
  for edit ticket in all {
    for utility in ticket.notified {
      received = ticket.starts - 24h * 365 - 1us * (1 << rng.below(60))
      position = rng.between(0, ticket.responses.size)
      ticket.responses.insert(position, Response { utility, received })
    }
  }

  window = between(-3, rng.between(-2, 20))
  expect Index.of(all).outlook(trench, window) == index.outlook(trench, window)
}
