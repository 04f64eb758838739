import ./shapes { rectangle }

fn second(count: Int) -> Moment { Moment.from_seconds(count) }

// Gas and water were notified, and the ticket runs from second 10 to second 20.
fn answered_by(responses: [(Str, Int)]) -> Ticket {
  Ticket {
    id: "A",
    area: rectangle((0, 0), (1, 1)),
    starts: second(10),
    expires: second(20),
    notified: ["gas", "water"],
    responses: responses.map(((utility, at)) => Response { utility, received: second(at) }),
  }
}

test "a ticket is valid from its start until just before its expiry" {
  ticket = answered_by([("water", 5), ("gas", 5)])
  expect ticket.faults(second(10) - 1us) == [:not_started(second(10))]
  expect ticket.faults(second(10)).is_empty()
  expect ticket.faults(second(20) - 1us).is_empty()
  expect ticket.faults(second(20)) == [:expired(second(20))]
}

test "no number of other responses makes up for a missing one" {
  ticket = answered_by([("water", 5), ("water", 6), ("power", 5), ("Gas", 5)])
  expect ticket.faults(second(15)) == [:no_response("gas")]
}

test "a response counts from when it was received" {
  ticket = answered_by([("water", 5), ("gas", 15)])
  expect ticket.faults(second(14)) == [:no_response("gas")]
  expect ticket.faults(second(15)).is_empty()
}

test "a ticket that notified nobody covers nothing" {
  ticket = Ticket { ..answered_by([("gas", 5)]), notified: [] }
  expect ticket.faults(second(15)) == [:nobody_notified]
}

test "every fault is given, once" {
  ticket = Ticket { ..answered_by([]), expires: second(2), notified: ["gas", "water", "gas"] }
  expect ticket.faults(second(5)).map(fault => fault.text()) == [
    "doesn't start until 1970-01-01T00:00:10Z",
    "expired at 1970-01-01T00:00:02Z",
    "no response from gas",
    "no response from water",
  ]
}

test "a ticket becomes valid when the last utility first responds" {
  expect answered_by([("gas", 17), ("water", 12), ("gas", 14), ("power", 19)]).valid_period()
    == Period { from: second(14), until: second(20) }
}

test "a repeated response, or one that nobody asked for, changes nothing" {
  ticket = answered_by([("gas", 17), ("gas", 14), ("power", 15)])
  expect ticket.next_change(second(10)) == second(14)
  expect ticket.next_change(second(14)) == second(20)
  expect ticket.next_change(second(20)) is none
}

type Second = Int where 0 <= it <= 9
type Utility = gas | water | power

test "a ticket's valid period and its changes agree with its faults at each second" (
  starts: Second,
  expires: Second,
  notified: List<Utility>,
  responses: List<(Utility, Second)>,
) {
  ticket = Ticket {
    ..answered_by(responses.map(((utility, at)) => (utility.name, Int(at)))),
    starts: second(starts),
    expires: second(expires),
    notified: notified.map(utility => "{utility.name}"),
  }

  moments = List.filled_by(12, count => second(count - 1))
  valid = ticket.valid_period()
  for at in moments {
    expect (valid.from <= at < valid.until) == ticket.faults(at).is_empty()
    expect ticket.next_change(at)
      == moments.filter(later => later > at and ticket.faults(later) != ticket.faults(at)).min()
  }
}
