import ./shapes { rectangle }

fn second(count: Int) -> Moment { Moment.from_seconds(count) }

// Gas and water were notified, and the ticket runs from second 10 to second 20.
fn answered_by(responses: [(Str, Int)]) -> Ticket {
  Ticket {
    id: "A",
    area: rectangle((0, 0), (1, 1)),
    starts: second(10),
    expires: second(20),
    notified: ["gas", "water"],
    responses: responses.map(((utility, at)) => Response { utility, received: second(at) }),
  }
}

test "a ticket is valid from its start until just before its expiry" {
  ticket = answered_by([("water", 5), ("gas", 5)])
  expect ticket.faults(second(10) - 1us) == [:not_started(second(10))]
  expect ticket.faults(second(10)).is_empty()
  expect ticket.faults(second(20) - 1us).is_empty()
  expect ticket.faults(second(20)) == [:expired(second(20))]
}

test "no number of other responses makes up for a missing one" {
  ticket = answered_by([("water", 5), ("water", 6), ("power", 5), ("Gas", 5)])
  expect ticket.faults(second(15)) == [:no_response("gas")]
}

test "a response counts from when it was received" {
  ticket = answered_by([("water", 5), ("gas", 15)])
  expect ticket.faults(second(14)) == [:no_response("gas")]
  expect ticket.faults(second(15)).is_empty()
}

test "a ticket that notified nobody covers nothing" {
  ticket = Ticket { ..answered_by([("gas", 5)]), notified: [] }
  expect ticket.faults(second(15)) == [:nobody_notified]
}

test "every fault is given, once" {
  ticket = Ticket { ..answered_by([]), expires: second(2), notified: ["gas", "water", "gas"] }
  expect ticket.faults(second(5)).map(fault => fault.text()) == [
    "doesn't start until 1970-01-01T00:00:10Z",
    "expired at 1970-01-01T00:00:02Z",
    "no response from gas",
    "no response from water",
  ]
}
