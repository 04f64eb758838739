// Short ways to write tickets and answers in tests.
import ./coverage { Distance, Polygon, Response, Stretch, Ticket }

// The time that the tests check at, unless they give another.
pub const now = Moment.from_seconds(1_800_000_000)

pub fn valid(id: Str, take area: Polygon) -> Ticket {
  responses = [Response { utility: "gas", received: now - 2h }]
  Ticket { id, area, starts: now - 1h, expires: now + 1h, notified: ["gas"], responses }
}

pub fn expired(id: Str, take area: Polygon) -> Ticket { Ticket { ..valid(id, area), expires: now } }

pub fn bare(from: Distance, to: Distance) -> Stretch { Stretch { from, to, reason: :no_ticket } }
