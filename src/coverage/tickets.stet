// Locate tickets, and when one allows digging.
import time { Timestamp }
import ./polygons { Polygon }

// A utility's final word that it has marked its lines, or has none there.
pub data Response { utility: Text, received: Moment }

pub data Ticket {
  id: Text,
  area: Polygon,
  starts: Moment,
  expires: Moment,
  notified: List<Text>,
  responses: List<Response>,
}

// A reason why a ticket covers nothing.
pub type Fault =
  | not_started(starts: Moment)
  | expired(expires: Moment)
  | nobody_notified
  | no_response(utility: Text)

pub Fault is Shown {
  fn text(self) -> Text {
    match self {
      :not_started(starts) => "doesn't start until {Timestamp.of(starts)}"
      :expired(expires) => "expired at {Timestamp.of(expires)}"
      :nobody_notified => "no utility was notified"
      :no_response(utility) => "no response from {utility}"
    }
  }
}

pub spec fn is_valid(ticket: Ticket, at: Moment) -> Bool {
  ticket.starts <= at < ticket.expires
    and ticket.notified.size > 0
    and every utility in ticket.notified {
      any response in ticket.responses { response.utility == utility and response.received <= at }
    }
}

// Returns all that's wrong with the ticket at this time. It covers its area if there's nothing.
pub fn Ticket.faults(self, at: Moment) -> List<Fault> {
  claim result.is_empty() == is_valid(self, at)

  var faults = List<Fault>()
  if at < @starts { faults.push(:not_started(@starts)) }
  if at >= @expires { faults.push(:expired(@expires)) }
  if @notified.is_empty() { faults.push(:nobody_notified) }
  for utility in @notified {
    if not @has_heard_from(utility, at) { faults.push_unique(:no_response(utility)) }
  }

  faults
}

fn Ticket.has_heard_from(self, utility: Str, at: Moment) -> Bool {
  @responses.any(response => response.utility == utility and response.received <= at)
}
