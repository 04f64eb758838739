// Locate tickets, and when one allows digging. This file has the types, and each part has one
// subject, with the terms of its claims before its code.
import time { Timestamp }
import ./periods { Period }
import ./polygons { Polygon }

part names, faults, changes, proofs/tickets

// A utility's final word that it has marked its lines, or has none there. It's ignored if it was
// received more than 365 days before its ticket starts.
pub data Response { utility: Text, received: Moment }

pub data Ticket {
  id: Text,
  area: Polygon,
  starts: Moment,
  expires: Moment,
  notified: List<Text>,
  responses: List<Response>,
}

// A reason why a ticket covers nothing.
pub type Fault =
  | not_started(starts: Moment)
  | expired(expires: Moment)
  | nobody_notified
  | no_response(utility: Text)

pub Fault is Shown {
  fn text(self) -> Text {
    match self {
      :not_started(starts) => "doesn't start until {Timestamp.of(starts)}"
      :expired(expires) => "expired at {Timestamp.of(expires)}"
      :nobody_notified => "no utility was notified"
      :no_response(utility) => "no response from {utility}"
    }
  }
}
