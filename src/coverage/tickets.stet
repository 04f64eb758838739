// Locate tickets, and when one allows digging.
import time { Timestamp }
import ./periods { Period }
import ./polygons { Polygon }

// A utility's final word that it has marked its lines, or has none there. It's ignored if it was
// received more than 365 days before its ticket starts.
pub data Response { utility: Text, received: Moment }

pub data Ticket {
  id: Text,
  area: Polygon,
  starts: Moment,
  expires: Moment,
  notified: List<Text>,
  responses: List<Response>,
}

// A reason why a ticket covers nothing.
pub type Fault =
  | not_started(starts: Moment)
  | expired(expires: Moment)
  | nobody_notified
  | no_response(utility: Text)

pub Fault is Shown {
  fn text(self) -> Text {
    match self {
      :not_started(starts) => "doesn't start until {Timestamp.of(starts)}"
      :expired(expires) => "expired at {Timestamp.of(expires)}"
      :nobody_notified => "no utility was notified"
      :no_response(utility) => "no response from {utility}"
    }
  }
}

// No name that the ticket notified is blank. Fewer characters count as blank here than in std's
// `is_blank` or `trim`.
pub spec fn names_its_utilities(ticket: Ticket) -> Bool {
  every name in ticket.notified {
    any byte in name.bytes { byte is not ' ' | '\t' | '\n' | '\r' }
  }
}

// The ids are equal, but for any of those four characters at their ends.
pub spec fn have_same_id(a: Ticket, b: Ticket) -> Bool {
  padding = ascii_set(" \t\n\r")
  a.id.bytes.trim_chars(padding) == b.id.bytes.trim_chars(padding)
}

const blanks = ascii_set(" \t\n\r")

internal fn Ticket.notified_blank_name(self) -> Bool {
  claim result == not names_its_utilities(self)

  @notified.any(name => name.bytes.all(byte => blanks.has(byte)))
}

// Two tickets have the same id just when these are equal.
internal fn Ticket.trimmed_id(self) -> Str {
  claim result.bytes == @id.bytes.trim_chars(ascii_set(" \t\n\r"))

  @id.trim_chars(blanks)
}

// The response was received more than 365 days before the ticket starts.
spec fn is_too_old(response: Response, ticket: Ticket) -> Bool {
  ticket.starts - response.received > 24h * 365
}

pub spec fn differ_only_in_old_responses(a: Ticket, b: Ticket) -> Bool {
  b == Ticket { ..a, responses: b.responses }
    and (every response in a.responses { b.responses.has(response) or is_too_old(response, a) })
    and every response in b.responses { a.responses.has(response) or is_too_old(response, b) }
}

pub spec fn is_valid(ticket: Ticket, at: Moment) -> Bool {
  ticket.starts <= at < ticket.expires
    and ticket.notified.size > 0
    and every utility in ticket.notified {
      any response in ticket.responses {
        response.utility == utility and response.received <= at and not is_too_old(response, ticket)
      }
    }
}

pub spec fn has_fault(ticket: Ticket, fault: Fault, at: Moment) -> Bool {
  match fault {
    :not_started(starts) => starts == ticket.starts and at < starts
    :expired(expires) => expires == ticket.expires and expires <= at
    :nobody_notified => ticket.notified.size == 0
    :no_response(utility) => ticket.notified.has(utility) and every response in ticket.responses {
      response.utility != utility or at < response.received or is_too_old(response, ticket)
    }
  }
}

// Missing responses come last, in the order that their utilities were notified.
spec fn rank(ticket: Ticket, fault: Fault) -> Int {
  match fault {
    :not_started(_) => -3
    :expired(_) => -2
    :nobody_notified => -1
    :no_response(utility) => ticket.notified.find(utility) else ticket.notified.size
  }
}

// The list has each of the ticket's faults once, in order, and nothing else.
pub spec fn lists_faults(faults: [Fault], ticket: Ticket, at: Moment) -> Bool {
  (every fault: Fault { faults.has(fault) == has_fault(ticket, fault, at) })
    and faults.strictly_sorted((a, b) => rank(ticket, a) < rank(ticket, b))
}

pub proof fn faults_have_one_list(first: [Fault], second: [Fault], ticket: Ticket, at: Moment) {
  about lists_faults(first, ticket, at), lists_faults(second, ticket, at)
  claim if lists_faults(first, ticket, at) and lists_faults(second, ticket, at) { first == second }

  if lists_faults(first, ticket, at) and lists_faults(second, ticket, at) {
    same_members_sorted(first, second, (a, b) => rank(ticket, a) < rank(ticket, b))
  }
}

// Returns all that's wrong with the ticket at this time. It covers its area if there's nothing.
pub fn Ticket.faults(self, at: Moment) -> List<Fault> {
  claim result.is_empty() == is_valid(self, at)
  claim lists_faults(result, self, at)

  var faults = List<Fault>()
  if at < @starts { faults.push(:not_started(@starts)) }
  if at >= @expires { faults.push(:expired(@expires)) }
  if @notified.is_empty() { faults.push(:nobody_notified) }
  for done, utility in @notified {
    invariant every fault: Fault {
      faults.has(fault) == (has_fault(self, fault, at) and rank(self, fault) < done)
    }

    invariant faults.strictly_sorted((a, b) => rank(self, a) < rank(self, b))

    if not @has_heard_from(utility, at) { faults.push_unique(:no_response(utility)) }
  }

  faults
}

fn Ticket.has_heard_from(self, utility: Str, at: Moment) -> Bool {
  @responses.any(response => @counts(response, utility) and response.received <= at)
}

const max_response_lead = 24h * 365

// Some systems write "not yet" as a date such as 1970-01-01, so a response from too long before the
// ticket starts is ignored.
fn Ticket.counts(self, response: Response, utility: Str) -> Bool {
  response.utility == utility and @starts - response.received <= max_response_lead
}

// Returns the one period in which the ticket is valid. It's empty if the ticket never is.
internal fn Ticket.valid_period(self) -> Period {
  claim every at: Moment { result.holds(at) == is_valid(self, at) }

  never_valid = Period { from: @expires, until: @expires }
  if @notified.is_empty() { return never_valid }

  var from = @starts
  for utility in @notified {
    received = @first_response(utility) else return never_valid
    from = max(from, received)
  }

  Period { from, until: @expires }
}

pub spec fn has_same_faults(ticket: Ticket, first: Moment, second: Moment) -> Bool {
  every fault: Fault {
    has_fault(ticket, fault, first) == has_fault(ticket, fault, second)
  }
}

// Returns the first moment after this one at which the ticket's faults are different, if any.
internal fn Ticket.next_change(self, after: Moment) -> Moment? {
  claim if result is some(change) { after < change and not has_same_faults(self, after, change) }
  claim every at: Moment {
    if after <= at and not (result is some(change) and change <= at) {
      has_same_faults(self, after, at)
    }
  }

  var changes: List<Moment> = [@starts, @expires]
  changes += @notified.filter_map(utility => @first_response(utility))
  changes.retain(change => after < change)
  proof faults_change(self, after)
  changes.min()
}

// A start and a first response each end a fault, and an expiry begins one.
proof fn faults_change(ticket: Ticket, after: Moment) {
  claim if after < ticket.starts { not has_same_faults(ticket, after, ticket.starts) }
  claim if after < ticket.expires { not has_same_faults(ticket, after, ticket.expires) }
  claim every utility in ticket.notified {
    every at: Moment {
      if ticket.has_heard_from(utility, after) != ticket.has_heard_from(utility, at) {
        not has_same_faults(ticket, after, at)
      }
    }
  } by {
    prove has_fault(ticket, :no_response(utility), after)
      != has_fault(ticket, :no_response(utility), at)
  }

  prove not has_fault(ticket, :not_started(ticket.starts), ticket.starts)
  prove has_fault(ticket, :expired(ticket.expires), ticket.expires)
}

fn Ticket.first_response(self, utility: Str) -> Moment? {
  claim every at: Moment {
    (result is some(received) and received <= at) == @has_heard_from(utility, at)
  }

  var first: Moment? = none
  for response in @responses {
    if @counts(response, utility) { first = min(first else response.received, response.received) }
  }

  first
}
