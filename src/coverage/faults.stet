// What's wrong with a ticket at one moment.
part of tickets

// The response was received more than 365 days before the ticket starts.
spec fn is_too_old(response: Response, ticket: Ticket) -> Bool {
  ticket.starts - response.received > 24h * 365
}

pub spec fn differ_only_in_old_responses(a: Ticket, b: Ticket) -> Bool {
  b == Ticket { ..a, responses: b.responses }
    and (every response in a.responses { b.responses.has(response) or is_too_old(response, a) })
    and every response in b.responses { a.responses.has(response) or is_too_old(response, b) }
}

pub spec fn is_valid(ticket: Ticket, at: Moment) -> Bool {
  ticket.starts <= at < ticket.expires
    and ticket.notified.size > 0
    and every utility in ticket.notified {
      any response in ticket.responses {
        response.utility == utility and response.received <= at and not is_too_old(response, ticket)
      }
    }
}

pub spec fn has_fault(ticket: Ticket, fault: Fault, at: Moment) -> Bool {
  match fault {
    :not_started(starts) => starts == ticket.starts and at < starts
    :expired(expires) => expires == ticket.expires and expires <= at
    :nobody_notified => ticket.notified.size == 0
    :no_response(utility) => ticket.notified.has(utility) and every response in ticket.responses {
      response.utility != utility or at < response.received or is_too_old(response, ticket)
    }
  }
}

// Missing responses come last, in the order that their utilities were notified.
spec fn rank(ticket: Ticket, fault: Fault) -> Int {
  match fault {
    :not_started(_) => -3
    :expired(_) => -2
    :nobody_notified => -1
    :no_response(utility) => ticket.notified.find(utility) else ticket.notified.size
  }
}

// The list has each of the ticket's faults once, in order, and nothing else.
pub spec fn lists_faults(faults: [Fault], ticket: Ticket, at: Moment) -> Bool {
  (every fault: Fault { faults.has(fault) == has_fault(ticket, fault, at) })
    and faults.strictly_sorted((a, b) => rank(ticket, a) < rank(ticket, b))
}

const max_response_lead = 24h * 365

// Returns all that's wrong with the ticket at this time. It covers its area if there's nothing.
pub fn Ticket.faults(self, at: Moment) -> List<Fault> {
  claim result.is_empty() == is_valid(self, at)
  claim lists_faults(result, self, at)

  var faults = List<Fault>()
  if at < @starts { faults.push(:not_started(@starts)) }
  if at >= @expires { faults.push(:expired(@expires)) }
  if @notified.is_empty() { faults.push(:nobody_notified) }
  for done, utility in @notified {
    invariant every fault: Fault {
      faults.has(fault) == (has_fault(self, fault, at) and rank(self, fault) < done)
    }

    invariant faults.strictly_sorted((a, b) => rank(self, a) < rank(self, b))

    if not @has_heard_from(utility, at) { faults.push_unique(:no_response(utility)) }
  }

  faults
}

fn Ticket.has_heard_from(self, utility: Str, at: Moment) -> Bool {
  @responses.any(response => {
    response.utility == utility and not @is_placeholder(response) and response.received <= at
  })
}

// Some systems write "not yet" as a date such as 1970-01-01, so a response from too long before the
// ticket starts is ignored.
fn Ticket.is_placeholder(self, response: Response) -> Bool {
  @starts - response.received > max_response_lead
}
