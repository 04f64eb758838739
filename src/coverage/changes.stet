// How a ticket's faults change with time.
part of tickets

pub spec fn has_same_faults_at_both(ticket: Ticket, first: Moment, second: Moment) -> Bool {
  every fault: Fault {
    has_fault(ticket, fault, first) == has_fault(ticket, fault, second)
  }
}

// Returns the one period in which the ticket is valid. It's empty if the ticket never is.
internal fn Ticket.valid_period(self) -> Period {
  claim every at: Moment { result.holds(at) == is_valid(self, at) }

  never_valid = Period { from: @expires, until: @expires }
  if @notified.is_empty() { return never_valid }

  var from = @starts
  for utility in @notified {
    received = @first_response(utility) else return never_valid
    from = max(from, received)
  }

  Period { from, until: @expires }
}

// Returns the first moment after this one at which the ticket's faults are different, if any.
internal fn Ticket.next_change(self, after: Moment) -> Moment? {
  claim if result is some(change) {
    after < change and not has_same_faults_at_both(self, after, change)
  }

  claim every at: Moment {
    if after <= at and not (result is some(change) and change <= at) {
      has_same_faults_at_both(self, after, at)
    }
  }

  var changes: List<Moment> = [@starts, @expires]
  changes += @notified.filter_map(utility => @first_response(utility))
  changes.retain(change => after < change)
  proof faults_change(self, after)
  changes.min()
}

fn Ticket.first_response(self, utility: Str) -> Moment? {
  claim every at: Moment {
    (result is some(received) and received <= at) == @has_heard_from(utility, at)
  }

  var first: Moment? = none
  for response in @responses {
    if response.utility == utility and not @is_placeholder(response) {
      first = min(first else response.received, response.received)
    }
  }

  first
}
