// Why a ticket has just one list of faults at a moment, and when that list changes.
part of tickets

pub proof fn faults_have_one_list(first: [Fault], second: [Fault], ticket: Ticket, at: Moment) {
  about lists_faults(first, ticket, at), lists_faults(second, ticket, at)
  claim if lists_faults(first, ticket, at) and lists_faults(second, ticket, at) { first == second }

  if lists_faults(first, ticket, at) and lists_faults(second, ticket, at) {
    same_members_sorted(first, second, (a, b) => rank(ticket, a) < rank(ticket, b))
  }
}

// A start and a first response each end a fault, and an expiry begins one.
proof fn faults_change(ticket: Ticket, after: Moment) {
  claim if after < ticket.starts { not has_same_faults_at_both(ticket, after, ticket.starts) }
  claim if after < ticket.expires { not has_same_faults_at_both(ticket, after, ticket.expires) }
  claim every utility in ticket.notified {
    every at: Moment {
      if ticket.has_heard_from(utility, after) != ticket.has_heard_from(utility, at) {
        not has_same_faults_at_both(ticket, after, at)
      }
    }
  } by {
    prove has_fault(ticket, :no_response(utility), after)
      != has_fault(ticket, :no_response(utility), at)
  }

  prove not has_fault(ticket, :not_started(ticket.starts), ticket.starts)
  prove has_fault(ticket, :expired(ticket.expires), ticket.expires)
}
