// Writes the answer for a person to read.
import printf
import time { Timestamp }
import ./coverage/coverage { Distance, Reason, Stretch }

// Returns a line with the verdict, and then a line for each stretch.
pub fn text(stretches: [Stretch], length: Distance, at: Moment) -> Text {
  verdict = if stretches.is_empty() { "COVERED" } else { "NOT COVERED" }
  var lines = "{verdict} at {Timestamp.of(at)} (trench length {short(length)})\n"
  for Stretch { from, to, reason } in stretches {
    lines.add("{short(from)} to {short(to)}: {printf.replace_control_chars(explain(reason))}\n")
  }

  lines
}

fn short(distance: Distance) -> Text { distance.text().without_trailing_zeros() }

fn explain(reason: Reason) -> Text {
  match reason {
    :no_ticket => "no ticket"
    :invalid_tickets(tickets) => tickets
      .map(ticket => {
        faults = ticket.faults.map(fault => fault.text()).join("; ")
        "ticket {ticket.id} ({faults})"
      })
      .join(", ")
  }
}
