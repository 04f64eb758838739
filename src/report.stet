// Writes the answer for a person to read.
import printf
import time { Timestamp }
import ./coverage/coverage { Distance, Stretch }

// Returns a line with the verdict, and then a line for each stretch.
pub fn text(stretches: [Stretch], length: Distance, at: Moment) -> Text {
  verdict = if stretches.is_empty() { "COVERED" } else { "NOT COVERED" }
  var lines = "{verdict} at {Timestamp.of(at)} (trench length {short(length)})\n"
  for Stretch { from, to, reason } in stretches {
    lines.add("{short(from)} to {short(to)}: {printf.replace_control_chars(reason.text())}\n")
  }

  lines
}

fn short(distance: Distance) -> Text { distance.text().without_trailing_zeros() }
