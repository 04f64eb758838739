// Writes the answer for a person to read.
import printf
import time { Timestamp }
import ./coverage/coverage { Distance, Lapse, Outlook, Period, Stretch }

// Returns a line with the verdict, and then a line for each stretch.
pub fn text(stretches: [Stretch], length: Distance, at: Moment) -> Text {
  var lines = verdict_line(stretches.is_empty(), "at {Timestamp.of(at)}", length)
  for Stretch { from, to, reason } in stretches {
    lines.add("{short(from)} to {short(to)}: {printf.replace_control_chars(reason.text())}\n")
  }

  lines
}

// Returns a line with the verdict, and then the lapses, the periods between them and the renewal.
pub fn window_text(outlook: Outlook, length: Distance, window: Period) -> Text {
  var lines = verdict_line(outlook.lapses.is_empty(), window.text(), length)
  for Lapse { stretch, period } in outlook.lapses {
    reason = printf.replace_control_chars(stretch.reason.text())
    lines.add("{short(stretch.from)} to {short(stretch.to)} {period}: {reason}\n")
  }

  if not outlook.lapses.is_empty() {
    for period in outlook.all_covered { lines.add("all covered {period}\n") }
  }

  if outlook.renewal is some(renewal) {
    names = renewal.ids.map(id => "ticket {id}").join(", ")
    lines.add("renew by {Timestamp.of(renewal.by)}: {printf.replace_control_chars(names)}\n")
  }

  lines
}

fn verdict_line(is_covered: Bool, when: Str, length: Distance) -> Text {
  verdict = if is_covered { "COVERED" } else { "NOT COVERED" }
  "{verdict} {when} (trench length {short(length)})\n"
}

fn short(distance: Distance) -> Text { distance.text().without_trailing_zeros() }
