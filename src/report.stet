// Writes the answer for a person to read.
import printf
import time { Timestamp }
import ./coverage/coverage { Distance, Lapse, Outlook, Period, Stretch }
import ./rounding { Places }

pub spec fn gives_verdict(report: [u8], is_covered: Bool) -> Bool {
  report.starts_with(if is_covered { "COVERED " } else { "NOT COVERED " })
}

// Returns a line with the verdict, and then a line for each stretch.
pub fn text(stretches: [Stretch], length: Distance, at: Moment, places: Places) -> Text {
  claim gives_verdict(result, stretches.is_empty())

  var lines = verdict_line(stretches.is_empty(), "at {Timestamp.of(at)}", length, places)
  for stretch in stretches {
    (from, to) = rounding.outward(stretch, places)
    lines.add("{from} to {to}: {printf.replace_control_chars(stretch.reason.text())}\n")
  }

  lines
}

// Returns a line with the verdict, and then the lapses, the periods between them and the renewal.
pub fn window_text(outlook: Outlook, length: Distance, window: Period, places: Places) -> Text {
  claim gives_verdict(result, outlook.lapses.is_empty())

  var lines = verdict_line(outlook.lapses.is_empty(), window.text(), length, places)
  for Lapse { stretch, period } in outlook.lapses {
    (from, to) = rounding.outward(stretch, places)
    reason = printf.replace_control_chars(stretch.reason.text())
    lines.add("{from} to {to} {period}: {reason}\n")
  }

  if not outlook.lapses.is_empty() {
    for period in outlook.all_covered { lines.add("all covered {period}\n") }
  }

  if outlook.renewal is some(renewal) {
    names = renewal.ids.map(id => "ticket {id}").join(", ")
    lines.add("renew by {Timestamp.of(renewal.by)}: {printf.replace_control_chars(names)}\n")
  }

  lines
}

// The length is rounded up, so that no stretch ends beyond it.
fn verdict_line(is_covered: Bool, when: Str, length: Distance, places: Places) -> Text {
  verdict = if is_covered { "COVERED" } else { "NOT COVERED" }
  "{verdict} {when} (trench length {rounding.up(length, places)})\n"
}
