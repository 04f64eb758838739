// Writes the answer for a person to read. Any text that comes from a ticket, such as an id or a
// utility's name, has to go in by `end_with_tickets`.
import printf
import time { Timestamp }
import ./coverage/coverage { Distance, Lapse, Outlook, Period, Stretch }
import ./rounding { Places }

pub spec fn gives_verdict(report: [u8], is_covered: Bool) -> Bool {
  report.starts_with(if is_covered { "COVERED " } else { "NOT COVERED " })
}

// Returns a line with the verdict, and then a line for each stretch.
pub fn moment_text(stretches: [Stretch], length: Distance, at: Moment, places: Places) -> Text {
  claim gives_verdict(result, stretches.is_empty())

  var lines = verdict_line(stretches.is_empty(), "at {Timestamp.of(at)}", length, places)
  for stretch in stretches { add_stretch(edit lines, stretch, none, places) }
  lines
}

// Returns a line with the verdict, and then the lapses, the periods between them and the renewal.
pub fn window_text(outlook: Outlook, length: Distance, window: Period, places: Places) -> Text {
  claim gives_verdict(result, outlook.lapses.is_empty())

  var lines = verdict_line(outlook.lapses.is_empty(), window.text(), length, places)
  for Lapse { stretch, period } in outlook.lapses {
    add_stretch(edit lines, stretch, period, places)
  }

  if not outlook.lapses.is_empty() {
    for period in outlook.all_covered { lines.add("all covered {period}\n") }
  }

  if outlook.renewal is some(renewal) {
    lines.add("renew by {Timestamp.of(renewal.by)}")
    end_with_tickets(edit lines, renewal.ids.map(id => "ticket {id}").join(", "))
  }

  lines
}

// The length is rounded up, so that no stretch ends beyond it.
fn verdict_line(is_covered: Bool, when: Str, length: Distance, places: Places) -> Text {
  verdict = if is_covered { "COVERED" } else { "NOT COVERED" }
  "{verdict} {when} (trench length {rounding.up(length, places)})\n"
}

// A lapse's line has its period, and is otherwise the same as a stretch's at one moment.
inline fn add_stretch(edit lines: Text, stretch: Stretch, period: Period?, places: Places) {
  (from, to) = rounding.outward(stretch, places)
  lines.add("{from} to {to}")
  if period is some(when) {
    lines.push(' ')
    lines.add(when.text())
  }

  end_with_tickets(edit lines, stretch.reason.text())
}

// Ends a line with what it has to say about tickets. Other people write their ids and names, and a
// line feed or a terminal's escape in one could forge a line such as "COVERED".
inline fn end_with_tickets(edit lines: Text, words: Str) {
  lines.add(": ")
  lines.add(printf.replace_control_chars(words))
  lines.push('\n')
}
