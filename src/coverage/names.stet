// Blank names, and ids that differ only by blanks at their ends.
part of tickets

// The claims spell the blank characters apart from the code, so that one slip can't change both.
// There are fewer of them than in std's `is_blank` or `trim`.
spec fn blank_characters() -> AsciiSet { ascii_set(" \t\n\r") }

// No name that the ticket notified is empty, or has only blanks.
pub spec fn names_its_utilities(ticket: Ticket) -> Bool {
  every name in ticket.notified {
    any byte in name.bytes { not blank_characters().has(byte) }
  }
}

// The ids are equal, but for any blanks at their ends.
pub spec fn have_same_id(a: Ticket, b: Ticket) -> Bool {
  a.id.bytes.trim_chars(blank_characters()) == b.id.bytes.trim_chars(blank_characters())
}

const blanks = ascii_set(" \t\n\r")

internal fn Ticket.notified_blank_name(self) -> Bool {
  claim result == not names_its_utilities(self)

  @notified.any(name => name.bytes.all(byte => blanks.has(byte)))
}

// Two tickets have the same id just when these are equal.
internal fn Ticket.trimmed_id(self) -> Str {
  claim result.bytes == @id.bytes.trim_chars(blank_characters())

  @id.trim_chars(blanks)
}
