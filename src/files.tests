import time { Timestamp }
import ./written { Written, demo_tickets, demo_trench, path_json, tickets_json }

// This is narrow enough for any i32, times such a power of ten, to fit in an i128 as billionths.
type Exponent = Int where -28 <= it <= 19

fn ten_to(power: Int) -> i128 {
  if power == 0 { 1 } else { 10 * ten_to(power - 1) }
}

// Returns three ways to write `digits` times a power of ten, such as 15e-10, 0.15E-8 and
// 0.0000000015.
fn spellings(digits: Int, exponent: Exponent) -> [Text; 3] {
  (sign, figures) = (if digits < 0 { "-" } else { "" }, "{digits.abs()}")
  places = max(-exponent, 0)
  var plain = "{i128(digits.abs()) * ten_to(max(exponent, 0))}".pad_start(places + 1, '0')
  if places > 0 { plain.insert(plain.size - places, ".") }

  ["{digits}e{exponent}", "{sign}0.{figures}E{exponent + figures.size}", "{sign}{plain}"]
}

fn complaint<E: Shown>(parse: fn() fails E) -> Text? {
  parse() catch e { return "{e}" }
  none
}

fn expect_fair_complaints(digits: i32, exponent: Exponent) {
  // In billionths, the number is `part / whole`.
  part = i128(digits) * ten_to(max(exponent + 9, 0))
  whole = ten_to(max(-exponent - 9, 0))
  is_too_fine = part % whole != 0
  is_too_far = part.abs() > whole * 1_000_000_000_000_000_000

  for number in spellings(digits, exponent) {
    ring = "[[0, 0], [40, {number}], [0, 20]]"
    tickets = tickets_json([Written { polygon: ring, notified: [], responses: [] }])
    for (position, said) in [
      (`"[1][1]"`, complaint(() => { _ = parse_trench(ring) })),
      (`"[0].polygon[1][1]"`, complaint(() => { _ = parse_tickets(tickets) })),
    ] {
      expect (said is not none) == (is_too_fine or is_too_far)
      message = said else continue
      expect message.starts_with(position)
      if is_too_fine { expect message.contains("at most 9 digits after the point") }
      if is_too_far { expect message.contains("-1000000000 to 1000000000") }
    }
  }
}

test "a coordinate is refused just if it breaks a limit, and is told which" (
  digits: i32,
  exponent: Exponent,
) {
  expect_fair_complaints(digits, exponent)
}

test "a coordinate is judged rightly on both sides of each limit, at every power of ten" {
  digits: i32 = each(0, 1, -15, 1_000_000_000, -1_000_000_001)
  for exponent in -28..=19 { expect_fair_complaints(digits, exponent) }
}

// Microseconds from 1970, within the years 0 to 9999.
type Micros = Int where -62_167_219_200_000_000 <= it < 253_402_300_800_000_000

fn moment(micros: Micros) -> Moment { Moment.epoch() + 1us * micros }

fn time_text(micros: Micros) -> Text { "{Timestamp.of(moment(micros))}" }

// Any ticket that a file can hold.
data Drawn {
  id: Text,
  corners: List<Point>,
  starts: Micros,
  expires: Micros,
  notified: List<Text>,
  responses: List<(Text, Micros)>,
}

fn Drawn.written(self) -> Written {
  Written {
    id: @id,
    polygon: path_json(@corners),
    starts: time_text(@starts),
    expires: time_text(@expires),
    notified: @notified,
    responses: @responses.map(((utility, at)) => (utility, time_text(at))),
  }
}

fn Drawn.ticket(self) -> Ticket {
  Ticket {
    id: @id,
    area: Polygon.of(@corners) else fail FlatPolygon { id: @id },
    starts: moment(@starts),
    expires: moment(@expires),
    notified: @notified,
    responses: @responses.map(((utility, at)) => Response { utility, received: moment(at) }),
  }
}

test "a file's tickets are indexed, or refused, as if given to the library" (all: List<Drawn>) {
  var kept = List<Drawn>()
  for next in all {
    kept.push(next)
    source = tickets_json(kept.map(drawn => drawn.written()))
    expected = Index.of(kept.map(drawn => drawn.ticket())) catch e {
      expect complaint(() => { _ = parse_tickets(source) }) == "{e}"
      _ = kept.pop()  // Otherwise nearly every long list would only test a refusal.
      continue
    }

    expect parse_tickets(source) == expected
  }
}

test "a file's trench is built, or refused, as if given to the library" (path: List<Point>) {
  expected = Trench.through(path) catch e {
    expect complaint(() => { _ = parse_trench(path_json(path)) }) == "{e}"
    return
  }

  expect parse_trench(path_json(path)) == expected
}

test "a damaged file is read or refused, with no panic" (position: u16, new_byte: u8?) {
  var source = copy demo_tickets
  at = Int(position) % source.size
  if new_byte is some(byte) { source[at] = byte } else { source.truncate(at) }
  index = parse_tickets(source) catch _ { return }
  stretches = index.uncovered(parse_trench(demo_trench), Moment.epoch())
  expect stretches.all(stretch => 0 <= stretch.from < stretch.to <= 90)
}
