// This is narrow enough for any i32, times such a power of ten, to fit in an i128 as billionths.
type Exponent = Int where -28 <= it <= 19

fn ten_to(power: Int) -> i128 {
  if power == 0 { 1 } else { 10 * ten_to(power - 1) }
}

// Returns three ways to write `digits` times a power of ten, such as 15e-10, 0.15E-8 and
// 0.0000000015.
fn spellings(digits: Int, exponent: Exponent) -> [Text; 3] {
  (sign, figures) = (if digits < 0 { "-" } else { "" }, "{digits.abs()}")
  places = max(-exponent, 0)
  var plain = "{i128(digits.abs()) * ten_to(max(exponent, 0))}".pad_start(places + 1, '0')
  if places > 0 { plain.insert(plain.size - places, ".") }

  ["{digits}e{exponent}", "{sign}0.{figures}E{exponent + figures.size}", "{sign}{plain}"]
}

fn complaint<E: Shown>(parse: fn() fails E) -> Text? {
  parse() catch e { return "{e}" }
  none
}

fn expect_fair_complaints(digits: i32, exponent: Exponent) {
  // In billionths, the number is `part / whole`.
  part = i128(digits) * ten_to(max(exponent + 9, 0))
  whole = ten_to(max(-exponent - 9, 0))
  is_too_fine = part % whole != 0
  is_too_far = part.abs() > whole * 1_000_000_000_000_000_000

  for number in spellings(digits, exponent) {
    ring = "[[0, 0], [40, {number}], [0, 20]]"
    tickets = """
      [\{"id": "A", "polygon": {ring}, "notified": [], "responses": [],
      "starts": "2027-01-04T08:00:00Z", "expires": "2027-01-25T08:00:00Z"}]
      """

    for (position, said) in [
      (`"[1][1]"`, complaint(() => { _ = parse_trench(ring) })),
      (`"[0].polygon[1][1]"`, complaint(() => { _ = parse_tickets(tickets) })),
    ] {
      expect (said is not none) == (is_too_fine or is_too_far)
      message = said else continue
      expect message.starts_with(position)
      if is_too_fine { expect message.contains("at most 9 digits after the point") }
      if is_too_far { expect message.contains("-1000000000 to 1000000000") }
    }
  }
}

test "a coordinate is refused just if it breaks a limit, and is told which" (
  digits: i32,
  exponent: Exponent,
) {
  expect_fair_complaints(digits, exponent)
}

test "that holds on both sides of each limit, at every power of ten" {
  digits: i32 = each(0, 1, -15, 1_000_000_000, -1_000_000_001)
  for exponent in -28..=19 { expect_fair_complaints(digits, exponent) }
}
