// Examples of the index's answers at one moment, and of the tickets that it refuses.
import ./samples { bare, expired, now, valid }
import ./shapes { Pair, notched, points, polygon, rectangle }

fn uncovered(take all: List<Ticket>, path: [Pair]) -> List<Stretch> {
  Index.of(all).uncovered(Trench.through(points(path)), now)
}

test "with no tickets, the whole trench is one stretch" {
  expect uncovered([], [(0, 0), (3, 4), (3, 9)]) == [bare(0, 10)]
}

test "tickets that share a slanted edge leave no gap, even if only one has a corner on it" {
  west = valid("west", polygon([(0, 0), (0.3, 0), (0.9, 2.1), (0, 2.1)]))
  east = valid("east", polygon([(0.3, 0), (0.5, 0.7), (0.9, 2.1), (2, 2.1), (2, 0)]))
  expect uncovered([west, east], [(0.1, 0.1), (1.9, 0.8), (0.1, 1.7)]).is_empty()
}

test "a gap of a billionth between two tickets is reported" {
  west = valid("west", rectangle((0, 0), (5, 9)))
  east = valid("east", rectangle((5.000000001, 0), (9, 9)))
  expect uncovered([west, east], [(0, 1), (9, 1)]) == [bare(5, 5.000000001)]
}

test "a gap far thinner than a billionth is reported, and has a length" {
  // The wedge between these is 10^-27 wide where the trench crosses it.
  west = valid("west", polygon([(-9, 0), (0, 0), (0, 1_000_000_000)]))
  east = valid("east", polygon([(9, 0), (0, 0), (0.000000001, 1_000_000_000)]))
  expect uncovered([west, east], [(-1, 0.000000001), (1, 0.000000001)]) == [bare(1, 1.000000001)]
  expect uncovered([west, east], [(-1, 0), (1, 0)]).is_empty()
}

test "an edge gives cover even with no ground beside it" {
  bent = valid("bent", polygon([(0, 0), (3, 4), (6, 0), (3, 4)]))
  expect uncovered([bent], [(0, 0), (3, 4), (6, 0), (0, 0)]) == [bare(10, 16)]
}

test "a trench that doubles back over a notch is uncovered twice" {
  expect uncovered([valid("U", notched())], [(1, 5), (9, 5), (1, 5)]) == [bare(3, 5), bare(11, 13)]
}

test "a stretch isn't cut by a ticket that it only touches" {
  expect uncovered([valid("A", rectangle((3, 4), (9, 9)))], [(0, 0), (3, 4), (6, 0)])
    == [bare(0, 10)]
}

test "stretches aren't joined across a covered leg" {
  top = valid("top", rectangle((0, 5), (5, 9)))
  expect uncovered([top], [(0, 0), (0, 5), (5, 5), (5, 0)]) == [bare(0, 5), bare(10, 15)]
}

test "a gap is cut where its reason changes" {
  all = [
    valid("good", rectangle((0, 0), (2, 9))),
    expired("old", rectangle((1, 0), (5, 9))),
    Ticket { ..valid("new", rectangle((4, 0), (7, 9))), responses: [] },
  ]
  lapsed = InvalidTicket { id: "old", faults: [:expired(now)] }
  waiting = InvalidTicket { id: "new", faults: [:no_response("gas")] }
  expect uncovered(all, [(0, 1), (9, 1)]) == [
    Stretch { from: 2, to: 4, reason: :invalid_tickets([lapsed]) },
    Stretch { from: 4, to: 5, reason: :invalid_tickets([lapsed, waiting]) },
    Stretch { from: 5, to: 7, reason: :invalid_tickets([waiting]) },
    bare(7, 9),
  ]
}

test "two tickets with one id are refused" {
  expect Index.of([valid("A", notched()), expired("A", notched())]) fails DuplicateId { id: "A" }
}

type Blank = Char where it is ' ' | '\t' | '\n' | '\r'

data Padding { before: List<Blank>, after: List<Blank> }

fn Padding.around(self, id: Str) -> Text {
  @before.map(blank => "{blank}").join("") + id + @after.map(blank => "{blank}").join("")
}

test "ids that differ only by blanks at their ends are refused, whatever the place and time" (
  stem: Text,
  first: Padding,
  second: Padding,
) {
  id = second.around(stem)
  all = [
    valid(first.around(stem), notched()),
    valid("not {stem}.", notched()),
    expired(id, rectangle((50, 50), (60, 60))),
  ]
  expect Index.of(all) fails DuplicateId { id }
}

test "ids that differ by more than blanks at their ends are two, and are kept as given" {
  other = each("a 1", "A1", "A  1", "A\t1", "A 1\u{b}", "\u{c}A 1", "A 1\u{a0}", "\u{0}A 1")
  ids: List<Text> = [" A 1\n", "\t{other} "]
  expect Index.of(ids.map(id => valid(id, notched()))).tickets.map(ticket => ticket.id) == ids
}

test "a blank name is refused, wherever it is among the tickets and their names" {
  var all = ["A", "B", "C"].map(id => valid(id, notched()))
  number = each(0..3)
  all[number].notified.insert(each(0, 1), each("", " ", "\t", "\n", "\r", "\r\n \t "))
  id = all[number].id
  expect Index.of(all) fails BlankUtility { id }
}

test "only spaces, tabs, line feeds and carriage returns make a name blank" {
  utility = each("\u{b}", "\u{c}", "\u{a0}", "\u{200b}", "\u{3000}", " a ")
  responses = [Response { utility, received: now }]
  ticket = Ticket { ..valid("A", notched()), notified: [utility], responses }
  expect uncovered([ticket], [(0, 1), (9, 1)]).is_empty()
}
