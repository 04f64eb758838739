# Dig ticket coverage index

A library that indexes utility locate tickets, checks whether a trench lies wholly within the valid
ones at a chosen time or all through a window of time, and returns the stretches that don't, with
reasons. The command `digcheck` runs it on your files.

## The command

    stet build -o tmp/digcheck
    tmp/digcheck demo/tickets.json demo/trench.json --at 2027-01-06T08:00:00Z

```text
NOT COVERED at 2027-01-06T08:00:00Z (trench length 90)
15 to 25: no ticket
40 to 70: ticket A-102 (no response from gas)
70 to 70.001: no ticket
70.001 to 90: ticket A-103 (expired at 2026-12-31T08:00:00Z)
```

Without `--at`, the time is now. It exits with 0 if the trench is covered, 1 if it isn't, 2 for bad
input and 3 if its output was lost. Giving an option more than once is bad input, even with equal values.

The trench file is a list of points, such as `[[0, 10], [60, 10], [60, 40]]`. The tickets file is a
list like [demo/tickets.json](demo/tickets.json), with RFC 3339 times. Every field there is required,
and no other is allowed. Both files use the same flat unit, such as feet or meters.

### Checking the whole time that the work lasts

`--until TIME` checks every moment from `--at`, or else now, until just before TIME, which must be
later. The exit code is 0 only if the whole trench is covered throughout.

    echo '[[0, 2], [70, 2]]' > tmp/road.json
    tmp/digcheck demo/tickets.json tmp/road.json --at 2027-01-06T08:00:00Z --until 2027-01-15T17:00:00Z

```text
NOT COVERED from 2027-01-06T08:00:00Z until 2027-01-15T17:00:00Z (trench length 70)
40 to 70 from 2027-01-06T08:00:00Z until 2027-01-07T11:30:00Z: ticket A-102 (no response from gas)
all covered from 2027-01-07T11:30:00Z until 2027-01-15T17:00:00Z
renew by 2027-01-25T08:00:00Z: ticket A-101
```

Every period includes its start and leaves out its end. After the verdict come:

- **The lapses.** Each is a stretch, and a longest period through which it's uncovered for the same
  reason. They're in order of when they begin, and then along the trench.
- **`all covered`,** if there's any lapse, for each longest period in which the whole trench is covered.
- **`renew by`,** if the trench is covered at the window's last moment. It gives the first moment, at or
  after TIME, at which any of it is uncovered, and the tickets that covered that part until then.

### Fewer decimal places

`--places N` rounds every distance in the report to N decimal places, with or without `--until`. N is a
whole number from 0 to 9, and the default is 9.

    tmp/digcheck demo/tickets.json demo/trench.json --at 2027-01-06T08:00:00Z --places 1

```text
NOT COVERED at 2027-01-06T08:00:00Z (trench length 90)
15 to 25: no ticket
40 to 70: ticket A-102 (no response from gas)
70 to 70.1: no ticket
70 to 90: ticket A-103 (expired at 2026-12-31T08:00:00Z)
```

A stretch's start is rounded down and its end up, so the numbers always enclose all of it, and the gap
from 70 to 70.001 still shows. Neighboring stretches may then overlap, as the last two do here. The
trench's length is rounded up.

## The library

Add it to your project with `stet add THIS_FOLDER/src/coverage dig/coverage`. Its interface is
[coverage.stet](src/coverage/coverage.stet), and it uses no files, clock or network.

```stet
import dig/coverage { Index, Point, Polygon, Response, Ticket, Trench }

fn main() {
  now = Clock.now()
  corners = [Point { x: 0, y: 0 }, Point { x: 40, y: 0 }, Point { x: 0, y: 40 }]
  ticket = Ticket {
    id: "A-101",
    area: Polygon.of(corners) else panic("these corners aren't on one line"),
    starts: now - 24h,
    expires: now + 24h,
    notified: ["gas"],
    responses: [Response { utility: "gas", received: now - 30h }],
  }

  index = Index.of([ticket])
  trench = Trench.through([Point { x: 0, y: 10 }, Point { x: 50, y: 10 }])
  for stretch in index.uncovered(trench, now) {
    // This prints "30.000000000 to 50.000000000: no ticket".
    Console.print("{stretch.from} to {stretch.to}: {stretch.reason}")
  }
}
```

`index.outlook(trench, Period { from, until })` answers for a window. Its `Outlook` has the `lapses`,
the `all_covered` periods and any `renewal`, and the trench is covered throughout if there's no lapse.
It fails with `EmptyWindow` unless `until` is later than `from`.

One index answers for any trench and any time. When tickets change, build a new one. `Index.of` fails
with `DuplicateId` if two tickets share an id, or with `BlankUtility` if one notified a blank name.

## How it decides

- **A ticket is valid** from its start until just before its expiry, if it notified at least one
  utility and each one's response has been received by then.
- **A response from more than 365 days before its ticket starts is ignored,** since some systems export
  "not yet" as a date such as `1970-01-01T00:00:00Z`. A day is 24 hours, and a response from exactly 365
  days before still counts. So does any other response from that utility, from when it was received.
- **Two ids are the same** if they're equal once spaces, tabs, line feeds and carriage returns are taken
  off both ends. Such tickets are refused, wherever they lie and whatever their times. Any other
  difference, such as case, makes two ids, and an id is never trimmed in an answer.
- **A boundary line is inside its ticket,** so a trench along an edge or a seam is covered.
- **The geometry is exact,** with no floats and no tolerance. Coordinates are decimals of up to nine
  places, within a billion of zero, and crossings are fractions. A coordinate with more places, such
  as 0.30000000000000004, is refused. It's never rounded, since that could close a real gap.
- **Distances are rounded outward** to nine places, after the verdict is reached. So the thinnest
  gap still has a length, and neighboring stretches may overlap in the last place. A distance holds
  about 9.2 billion units, and a longer trench is refused.
- **The index** is a balanced tree of the tickets' bounding rectangles, with another for the corners
  of each large polygon. Each leg of a trench is clipped against just the nearby edges of the tickets
  whose rectangles it touches. Reading 100,000 tickets and checking a trench across them took 0.2 s
  and 110 MB, and a million took 2 s and 1 GB. A trench of 100,000 legs in a ticket of 200,000
  corners took 0.2 s.
- **Long, thin tickets** get a branch of the tree for each rough shape, which is halved to suit it. So
  100,000 parallel strips with a leg in each took 0.3 s, along either axis, in map order or shuffled.
- **For a window,** the trench is cut once, wherever the tickets over it change, and each part is
  followed through the times of just its own tickets. A year on a row of 50,000 tickets, all with
  different times, took 0.9 s and 100 MB, and on a row of a million it took 16 s and 1.6 GB.

## Limits

- **A placeholder date is only ignored if it's more than 365 days before its ticket starts.** One that's
  any later can't be told from a real response, and may give cover, so leave it out of the file.
- **Thousands of tickets over one place may be slow.** Every leg is checked against each ticket whose
  bounding rectangle it touches, so 20,000 legs across 20,000 long diagonal strips take over a minute.
- **A window is slower where tickets overlap deeply,** since it looks at every ticket over each part of
  the trench, even a covered part. A row of 50,000 that lie 100 deep took 6 s, and 1,000 deep takes over
  a minute.
- **A time outside the years 0 to 9999 is printed as the nearest one inside them.** The verdict still
  goes by the time that was given.

## What's proved, and what's only tested

The numbers are those of the rules in [NOTES.md](NOTES.md). The proofs hold for any tickets, trench,
time and window. Most are about the library's answers. The command's verdict and its exit code are
proved to match those, but that the rest of its report shows them in full is only tested.

| Rule | What's proved |
|-|-|
| 1. No gap is missed | Your whole path is checked, in order. Each place on it that's outside every valid ticket is within a returned stretch. Every place on the trench is inside a valid ticket at every moment of a window with no lapse, of each covered period, and from the window's end until the time to renew. |
| 2. Invalid tickets cover nothing | A ticket is valid, and gives cover, just when it has started, hasn't expired, notified somebody and has every response, leaving out those of rule 11. |
| 3. Tickets cover together | Before its distances are rounded, no length of a stretch is inside a valid ticket. It can only touch that ticket's boundary at single points. There's no lapse while the whole trench is covered, whichever tickets cover it. By rule 9, a covered part of a trench has none either. |
| 4. The index changes nothing | The answer is the same, to the last digit, as checking every edge of every ticket. |
| 5. Distances enclose the stretch | A stretch's two distances enclose all of it and are never equal, at any number of places. Each is the nearest that's sure to enclose it, given that each leg is measured to a billionth of a billionth. |
| 6. Reasons are right | All along a stretch, the tickets over it are just those that it names, in the order given, each with all of its faults and no others. Stretches are in order, and two that adjoin have different tickets. |
| 7. A blank name or a repeated id gets no verdict | No index holds a ticket that notified a blank name. Blank means empty, or only plain spaces, tabs, line feeds and carriage returns, so a no-break space counts as a name. No index holds two tickets whose ids are equal but for spaces, tabs, line feeds and carriage returns at their ends. |
| 8. Your files are judged, at your time | The library gets just the tickets and the points that were decoded from the two named files, in order, with no field changed. It's asked about the time of `--at`, to the microsecond, or else the clock's. A window runs from that time to that of `--until`. The decoding itself is only tested. |
| 9. Lapses match each moment | At every moment of a window, the lapses that hold have each stretch that a check then gives, and no other. Each lapse is within the window and couldn't be longer at either end, and they're in order of when they begin. The order of those that begin together, and that none is listed twice, are only tested. |
| 10. Places only change the numbers | A rounded distance is written with no more places than `--places` allows. That the report rounds every one of its distances is only tested. Whatever the places, the exit code is the library's verdict, and the output begins with `COVERED` or `NOT COVERED` to match. |
| 11. Old responses change nothing | Adding or removing responses from more than 365 days before their ticket starts changes no stretch and no reason, at any moment. By rule 9, that goes for each moment of a window too. |

These are proved too:

- **Covered periods** hold just the window's wholly covered moments, in order, and are never split.
- **A renewal** is given just when the window's last moment is covered. Some of the trench is uncovered
  at the time to renew. The tickets named are just those that covered that part a microsecond before,
  once each and in the order given.
- **The library refuses tickets** just when two share an id, as rule 7 has it, or one notified a blank
  name. For a blank name, it gives that ticket's id.
- **It refuses a polygon** just when all its corners are on one line, and **a window** just when its end
  isn't later than its start. It says that **a trench** has no length just when all its points are the
  same.
- **When the command answers,** it exits with 0 if the library found no stretch, or with `--until` no
  lapse, and otherwise with 1. Apart from `--help`, nothing else exits with 0.

### Where the proofs stop

- **"Inside" is a definition,** which is `contains` in [rings.stet](src/coverage/rings.stet): on the
  ring, or with an odd number of edges due east. It calls none of the code that it judges. The other
  terms are in [terms.stet](src/coverage/terms.stet).
- **A place on a trench is an exact fraction of the way along a leg,** of two whole numbers of up to 127
  bits. The trench's very last point is left out. Where a leg crosses an edge takes at most 123 bits,
  so even the thinnest gap has such a place inside it. That last step is an argument, and not a proof.
- **The claims are about calls that return.** Cross and dot products, crossings and square roots are
  proved never to overflow. Other arithmetic and indexes are checked at run time wherever they aren't
  proved, so a fault there would be a panic and not a wrong answer. A check isn't proved to end, or to
  be fast.
- **Only tested:** decoding the JSON and the command line, refusing an option that's given twice
  (rule 12), the words and numbers as they're printed (beyond rule 10), the trench's total
  length, noticing that a read or a print failed, the other exit codes, refusing a trench for being too
  long, and that the command doesn't refuse good files.

### The tests

They compare the index with a scan of every ticket, and with an independent model in exact arithmetic,
on over 1,700 small, crowded maps. On 500 or more of those, corners are moved by a billionth, so that
they just miss an edge or the trench. Each stretch's distances are checked to the ninth place, along
with its tickets and their faults. More maps have responses within an hour of the 365-day limit.

test/large.py checks the built command on 100,000 tickets, against answers worked out in Python, at
nine places and at two. test/growth.py checks that long trenches and the tickets along them take little
longer together than apart. test/order.py checks that 100,000 long strips take little longer shuffled
than in map order, and drawn stacks of strips check that a search skips most of them.

A window's whole outlook is compared with checking each of its microseconds in turn, on about 2,000
crowded maps whose times often tie. test/window.py checks every line for a year on 50,000 tickets, and
that it takes at most 20 times as long as one moment. Adding responses that are too old to count has to
leave a drawn map's whole outlook as it was.

Drawn tickets and trenches are written as JSON, and have to read back just as the library would take
them directly. Drawn coordinates, with and without exponents, have to be refused just when they break
a limit, with a message that gives it. Drawn distances are rounded down and up, and have to read back
as the nearest numbers with few enough places.
