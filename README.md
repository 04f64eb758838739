# Dig ticket coverage index

Before digging, a contractor opens a *locate ticket*, which asks the utilities to mark their buried
lines inside a polygon on the map. The ticket allows digging there between its start and its expiry,
once every utility that was notified has responded.

This project checks whether a planned trench lies wholly within valid tickets, at one moment or all
through a window of time. It lists each stretch that doesn't, however thin, and says why. It's a
library, with a command named `digcheck` that runs it on your files.

Its main promise is proved for any tickets, trench and time: it never says that a trench is covered
when some of it isn't. Reading the JSON, most of the report's wording, and speed are only tested.
[The last section](#whats-proved-and-whats-only-tested) has the details.

## Checking a trench

From this folder, build the command and run it on the demo's tickets and trench.

    stet build -o tmp/digcheck
    tmp/digcheck demo/tickets.json demo/trench.json --at 2027-01-06T08:00:00Z

```text
NOT COVERED at 2027-01-06T08:00:00Z (trench length 90)
15 to 25: no ticket
40 to 70: ticket A-102 (no response from gas)
70 to 70.001: no ticket
70.001 to 90: ticket A-103 (expired at 2026-12-31T08:00:00Z)
```

The first line is the verdict. Each line after it is an uncovered stretch, given as distances along
the trench from its first point. It names the tickets that lie over the stretch, in the order of your
file, and all that's wrong with each. Without `--at`, the time is now.

The command exits with 0 if the trench is covered, 1 if it isn't, 2 for bad input and 3 if its output
was lost. Giving an option more than once is bad input, even with equal values.

### Your two files

The trench file is a JSON list of the points that the trench runs through, such as
`[[0, 10], [60, 10], [60, 40]]`. The tickets file is a JSON list like this one.

```json
[
  {
    "id": "A-101",
    "polygon": [[0, 0], [40, 0], [40, 20], [0, 20]],
    "starts": "2027-01-04T08:00:00Z",
    "expires": "2027-01-25T08:00:00Z",
    "notified": ["gas", "water"],
    "responses": [{"utility": "gas", "received": "2027-01-02T10:15:00Z"}]
  }
]
```

| Field | What it holds |
|-|-|
| `id` | The ticket's name in the report. |
| `polygon` | The corners of the ticket's area, in order, each as `[x, y]`. |
| `starts`, `expires` | When the ticket begins and ends. |
| `notified` | The names of the utilities that were asked to mark their lines. |
| `responses` | The answers so far, each with its `utility` and the time that it was `received`. |

Every field is required, and no other is allowed. Times are written as in RFC 3339. Both files use the
same flat unit, such as feet or meters.

### Checking the whole time that the work lasts

`--until TIME` checks every moment from `--at`, or else now, until just before TIME, which must be
later. The exit code is 0 only if the whole trench is covered throughout.

    echo '[[0, 2], [70, 2]]' > tmp/road.json
    tmp/digcheck demo/tickets.json tmp/road.json --at 2027-01-06T08:00:00Z --until 2027-01-15T17:00:00Z

```text
NOT COVERED from 2027-01-06T08:00:00Z until 2027-01-15T17:00:00Z (trench length 70)
40 to 70 from 2027-01-06T08:00:00Z until 2027-01-07T11:30:00Z: ticket A-102 (no response from gas)
all covered from 2027-01-07T11:30:00Z until 2027-01-15T17:00:00Z
renew by 2027-01-25T08:00:00Z: ticket A-101
```

Every period includes its start and leaves out its end. Three kinds of line may follow the verdict.

- **A lapse** is a stretch, and a longest period through which it's uncovered for the same reason.
  Lapses are in order of when they begin, and then along the trench.
- **`all covered`** gives each longest period in which the whole trench is covered. It's only printed if
  there's a lapse.
- **`renew by`** is printed if the trench is covered at the window's last moment. It gives the first
  moment, at or after TIME, at which any of it is uncovered, and the tickets that covered that part
  until then.

### Showing fewer decimal places

`--places N` rounds every distance in the report to N decimal places, with or without `--until`. N is a
whole number from 0 to 9, and the default is 9.

    tmp/digcheck demo/tickets.json demo/trench.json --at 2027-01-06T08:00:00Z --places 1

```text
NOT COVERED at 2027-01-06T08:00:00Z (trench length 90)
15 to 25: no ticket
40 to 70: ticket A-102 (no response from gas)
70 to 70.1: no ticket
70 to 90: ticket A-103 (expired at 2026-12-31T08:00:00Z)
```

Distances are rounded after the verdict is reached. A stretch's start is rounded down and its end up,
so the numbers always enclose all of it, and the thinnest gap still has a length. Neighboring stretches
may then overlap, even at nine places, as the last two do here. The trench's length is rounded up, so
that no stretch ends beyond it.

## Using the library

Add it to your project with `stet add THIS_FOLDER/src/coverage dig/coverage`. Its interface is
[coverage.stet](src/coverage/coverage.stet), and it uses no files, clock or network.

```stet
import dig/coverage { Index, Point, Polygon, Response, Ticket, Trench }

fn main() {
  now = Clock.now()
  corners = [Point { x: 0, y: 0 }, Point { x: 40, y: 0 }, Point { x: 0, y: 40 }]
  ticket = Ticket {
    id: "A-101",
    area: Polygon.of(corners) else panic("these corners aren't on one line"),
    starts: now - 24h,
    expires: now + 24h,
    notified: ["gas"],
    responses: [Response { utility: "gas", received: now - 30h }],
  }

  index = Index.of([ticket])
  trench = Trench.through([Point { x: 0, y: 10 }, Point { x: 50, y: 10 }])
  for stretch in index.uncovered(trench, now) {
    // This prints "30.000000000 to 50.000000000: no ticket".
    Console.print("{stretch.from} to {stretch.to}: {stretch.reason}")
  }
}
```

One index answers for any trench and any time. When tickets change, build a new one. `Index.of` fails
with `DuplicateId` if two tickets share an id, or with `BlankUtility` if one notified a blank name.

`index.outlook(trench, Period { from, until })` answers for a window. Its `Outlook` has the `lapses`,
the `all_covered` periods and any `renewal`, and the trench is covered throughout if there's no lapse.
It fails with `EmptyWindow` unless `until` is later than `from`.

## What counts as covered

- **A ticket is valid** from its start until just before its expiry, if it notified at least one
  utility and each one's response has been received by then.
- **A response from more than 365 days before its ticket starts is ignored,** since some systems export
  "not yet" as a date such as `1970-01-01T00:00:00Z`. A day is 24 hours, and a response from exactly 365
  days before still counts. So does any other response from that utility, from when it was received.
- **Valid tickets cover a trench together** where they adjoin or overlap, or follow one another in time.
- **A boundary line is inside its ticket,** so a trench along an edge or a seam is covered.
- **The geometry is exact,** with no floats and no tolerance. Where a trench crosses an edge is kept as
  a fraction.

[NOTES.md](NOTES.md) has the finer points.

## What's refused

Any of these is bad input, and gets no verdict. A bad ticket is refused wherever it lies, and whatever
its times. The *blanks* here are plain spaces, tabs, line feeds and carriage returns.

- **Two tickets have the same id,** once blanks are taken off both ends. Any other difference, such as
  case, makes two ids, and an id is never trimmed in an answer.
- **A ticket notified a blank name,** which is one that's empty or has only blanks. So a no-break space
  counts as a name.
- **A polygon has all of its corners on one line.**
- **A coordinate is more than a billion from zero, or has more than nine decimal places,** as
  0.30000000000000004 does. It's never rounded, since that could close a real gap.
- **A trench doesn't have two different points,** or is longer than about 9.2 billion units, which is
  the most that a distance holds.

## Limits and speed

- **A placeholder date is only ignored if it's more than 365 days before its ticket starts.** One that's
  any later can't be told from a real response, and may give cover, so leave it out of the file.
- **A time outside the years 0 to 9999 is printed as the nearest one inside them.** The verdict still
  goes by the time that was given.
- **Thousands of tickets over one place may be slow.** The index is a balanced tree of the tickets'
  bounding rectangles, with a branch for each rough shape, and another tree for each large polygon's
  corners. Each *leg*, or straight part of a trench, is checked against the nearby edges of every ticket
  whose rectangle it touches.
- **A window is slower where tickets overlap deeply.** The trench is cut once, wherever the tickets over
  it change, and each part is followed through the times of all its tickets, even a covered part.

These times include reading the files.

| Input | Time and memory |
|-|-|
| A trench across a map of 100,000 tickets | 0.2 s and 110 MB |
| The same on a map of a million | 2 s and 1 GB |
| 100,000 legs in one ticket of 200,000 corners | 0.2 s |
| 100,000 parallel strips with a leg in each, along either axis and in any order | 0.3 s |
| 20,000 legs across 20,000 long diagonal strips | over a minute |
| A year's window on a row of 50,000 tickets, all with different times | 0.9 s and 100 MB |
| The same on a row of a million | 16 s and 1.6 GB |
| A window on a row of 50,000 tickets that lie 100 deep | 6 s |
| The same, 1,000 deep | over a minute |

## What's proved, and what's only tested

`stet prove` checks the proofs, and `stet test --scripts` runs the tests.

### Proved

The proofs hold for any tickets, trench, time and window. Most are about the library's answers, and the
command's verdict and exit code are proved to match those. The numbers are those of the rules in
[NOTES.md](NOTES.md).

| Rule | What's proved |
|-|-|
| 1. No gap is missed | Your whole path is checked, in order, and each place on it that's outside every valid ticket is within a returned stretch. There's no such place at any moment of a window with no lapse, of a covered period, or from the window's end until the time to renew. |
| 2. Invalid tickets cover nothing | A ticket is valid, and gives cover, just when it has started, hasn't expired, notified somebody and has every response, leaving out those of rule 11. |
| 3. Tickets cover together | Before its distances are rounded, no length of a stretch is inside a valid ticket. It can only touch that ticket's boundary at single points. There's no lapse while the whole trench is covered, whichever tickets cover it, and by rule 9, a covered part of a trench has none either. |
| 4. The index changes nothing | The answer is the same, to the last digit, as checking every edge of every ticket. |
| 5. Distances enclose the stretch | A stretch's two distances enclose all of it and are never equal, at any number of places. Each is the nearest that's sure to enclose it, given that each leg is measured to a billionth of a billionth. |
| 6. Reasons are right | All along a stretch, the tickets over it are just those that it names, in the order given, each with all of its faults and no others. Stretches are in order, and two that adjoin have different tickets. |
| 7. A blank name or a repeated id gets no verdict | The library refuses tickets just when one notified a blank name, or two have ids that are equal but for blanks at their ends. No index holds such tickets. For a blank name, the refusal gives that ticket's id. |
| 8. Your files are judged, at your time | The library gets just the tickets and the points that were decoded from the two named files, in order, with no field changed. It's asked about the time of `--at`, to the microsecond, or else the clock's. A window runs from that time to that of `--until`. |
| 9. Lapses match each moment | At every moment of a window, the lapses that hold have each stretch that a check then gives, and no other. Each lapse is within the window and couldn't be longer at either end, and they're in order of when they begin. |
| 10. Places don't change the verdict | A rounded distance is written with no more places than `--places` allows. Whatever the places, the exit code is the library's verdict, and the output begins with `COVERED` or `NOT COVERED` to match. |
| 11. Old responses change nothing | Adding or removing responses from more than 365 days before their ticket starts changes no stretch and no reason, at any moment. By rule 9, that goes for each moment of a window too. |

These are proved too.

- **Covered periods** hold just the window's wholly covered moments, in order, and are never split.
- **A renewal** is given just when the window's last moment is covered. Some of the trench is uncovered
  at the time to renew. The tickets named are just those that covered that part a microsecond before,
  once each and in the order given.
- **The library refuses a polygon** just when all its corners are on one line, and **a window** just when
  its end isn't later than its start. It says that **a trench** has no length just when all its points
  are the same.
- **When the command answers,** it exits with 0 if the library found no stretch, or with `--until` no
  lapse, and otherwise with 1. Apart from `--help`, nothing else exits with 0.

### Where the proofs stop

- **"Inside" is a definition,** which is `contains` in [rings.stet](src/coverage/rings.stet). A point is
  inside a polygon if it's on an edge, or has an odd number of edges due east. That definition calls
  none of the code that it judges. The index's other terms are in [terms.stet](src/coverage/terms.stet).
- **A place on a trench is an exact fraction of the way along a leg,** of two whole numbers of up to 127
  bits. The trench's very last point is left out. Where a leg crosses an edge takes at most 123 bits,
  so even the thinnest gap has such a place inside it. That last step is an argument, and not a proof.
- **The claims are about calls that return.** Cross and dot products, crossings and square roots are
  proved never to overflow. Other arithmetic and indexes are checked at run time wherever they aren't
  proved, so a fault there would be a panic and not a wrong answer. A check isn't proved to end.

### Only tested

- **Reading the input** is only tested. That includes decoding the JSON and the command line, refusing an
  option that's given twice (rule 12) or a trench that's too long, and accepting every good file.
- **The report after its verdict** is only tested to show the library's answer in full, in the right
  words and with every distance rounded. So is the trench's total length.
- **Lapses that begin together** are only tested to be in order along the trench, and it's only tested
  that no lapse is listed twice.
- **Noticing that a read or a print failed** is only tested, and so are the exit codes 2 and 3.
- **Speed** is only tested.

The tests compare the index with a scan of every ticket, and with an independent model in exact
arithmetic, on over 1,700 small, crowded maps, many with corners that miss by a billionth. On about
2,000 more, they compare a window with checking each of its microseconds in turn. Generated files have
to read back as they were written, or be refused for the right reason, and generated distances have to
be rounded rightly.

The scripts in test/ run the built command on about 100,000 tickets, and check its lines against answers
worked out in Python. They also compare its running times, to catch a long trench, a shuffled file or a
year's window that's far slower than it should be.
