# Dig ticket coverage index

A library that indexes utility locate tickets, checks whether a trench lies wholly within the valid
ones at a chosen time, and returns the stretches that don't, with reasons. The command `digcheck`
runs it on your files.

## The command

    stet build -o tmp/digcheck
    tmp/digcheck demo/tickets.json demo/trench.json --at 2027-01-06T08:00:00Z

```text
NOT COVERED at 2027-01-06T08:00:00Z (trench length 90)
15 to 25: no ticket
40 to 70: ticket A-102 (no response from gas)
70 to 70.001: no ticket
70.001 to 90: ticket A-103 (expired at 2026-12-31T08:00:00Z)
```

Without `--at`, the time is now. It exits with 0 if the trench is covered, 1 if it isn't, 2 for bad
input and 3 if its output was lost.

The trench file is a list of points, such as `[[0, 10], [60, 10], [60, 40]]`. The tickets file is a
list like [demo/tickets.json](demo/tickets.json), with RFC 3339 times. Every field there is required,
and no other is allowed. Both files use the same flat unit, such as feet or meters.

## The library

Add it to your project with `stet add THIS_FOLDER/src/coverage dig/coverage`. Its interface is
[coverage.stet](src/coverage/coverage.stet), and it uses no files, clock or network.

```stet
import dig/coverage { Index, Point, Polygon, Response, Ticket, Trench }

fn main() {
  now = Clock.now()
  corners = [Point { x: 0, y: 0 }, Point { x: 40, y: 0 }, Point { x: 0, y: 40 }]
  ticket = Ticket {
    id: "A-101",
    area: Polygon.of(corners) else panic("these corners aren't on one line"),
    starts: now - 24h,
    expires: now + 24h,
    notified: ["gas"],
    responses: [Response { utility: "gas", received: now - 30h }],
  }

  index = Index.of([ticket])
  trench = Trench.through([Point { x: 0, y: 10 }, Point { x: 50, y: 10 }])
  for stretch in index.uncovered(trench, now) {
    // This prints "30.000000000 to 50.000000000: no ticket".
    Console.print("{stretch.from} to {stretch.to}: {stretch.reason}")
  }
}
```

One index answers for any trench and any time. When tickets change, build a new one.

## How it decides

- **A ticket is valid** from its start until just before its expiry, if it notified at least one
  utility and each one's response has been received by then.
- **A boundary line is inside its ticket,** so a trench along an edge or a seam is covered.
- **The geometry is exact,** with no floats and no tolerance. Coordinates are decimals of up to nine
  places, within a billion of zero, and crossings are fractions. A coordinate with more places is
  refused, since rounding it could close a real gap.
- **Distances are rounded outward** to nine places, after the verdict is reached. So the thinnest
  gap still has a length, and neighboring stretches may overlap in the last place. A distance holds
  about 9.2 billion units, and a longer trench is refused.
- **The index** is a balanced tree of bounding rectangles. Each leg of a trench is clipped against
  every edge of just the tickets whose rectangles it touches. Reading 100,000 tickets and checking a
  trench across them took 0.2 s and 110 MB, and a million took 2 s and 1 GB.

## What's proved, and what's only tested

The numbers are those of the rules in [NOTES.md](NOTES.md).

| Rule | Proved | Only tested |
|-|-|-|
| 1. No gap is missed | A trench keeps every leg of its path, and gets no uncovered stretches only if all of each leg is in parts that were found inside valid tickets. | Finding those parts, by clipping a leg to a polygon. |
| 2. Invalid tickets cover nothing | A ticket has no faults just when it's valid, and a covered trench rests on valid tickets alone. | |
| 3. Tickets cover together | A leg's gaps are exactly what the parts found on it leave out, however those adjoin or overlap. | That all the parts are found. |
| 4. The index changes nothing | The tree loses no rectangle, and a search finds the same ones as testing each in turn. | That a ticket whose rectangle is missed can't matter, so that whole answers match. |
| 5. Distances enclose the stretch | Given bounds on a leg's start and length, a distance along it is rounded outward. | Those bounds, and joining stretches. |
| 6. Reasons are right | | All of it. |

Reading the files and printing the report are only tested. The cross and dot products are proved never
to overflow, and other arithmetic is checked at run time wherever it isn't proved.

The tests compare the index with a scan of every ticket, and with an independent model, on over a
thousand small, crowded maps. test/large.py checks the built command on 100,000 tickets, against
answers worked out in Python.
