# Reviews

## 2027-01-06, of 2f2387f

I found one bug, which is of speed, and no wrong answer.

### Bug: long parallel tickets take minutes, unless the file lists them in map order

**Input.** 100,000 adjoining strips that don't overlap, listed in a shuffled order, and a trench with
one short leg in each. Run `stet build`, then this Python, and then
`tmp/main tmp/strips.json tmp/across.json --at 2027-01-06T08:00:00Z`.

```python
import json, random
n = 100_000
rows = list(range(n))
random.Random(1).shuffle(rows)
day = "2027-01-01T00:00:00Z"
json.dump([{"id": f"T{i}", "starts": day, "expires": "2027-02-01T00:00:00Z",
            "polygon": [[0, 10*i], [20*n, 10*i], [20*n, 10*i + 10], [0, 10*i + 10]],
            "notified": ["gas"], "responses": [{"utility": "gas", "received": day}]}
           for i in rows], open("tmp/strips.json", "w"))
json.dump([[5 + i % 2, 10*i] for i in range(n + 1)], open("tmp/across.json", "w"))
```

**Right answer.** `COVERED`, in about a second at most. The same tickets take 0.25 s without the
shuffle. Each leg touches at most three tickets' rectangles, so this isn't README.md's limit on
thousands of tickets over one place, and README.md gives 0.2 s for this many tickets or legs.

**What it did.** It printed `COVERED` after 116 s, and was as slow with `--until`. With `n` at 10,000,
20,000 and 40,000, it took 0.6, 3.4 and 19 s.

Few users would meet this, since it needs very long strips and very many legs. With strips 100,000
long in place of 2,000,000, or with only 1,000 legs, it took under half a second.

### For the owner to decide

I saw each of these. NOTES.md or README.md gives the rule behind all but the last.

1. **An edge with no ground beside it gives cover.** A polygon is one ring, so two lots may be drawn as
   `[[0,0],[10,0],[90,0],[100,0],[100,10],[90,10],[90,0],[10,0],[10,10],[0,10]]`, joined by a line with
   no width. The trench `[[0,0],[100,0]]` is then `COVERED`, including the 80 units between the lots.
   Would a utility have marked those?
2. **A stale copy of a ticket gives cover if its id differs by a space.** With `"A"` fully answered,
   and `"A "` over the same ground and missing a response, the trench is `COVERED`. With the ids
   equal, the file is refused.
3. **A name that only looks blank counts as a utility.** A ticket that notified just `"\u00a0"`, a
   no-break space, and has a response from that name, gives `COVERED`.
4. **Both slow cases under Limits are real.** 20,000 legs across 20,000 diagonal strips took 86 s. A
   window on 50,000 tickets that lie 1,000 deep took 85 s to print two lines, and one moment took 0.4 s.
5. **A repeated `--at` drops the earlier one without warning.** On a ticket for January,
   `--at 2027-03-01T00:00:00Z --at 2027-01-06T00:00:00Z` exits with 0. The report does show the time
   that was used.

### What I tried

- **A model.** I compared 7,960 whole reports and exit codes with my own model in exact fractions, with
  and without `--until`, at 0 to 9 places. The maps had shared edges, rings that cross themselves, tied
  times, and sizes from billionths to the coordinate limit. Verdicts, reasons, periods, renewals and
  order always matched. In 28 reports, all with corners moved by a billionth, an end was one last digit
  further out than it had to be. That's the safe side, and the rules allow it.
- **Odd input.** Exponents, 400-digit numbers, the longest trench, offsets, the years 0 and 9999,
  fractions of a microsecond, bad `--places`, missing, null and repeated fields, bad UTF-8 and control
  characters in names. Each was read as documented or refused. A leap second is refused.
- **Files.** Empty, cut short, doubled, linked and piped files, and full or closed output.
- **Size.** A town of 100,000 tickets, 100,000 handovers on one lot, a year of renewals, 100 utilities
  along 100,000 legs, and a comb of 200,000 corners. Each took under 3 s, with a year's window too.
- **The library.** README.md's example, in a new project, prints what it says.

## 2027-01-07, of 1ec4286

I found no new bug. The code hasn't changed since the review above, so its bug and its questions are
still open. I looked where it didn't.

### For the owner to decide

I saw each of these, and none breaks a rule in SPEC.md, README.md or NOTES.md.

1. **A placeholder date counts as a response.** Some systems export "not yet" as `0001-01-01T00:00:00Z`
   or `1970-01-01T00:00:00Z`. With either as `received`, a ticket for January 2027 gives `COVERED`. No
   response is too old to count.
2. **A trench on the line between a valid ticket and an unanswered one is covered.** With a valid ticket
   below y = 10, and one above it with no response from gas, `[[0,10],[10,10]]` is `COVERED`. A billionth
   higher, none of it is. That follows from a boundary being inside and a trench having no width, but
   half of a real trench would be in unmarked ground.
3. **One response answers for a name that's notified twice.** `"notified": ["gas", "gas"]` with one
   response gives `COVERED`. That's right for a repeat, and wrong for two utilities with one name.
4. **A repeated `--until` or `--places` drops the earlier one,** as `--at` does. On a ticket for January,
   `--until 2027-03-01T00:00:00Z --until 2027-01-20T00:00:00Z` exits with 0. The dropped value isn't
   checked, so `--places 10 --places 2` is accepted.
5. **Expired tickets slow a window as much as live ones.** I put one valid ticket over a one-leg trench,
   and under it 10,000 of different lengths from the same start, all expired before the window. That
   took 64 s and 400 MB to print `COVERED`, and one moment took 0.02 s. It's README.md's limit on deep
   overlap, but a file that keeps its history only gets deeper. A corridor of 10,000 corners that was
   renewed 130 times took 15 s with a trench of 100,000 legs.

### What I tried

- **Known answers.** I cut gaps a few billionths wide into 2,000 corridors, most of them slanted, as
  shuffled tickets or as one comb, and ran the trench either way. Every distance was exact. Five maps
  went past the coordinate limit, and were rightly refused.
- **Numbers.** I compared 12,000 drawn coordinates with exact fractions, and none was misread. A
  coordinate in quotes, such as `"1.5"`, is accepted, which isn't documented. In quotes it can't have an
  exponent, and the message is then just "isn't valid".
- **The calendar.** I compared 6,000 drawn times with Python, both as `--at` and in a file. They had
  leap days, impossible dates, offsets, long fractions and years before 1970. All matched or were
  rightly refused.
- **The command line.** Empty and missing values, misspelled options, `--`, `--at --help`, file names
  that aren't UTF-8, and another time zone. No mistake passed for `COVERED`, apart from item 4.
- **Text.** Half a surrogate pair, a field repeated through an escape, a byte-order mark, UTF-16,
  comments, a million open brackets, a polygon with holes, and ids with direction marks.
- **Files.** Swapped, a folder, one pipe named twice, the command's own output, a 4.4 GB pipe, and a file
  that was replaced over and over during 500 runs.
- **Speed.** A shuffled town of 100,000 tickets, with county-wide tickets or far-off typos among them, a
  street grid and a ring road each took under a second for 100,000 legs. A spiral took 5 s. Only inputs
  that no real job has took over 40 s: 3,000 legs that each cross 3,000 tickets, and a window in which
  3,000 utilities answer one ticket.
- **The library.** A caller in a new project checked 1,250 windows whose times included the first and
  last `Moment`. Verdicts and renewals were right, and nothing panicked.
