# Notes

## Open questions
- **Is a ticket that notified no utility valid?** No response is missing from it, but nobody has
  marked anything either. We chose the safer reading: it covers nothing.
- **Does a response count before it was received?** We say no, so that a check of a past time gives
  the answer that was true then. Every response therefore needs a time.
- **Can a utility take a response back?** We assume not. A response is final, and an interim one such
  as "delayed" has to be left out of the ticket.
- **Should an edge with no ground beside it give cover?** Today it does, so a ring that only goes out
  along a bent line and back covers a trench on that line. We could refuse such a ring instead.
- **Should a blank utility name be refused?** Today it's a name like any other, so a ticket that
  notified only `""`, and has a response from `""`, is valid.
- **Should a coordinate with more than nine places be rounded?** We refuse the file, since rounding
  could close a gap. Many mapping tools write more, as in 0.30000000000000004, so their users have to
  round first.
- **Do fractions of a microsecond matter?** We drop them, so a ticket or a response can count up to a
  microsecond early. We could round those times up, or refuse them.
- **Can thousands of tickets crowd around one place?** We assume not. Every leg is checked against
  each ticket whose bounding rectangle it touches, so 20,000 legs across 20,000 long diagonal strips
  take over a minute. That would need an index of tighter shapes.

## Rules that must always hold
1. I'm never told that a trench is covered if any length of it, however thin, lies outside every
   valid ticket.
2. A ticket covers nothing before it starts, once it has expired, or while even one notified utility
   hasn't responded.
3. Valid tickets that adjoin or overlap cover my trench together, with no false gap at the seam.
4. The index gives me the same answer as checking every ticket one by one.
5. The distances that I'm given enclose the whole uncovered stretch, and never round it away.
6. Each uncovered stretch names just the tickets that lie over it, and all that's wrong with each.

## Other rules
- A utility's name has to match exactly, case included. A response from one that wasn't notified is
  ignored.
- Two tickets with one id, or a polygon whose corners are all on one line, are refused, and then
  there's no answer.
- A ticket that expires before it starts is accepted, and is never valid.
- A polygon is one ring, in either direction, which may repeat its first corner at the end. If the
  ring crosses itself, ground that it goes around an even number of times is outside. Every edge is
  inside, even that of a spike with no width.
- A trench is a line with no width, and needs two different points. A point that repeats the one
  before it is skipped.
- A stretch runs on around bends, and ends where cover begins or the tickets over it change. Its
  tickets are listed in the order that they were given.
- A ticket's faults are listed once each: not started, expired, nobody notified, and then missing
  responses in the order that the utilities were notified.
- A ticket that touches a trench at a single point neither cuts a stretch nor is named by it.
- A file is refused if it gives a field twice, a time with no offset, or a point with a height.
- Times count to the microsecond, and finer digits are dropped.
