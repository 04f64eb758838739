# Notes

## Open questions
None.

## Rules that must always hold
1. I'm never told that a trench is covered, or that renewal can wait, through a moment at which any
   length of it, however thin, lies outside every valid ticket.
2. A ticket covers nothing before it starts, once it has expired, or while even one notified utility
   hasn't responded. One that notified nobody covers nothing.
3. Valid tickets that adjoin, overlap or follow one another cover my trench together, with no false
   gap at the seam and no false lapse at the handover.
4. The index gives me the same answer as checking every ticket one by one.
5. A stretch's start is rounded down and its end up, so the distances that I'm given enclose all of
   it, and never round it away, however few decimal places I ask for.
6. Each uncovered stretch names just the tickets that lie over it, and all that's wrong with each.
7. I never get a verdict from tickets of which one notified a blank name, or of which two have ids
   that are equal but for any blanks at their ends.
8. The command judges the tickets and the trench just as my files give them, at the time that I asked
   for, or else now. With `--until`, it judges them from then until just before that time.
9. At every moment of my window, the lapses that hold then are just the stretches that a check at that
   moment gives me, however short the lapse or thin the stretch.
10. No distance in my report has more decimal places than I asked for, and asking for fewer never
    changes my verdict.
11. A response dated more than 365 days before its ticket starts never changes my answer.
12. I never get a verdict if I gave an option twice.

## Other rules
- Utilities' names have to match exactly, untrimmed and case included. A response from a utility that
  wasn't notified is ignored, even if its name is blank.
- A response that counts is final. So an interim one, such as "delayed", has to be left out of the
  ticket.
- When two tickets have the same id, the refusal names the later one's, with any padding that it has.
- A ticket that expires before it starts is accepted, and is never valid.
- A polygon is one ring, in either direction, which may repeat its first corner at the end. If the
  ring crosses itself, ground that it goes around an even number of times is outside.
- An edge gives cover even with no ground beside it, as on a spike with no width, or a ring that only
  goes out along a bent line and back.
- A trench is a line with no width. A point that repeats the one before it is skipped.
- A stretch runs on around bends, and ends where cover begins or the tickets over it change. A ticket
  that touches a trench at a single point neither cuts a stretch nor is named by it.
- A ticket's faults are listed once each: not started, expired, nobody notified, and then missing
  responses in the order that the utilities were notified.
- A coordinate that's too large or has too many places is refused with its position, and with a
  limit that it breaks. The message may give both limits.
- A file is refused if it gives a field twice, a time with no offset, or a point with a height.
- Every time loses its fraction of a microsecond. So a start, an expiry or a response can count up to
  a microsecond early, and a window that starts and ends within the same microsecond is refused.
- If a window has no lapse, the library gives the whole window as its one covered period.
- `--places` never joins, drops or reorders lines, even if two then overlap or read the same.
