# Notes

## Open questions
- **Is a ticket that notified no utility valid?** No response is missing from it, but nobody has
  marked anything either. We chose the safer reading: it covers nothing.
- **Does a response count before it was received?** We say no, so that a check of a past time gives
  the answer that was true then. Every response therefore needs a time.
- **Can a utility take a response back?** We assume not. A response is final, and an interim one such
  as "delayed" has to be left out of the ticket.

## Rules that must always hold
1. I'm never told that a trench is covered if any length of it, however thin, lies outside every
   valid ticket.
2. A ticket covers nothing before it starts, once it has expired, or while even one notified utility
   hasn't responded.
3. Valid tickets that adjoin or overlap cover my trench together, with no false gap at the seam.
4. The index gives me the same answer as checking every ticket one by one.
5. The distances that I'm given enclose the whole uncovered stretch, and never round it away.
6. Each uncovered stretch names just the tickets that lie over it, and all that's wrong with each.
