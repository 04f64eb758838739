#!/usr/bin/env python3
"""Checks that 100,000 long strips take about as long shuffled as they do in map order."""
import random

from harness import digcheck, ticket, write_files

COUNT = 100_000
LENGTH = 2_000_000
MOST_TIMES_LONGER = 5
UNTIL = "2027-01-15T17:00:00Z"


def strip(n, place):
    south, north = 10 * n, 10 * n + 10
    return ticket(n, [place(0, south), place(LENGTH, south), place(LENGTH, north), place(0, north)])


def seconds_to_cover(tickets, path):
    """Returns the times of a check at one moment, and of one for a window."""
    write_files(tickets, path)
    reports = {"a moment": digcheck(), "a window": digcheck("--until", UNTIL)}
    assert all(report.is_covered for report in reports.values())
    return {kind: report.seconds for kind, report in reports.items()}


for axis, place in ("x", lambda x, y: (x, y)), ("y", lambda x, y: (y, x)):
    tickets = [strip(n, place) for n in range(COUNT)]
    path = [place(5 + n % 2, 10 * n) for n in range(COUNT + 1)]
    ordered = seconds_to_cover(tickets, path)
    random.Random(1).shuffle(tickets)
    for kind, seconds in seconds_to_cover(tickets, path).items():
        ratio = seconds / ordered[kind]
        assert ratio <= MOST_TIMES_LONGER, f"along {axis}, for {kind}: {ratio:.0f} times as long"
