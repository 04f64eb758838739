#!/usr/bin/env python3
"""Runs the built program on 50,000 tickets and a window of a year, and checks every line.

It also checks that a window takes little longer than one moment does. Checking the whole trench at
each change would take thousands of times longer.
"""
import random
from datetime import datetime, timedelta

from harness import digcheck, expect_lines, ticket, write_files

COUNT = 50_000
YEAR = 365 * 24 * 60 * 60  # Every time here is in seconds from the window's start.
MOST_TIMES_LONGER = 20


def stamp(second):
    return (datetime(2027, 1, 1) + timedelta(seconds=second)).isoformat() + "Z"


def period(start, end):
    return f"from {stamp(start)} until {stamp(end)}"


def lot(name, west, east, starts, received, expires):
    ring = [(west, 0), (east, 0), (east, 2), (west, 2)]
    return ticket(name, ring, stamp(starts), stamp(received), stamp(expires))


def check(tickets, bends, is_covered, details):
    write_files(tickets, [(x, 1) for x in bends])
    report = digcheck("--until", stamp(YEAR), at=stamp(0))
    assert report.is_covered == is_covered

    verdict = "COVERED" if is_covered else "NOT COVERED"
    heading = f"{verdict} {period(0, YEAR)} (trench length {bends[-1]})"
    expect_lines(report.lines, [heading] + details)

    ratio = report.seconds / digcheck(at=stamp(0)).seconds
    assert ratio <= MOST_TIMES_LONGER, f"the window took {ratio:.0f} times as long as a moment"


def check_row(bends):
    """Each ticket starts, is answered and expires at its own times, and all are valid at midyear."""
    rng = random.Random(1)
    early = rng.sample(range(1, YEAR // 2), 2 * COUNT)
    late = rng.sample(range(YEAR // 2, YEAR), COUNT)
    tickets, lapses = [], []
    for n, expires in enumerate(late):
        starts, received = sorted(early[2 * n : 2 * n + 2])
        tickets.append(lot(n, n, n + 1, starts, received, expires))
        lapses += [
            (0, n, starts, f"doesn't start until {stamp(starts)}; no response from gas"),
            (starts, n, received, "no response from gas"),
            (expires, n, YEAR, f"expired at {stamp(expires)}"),
        ]
    rng.shuffle(tickets)
    lines = [
        f"{n} to {n + 1} {period(start, end)}: ticket {n} ({faults})"
        for start, n, end, faults in sorted(lapses)
    ]
    check(tickets, bends, False, lines + [f"all covered {period(max(early), min(late))}"])


def check_bridged_row():
    """One long ticket covers a row whose own tickets come and go beneath it."""
    tickets = [lot(n, n, n + 2, 600 * n, 600 * n + 1, 600 * n + 5000) for n in range(COUNT)]
    tickets.append(lot("long", 0, COUNT, 0, 0, YEAR))
    check(tickets, [0, COUNT], True, [f"renew by {stamp(YEAR)}: ticket long"])


def check_relay():
    """Tickets over one place take over from one another, until long after the window."""
    hour = 60 * 60
    tickets = [lot(n, 0, 9, 0, n * hour, (n + 1) * hour) for n in range(COUNT)]
    random.Random(1).shuffle(tickets)
    check(tickets, [0, 9], True, [f"renew by {stamp(COUNT * hour)}: ticket {COUNT - 1}"])


check_row(bends=[0, COUNT])
check_row(bends=range(COUNT + 1))
check_bridged_row()
check_relay()
