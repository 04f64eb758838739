#!/usr/bin/env python3
"""Runs the built program on 50,000 tickets and a window of a year, and checks every line.

It also checks that a window takes little longer than one moment does. Checking the whole trench at
each change would take thousands of times longer. That's a ratio of CPU time, as in growth.py.
"""
import json
import os
import random
import resource
import subprocess
from datetime import datetime, timedelta

COUNT = 50_000
YEAR = 365 * 24 * 60 * 60  # Every time here is in seconds from the window's start.
MOST_TIMES_LONGER = 20


def stamp(second):
    return (datetime(2027, 1, 1) + timedelta(seconds=second)).isoformat() + "Z"


def period(start, end):
    return f"from {stamp(start)} until {stamp(end)}"


def ticket(number, west, east, starts, received, expires):
    return {
        "id": str(number),
        "polygon": [[west, 0], [east, 0], [east, 2], [west, 2]],
        "starts": stamp(starts),
        "expires": stamp(expires),
        "notified": ["gas"],
        "responses": [{"utility": "gas", "received": stamp(received)}],
    }


def cpu_of_children():
    usage = resource.getrusage(resource.RUSAGE_CHILDREN)
    return usage.ru_utime + usage.ru_stime


def timed_run(*options):
    command = [os.environ["PROGRAM"], "tickets", "trench", "--at", stamp(0), *options]
    before = cpu_of_children()
    run = subprocess.run(command, capture_output=True, text=True, timeout=120)
    return run, cpu_of_children() - before


def check(tickets, bends, is_covered, details):
    for name, value in ("tickets", tickets), ("trench", [[x, 1] for x in bends]):
        with open(name, "w") as file:
            file.write(json.dumps(value))
    run, seconds = timed_run("--until", stamp(YEAR))
    assert run.returncode == (0 if is_covered else 1), run.stderr

    verdict = "COVERED" if is_covered else "NOT COVERED"
    expected = [f"{verdict} {period(0, YEAR)} (trench length {bends[-1]})"] + details
    lines = run.stdout.splitlines()
    assert len(lines) == len(expected), (len(lines), len(expected))
    for line, wanted in zip(lines, expected):
        assert line == wanted, (line, wanted)

    ratio = seconds / timed_run()[1]
    assert ratio <= MOST_TIMES_LONGER, f"the window took {ratio:.0f} times as long as a moment"


def check_row(bends):
    """Each ticket starts, is answered and expires at its own times, and all are valid at midyear."""
    rng = random.Random(1)
    early = rng.sample(range(1, YEAR // 2), 2 * COUNT)
    late = rng.sample(range(YEAR // 2, YEAR), COUNT)
    tickets, lapses = [], []
    for n, expires in enumerate(late):
        starts, received = sorted(early[2 * n : 2 * n + 2])
        tickets.append(ticket(n, n, n + 1, starts, received, expires))
        lapses += [
            (0, n, starts, f"doesn't start until {stamp(starts)}; no response from gas"),
            (starts, n, received, "no response from gas"),
            (expires, n, YEAR, f"expired at {stamp(expires)}"),
        ]
    rng.shuffle(tickets)
    lines = [
        f"{n} to {n + 1} {period(start, end)}: ticket {n} ({faults})"
        for start, n, end, faults in sorted(lapses)
    ]
    check(tickets, bends, False, lines + [f"all covered {period(max(early), min(late))}"])


def check_bridged_row():
    """One long ticket covers a row whose own tickets come and go beneath it."""
    tickets = [ticket(n, n, n + 2, 600 * n, 600 * n + 1, 600 * n + 5000) for n in range(COUNT)]
    tickets.append(ticket("long", 0, COUNT, 0, 0, YEAR))
    check(tickets, [0, COUNT], True, [f"renew by {stamp(YEAR)}: ticket long"])


def check_relay():
    """Tickets over one place take over from one another, until long after the window."""
    hour = 60 * 60
    tickets = [ticket(n, 0, 9, 0, n * hour, (n + 1) * hour) for n in range(COUNT)]
    random.Random(1).shuffle(tickets)
    check(tickets, [0, 9], True, [f"renew by {stamp(COUNT * hour)}: ticket {COUNT - 1}"])


check_row(bends=[0, COUNT])
check_row(bends=range(COUNT + 1))
check_bridged_row()
check_relay()
