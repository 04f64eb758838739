#!/usr/bin/env python3
"""Runs the built program on large inputs, and checks every stretch that it prints."""
import os
import random
import subprocess
from fractions import Fraction
from math import ceil, floor, isqrt

UNIT = 10**9  # Every coordinate and distance here is in billionths.
EXPIRED = "2027-01-05T00:00:00Z"


def decimal(billionths):
    return f"{billionths // UNIT}.{billionths % UNIT:09}".rstrip("0").rstrip(".")


def points_json(points):
    return "[" + ",".join(f"[{decimal(x)},{decimal(y)}]" for x, y in points) + "]"


def ticket_json(number, ring, is_valid):
    expires = "2027-02-01T00:00:00Z" if is_valid else EXPIRED
    return f"""{{"id":"{number}","polygon":{points_json(ring)},
"starts":"2027-01-01T00:00:00Z","expires":"{expires}","notified":["gas"],
"responses":[{{"utility":"gas","received":"2027-01-01T00:00:00Z"}}]}}"""


def check(tickets, path, expected):
    with open("tickets", "w") as file:
        file.write("[" + ",".join(ticket_json(n, *ticket) for n, ticket in enumerate(tickets)) + "]")
    with open("trench", "w") as file:
        file.write(points_json(path))
    command = [os.environ["PROGRAM"], "tickets", "trench", "--at", "2027-01-06T00:00:00Z"]
    check_report(command, expected, places=9)
    check_report(command + ["--places", "2"], expected, places=2)


def check_report(command, expected, places):
    run = subprocess.run(command, capture_output=True, text=True, timeout=120)
    assert run.returncode == 1, run.stderr
    lines = run.stdout.splitlines()[1:]
    assert len(lines) == len(expected), (len(lines), len(expected))
    step = UNIT // 10**places
    for line, (start, end, reason) in zip(lines, expected):
        low, high = floor(Fraction(start, step)) * step, ceil(Fraction(end, step)) * step
        wanted = f"{decimal(low)} to {decimal(high)}: {reason}"
        assert line == wanted, (line, wanted)


def clip_convex(ring, a, b):
    """Returns the part of a segment that's to the left of every edge, or None."""
    low, high = Fraction(0), Fraction(1)
    for p, q in zip(ring, ring[1:] + ring[:1]):
        near, far = ((q[0] - p[0]) * (y - p[1]) - (q[1] - p[1]) * (x - p[0]) for x, y in (a, b))
        if near < 0 and far < 0:
            return None
        if near < 0:
            low = max(low, Fraction(near, near - far))
        if far < 0:
            high = min(high, Fraction(near, near - far))
    return (low, high) if low < high else None


def check_city(side):
    """Crooked blocks tile the map far from its origin, and one in ten has expired."""
    rng = random.Random(1)
    origin, block = 900_000_000 * UNIT, 100 * UNIT
    grid = [
        [tuple(origin + n * block + rng.randrange(block // 5) for n in (x, y)) for y in range(side + 1)]
        for x in range(side + 1)
    ]
    tickets = [
        ([grid[x][y], grid[x + 1][y], grid[x + 1][y + 1], grid[x][y + 1]], rng.random() < 0.9)
        for x in range(side)
        for y in range(side)
    ]
    rng.shuffle(tickets)
    a, b = grid[1][7], grid[side - 1][side - 30]
    length = Fraction(isqrt(((b[0] - a[0]) ** 2 + (b[1] - a[1]) ** 2) * 10**60), 10**30)
    expected = [
        (span[0] * length, span[1] * length, f"ticket {number} (expired at {EXPIRED})")
        for number, (ring, is_valid) in enumerate(tickets)
        if not is_valid and (span := clip_convex(ring, a, b))
    ]
    check(tickets, [a, b], sorted(expected))


def check_comb(slits):
    """One concave polygon has many slits, each a billionth wide."""
    ring = [((slits + 1) * UNIT, 3 * UNIT), ((slits + 1) * UNIT, 0), (0, 0), (0, 3 * UNIT)]
    places = [n * UNIT for n in range(1, slits + 1)]
    for x in places:
        ring += [(x, 3 * UNIT), (x, UNIT), (x + 1, UNIT), (x + 1, 3 * UNIT)]
    path = [(0, 2 * UNIT), ((slits + 1) * UNIT, 2 * UNIT)]
    check([(ring, True)], path, [(x, x + 1, "no ticket") for x in places])


def check_corridor(count):
    """A trench has as many legs as there are tickets, which only an index can check in time."""
    places = [n * UNIT for n in range(count)]
    tickets = [([(x + 1, 0), (x + UNIT, 0), (x + UNIT, UNIT)], True) for x in places]
    path = [(x, 0) for x in places + [count * UNIT]]
    check(tickets, path, [(x, x + 1, "no ticket") for x in places])


def check_route(legs):
    """One ticket follows a surveyed route bend for bend, apart from its first and last legs."""
    path = [(4 * n * UNIT, 3 * (n % 2) * UNIT) for n in range(legs + 1)]
    marked = path[1:-1]
    ring = [(x, y - UNIT) for x, y in marked] + [(x, y + UNIT) for x, y in reversed(marked)]
    ends = [0, 5 * (legs - 1) * UNIT]
    check([(ring, True)], path, [(start, start + 5 * UNIT, "no ticket") for start in ends])


check_city(side=320)
check_comb(slits=50_000)
check_corridor(count=100_000)
check_route(legs=250_000)
