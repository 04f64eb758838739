#!/usr/bin/env python3
"""Runs the built program on large inputs, and checks every stretch that it prints."""
import random
from fractions import Fraction
from math import ceil, floor, isqrt

from harness import EXPIRED, EXPIRES, digcheck, expect_lines, ticket, write_files

UNIT = 10**9  # Every coordinate and distance here is in billionths.


def decimal(billionths):
    return f"{billionths // UNIT}.{billionths % UNIT:09}".rstrip("0").rstrip(".")


def decimals(points):
    return [(decimal(x), decimal(y)) for x, y in points]


def stretch_line(start, end, reason, places):
    step = UNIT // 10**places
    low, high = floor(Fraction(start, step)) * step, ceil(Fraction(end, step)) * step
    return f"{decimal(low)} to {decimal(high)}: {reason}"


def check(areas, path, stretches):
    """Each area is a ticket's ring and whether it's valid. A stretch is (start, end, reason)."""
    tickets = [
        ticket(number, decimals(ring), expires=EXPIRES if is_valid else EXPIRED)
        for number, (ring, is_valid) in enumerate(areas)
    ]
    write_files(tickets, decimals(path))
    for places, report in (9, digcheck()), (2, digcheck("--places", "2")):
        assert not report.is_covered
        expect_lines(report.lines[1:], [stretch_line(*stretch, places) for stretch in stretches])


def clip_convex(ring, a, b):
    """Returns the part of a segment that's to the left of every edge, or None."""
    low, high = Fraction(0), Fraction(1)
    for p, q in zip(ring, ring[1:] + ring[:1]):
        near, far = ((q[0] - p[0]) * (y - p[1]) - (q[1] - p[1]) * (x - p[0]) for x, y in (a, b))
        if near < 0 and far < 0:
            return None
        if near < 0:
            low = max(low, Fraction(near, near - far))
        if far < 0:
            high = min(high, Fraction(near, near - far))
    return (low, high) if low < high else None


def check_city(side):
    """Crooked blocks tile the map far from its origin, and one in ten has expired."""
    rng = random.Random(1)
    origin, block = 900_000_000 * UNIT, 100 * UNIT
    grid = [
        [tuple(origin + n * block + rng.randrange(block // 5) for n in (x, y)) for y in range(side + 1)]
        for x in range(side + 1)
    ]
    areas = [
        ([grid[x][y], grid[x + 1][y], grid[x + 1][y + 1], grid[x][y + 1]], rng.random() < 0.9)
        for x in range(side)
        for y in range(side)
    ]
    rng.shuffle(areas)
    a, b = grid[1][7], grid[side - 1][side - 30]
    length = Fraction(isqrt(((b[0] - a[0]) ** 2 + (b[1] - a[1]) ** 2) * 10**60), 10**30)
    expected = [
        (span[0] * length, span[1] * length, f"ticket {number} (expired at {EXPIRED})")
        for number, (ring, is_valid) in enumerate(areas)
        if not is_valid and (span := clip_convex(ring, a, b))
    ]
    check(areas, [a, b], sorted(expected))


def check_comb(slits):
    """One concave polygon has many slits, each a billionth wide."""
    ring = [((slits + 1) * UNIT, 3 * UNIT), ((slits + 1) * UNIT, 0), (0, 0), (0, 3 * UNIT)]
    places = [n * UNIT for n in range(1, slits + 1)]
    for x in places:
        ring += [(x, 3 * UNIT), (x, UNIT), (x + 1, UNIT), (x + 1, 3 * UNIT)]
    path = [(0, 2 * UNIT), ((slits + 1) * UNIT, 2 * UNIT)]
    check([(ring, True)], path, [(x, x + 1, "no ticket") for x in places])


def check_corridor(count):
    """A trench has as many legs as there are tickets, which only an index can check in time."""
    places = [n * UNIT for n in range(count)]
    areas = [([(x + 1, 0), (x + UNIT, 0), (x + UNIT, UNIT)], True) for x in places]
    path = [(x, 0) for x in places + [count * UNIT]]
    check(areas, path, [(x, x + 1, "no ticket") for x in places])


def check_route(legs):
    """One ticket follows a surveyed route bend for bend, apart from its first and last legs."""
    path = [(4 * n * UNIT, 3 * (n % 2) * UNIT) for n in range(legs + 1)]
    marked = path[1:-1]
    ring = [(x, y - UNIT) for x, y in marked] + [(x, y + UNIT) for x, y in reversed(marked)]
    ends = [0, 5 * (legs - 1) * UNIT]
    check([(ring, True)], path, [(start, start + 5 * UNIT, "no ticket") for start in ends])


check_city(side=320)
check_comb(slits=50_000)
check_corridor(count=100_000)
check_route(legs=250_000)
