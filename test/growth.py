#!/usr/bin/env python3
"""Checks that a trench and its tickets take little longer together than they do apart.

Work that grows with the product of two sizes, such as legs and corners, or legs and tickets, makes
that hundreds of times longer.
"""
import math
import random

from harness import EXPIRED, EXPIRES, digcheck, ticket, write_files

LEGS = 20_000
MOST_TIMES_LONGER = 20
HALF_WIDTH = 2

# How far each kind of route turns at its nth bend, in radians. Every leg is one unit long.
TURNS = {
    "straight road": lambda rng, n: 0,
    "winding road": lambda rng, n: rng.gauss(0, 0.05),
    "ring road": lambda rng, n: 2 * math.pi / LEGS,
    "switchbacks": lambda rng, n: (-1) ** (n // 500) * math.pi / 20 if n % 500 < 20 else 0,
}


def draw_route(rng, turn):
    """Returns each bend's place and heading."""
    x, y, heading = 0, 0, rng.uniform(0, 2 * math.pi)
    route = []
    for n in range(LEGS + 1):
        route.append((x, y, heading))
        heading += turn(rng, n)
        x, y = x + math.cos(heading), y + math.sin(heading)
    return route


def beside(route, offset):
    return [
        (round(x - offset * math.sin(heading), 3), round(y + offset * math.cos(heading), 3))
        for x, y, heading in route
    ]


def tickets_along(route, legs_each, expires):
    parts = [route[n : n + legs_each + 1] for n in range(0, LEGS, legs_each)]
    rings = [beside(part, HALF_WIDTH) + beside(part[::-1], -HALF_WIDTH) for part in parts]
    return [ticket(number, ring, expires=expires) for number, ring in enumerate(rings)]


def cpu_seconds(tickets, path):
    write_files(tickets, path)
    return digcheck().seconds


rng = random.Random(1)
too_slow = []
for kind, turn in TURNS.items():
    route = draw_route(rng, turn)
    for legs_each in 1, 100, LEGS:
        for expires in EXPIRED, EXPIRES:
            tickets = tickets_along(route, legs_each, expires)
            # The trench is inside the tickets, on their edge or just outside.
            path = beside(route, rng.choice([0, HALF_WIDTH, HALF_WIDTH + 1]))
            apart = cpu_seconds(tickets, path[:2]) + cpu_seconds([], path)
            ratio = cpu_seconds(tickets, path) / apart
            if ratio > MOST_TIMES_LONGER:
                too_slow.append(f"{kind}, {legs_each} legs a ticket, to {expires}: {ratio:.0f} times")

assert not too_slow, "\n".join(too_slow)
