#!/usr/bin/env python3
"""Checks that a trench and its tickets take little longer together than they do apart.

Work that grows with the product of two sizes, such as legs and corners, or legs and tickets, makes
that hundreds of times longer. These are ratios of CPU time, so they hold on a slow or busy machine.
"""
import json
import math
import os
import random
import resource
import subprocess

LEGS = 20_000
MOST_TIMES_LONGER = 20
HALF_WIDTH = 2

# How far each kind of route turns at its nth bend, in radians. Every leg is one unit long.
TURNS = {
    "straight road": lambda rng, n: 0,
    "winding road": lambda rng, n: rng.gauss(0, 0.05),
    "ring road": lambda rng, n: 2 * math.pi / LEGS,
    "switchbacks": lambda rng, n: (-1) ** (n // 500) * math.pi / 20 if n % 500 < 20 else 0,
}


def draw_route(rng, turn):
    """Returns each bend's place and heading."""
    x, y, heading = 0, 0, rng.uniform(0, 2 * math.pi)
    route = []
    for n in range(LEGS + 1):
        route.append((x, y, heading))
        heading += turn(rng, n)
        x, y = x + math.cos(heading), y + math.sin(heading)
    return route


def beside(route, offset):
    return [
        (round(x - offset * math.sin(heading), 3), round(y + offset * math.cos(heading), 3))
        for x, y, heading in route
    ]


def tickets_along(route, legs_each, expires):
    parts = [route[n : n + legs_each + 1] for n in range(0, LEGS, legs_each)]
    return [
        {
            "id": str(number),
            "polygon": beside(part, HALF_WIDTH) + beside(part[::-1], -HALF_WIDTH),
            "starts": "2027-01-01T00:00:00Z",
            "expires": expires,
            "notified": ["gas"],
            "responses": [{"utility": "gas", "received": "2027-01-01T00:00:00Z"}],
        }
        for number, part in enumerate(parts)
    ]


def cpu_of_children():
    usage = resource.getrusage(resource.RUSAGE_CHILDREN)
    return usage.ru_utime + usage.ru_stime


def cpu_seconds(tickets, path):
    for name, value in ("tickets", tickets), ("trench", path):
        with open(name, "w") as file:
            file.write(json.dumps(value))
    command = [os.environ["PROGRAM"], "tickets", "trench", "--at", "2027-01-06T00:00:00Z"]
    before = cpu_of_children()
    run = subprocess.run(command, capture_output=True, text=True, timeout=120)
    assert run.returncode in (0, 1), run.stderr
    return cpu_of_children() - before


rng = random.Random(1)
too_slow = []
for kind, turn in TURNS.items():
    route = draw_route(rng, turn)
    for legs_each in 1, 100, LEGS:
        for expires in "2027-01-05T00:00:00Z", "2027-02-01T00:00:00Z":
            tickets = tickets_along(route, legs_each, expires)
            # The trench is inside the tickets, on their edge or just outside.
            path = beside(route, rng.choice([0, HALF_WIDTH, HALF_WIDTH + 1]))
            apart = cpu_seconds(tickets, path[:2]) + cpu_seconds([], path)
            ratio = cpu_seconds(tickets, path) / apart
            if ratio > MOST_TIMES_LONGER:
                too_slow.append(f"{kind}, {legs_each} legs a ticket, to {expires}: {ratio:.0f} times")

assert not too_slow, "\n".join(too_slow)
