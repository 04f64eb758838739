#!/usr/bin/env python3
"""Checks that 100,000 long strips take about as long shuffled as they do in map order.

That's a ratio of CPU time, as in growth.py.
"""
import json
import os
import random
import resource
import subprocess

COUNT = 100_000
LENGTH = 2_000_000
MOST_TIMES_LONGER = 5
AT, UNTIL = "2027-01-06T08:00:00Z", "2027-01-15T17:00:00Z"


def strip(n, place):
    south, north = 10 * n, 10 * n + 10
    return {
        "id": str(n),
        "polygon": [place(0, south), place(LENGTH, south), place(LENGTH, north), place(0, north)],
        "starts": "2027-01-01T00:00:00Z",
        "expires": "2027-02-01T00:00:00Z",
        "notified": ["gas"],
        "responses": [{"utility": "gas", "received": "2027-01-01T00:00:00Z"}],
    }


def write(name, value):
    with open(name, "w") as file:
        file.write(json.dumps(value))


def cpu_of_children():
    usage = resource.getrusage(resource.RUSAGE_CHILDREN)
    return usage.ru_utime + usage.ru_stime


def cpu_seconds(tickets, options):
    command = [os.environ["PROGRAM"], tickets, "trench", "--at", AT, *options]
    before = cpu_of_children()
    run = subprocess.run(command, capture_output=True, text=True, timeout=120)
    assert run.returncode == 0 and run.stdout.startswith("COVERED "), run.stderr
    return cpu_of_children() - before


for axis, place in ("x", lambda x, y: [x, y]), ("y", lambda x, y: [y, x]):
    tickets = [strip(n, place) for n in range(COUNT)]
    write("ordered", tickets)
    random.Random(1).shuffle(tickets)
    write("shuffled", tickets)
    write("trench", [place(5 + n % 2, 10 * n) for n in range(COUNT + 1)])
    for options in [], ["--until", UNTIL]:
        ratio = cpu_seconds("shuffled", options) / cpu_seconds("ordered", options)
        assert ratio <= MOST_TIMES_LONGER, f"along {axis}, with {options}: {ratio:.0f} times as long"
