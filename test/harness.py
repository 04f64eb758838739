"""What the Python scripts here share: they write two files, and run the built program on them.

A run's time is CPU time, and the scripts only compare one run's with another's. So their limits
hold on a slow or busy machine.
"""
import os
import resource
import subprocess
from collections import namedtuple

# A ticket is valid at AT, unless a script gives it other times.
AT = "2027-01-06T00:00:00Z"
STARTS, EXPIRES = "2027-01-01T00:00:00Z", "2027-02-01T00:00:00Z"
EXPIRED = "2027-01-05T00:00:00Z"

Report = namedtuple("Report", "is_covered lines seconds")


def points_json(points):
    """A coordinate is a number, or the text of one that a float couldn't hold."""
    return "[" + ", ".join(f"[{x}, {y}]" for x, y in points) + "]"


def ticket(name, ring, starts=STARTS, received=STARTS, expires=EXPIRES):
    """Returns the JSON of a ticket that notified one utility."""
    return (
        f'{{"id": "{name}", "polygon": {points_json(ring)}, '
        f'"starts": "{starts}", "expires": "{expires}", "notified": ["gas"], '
        f'"responses": [{{"utility": "gas", "received": "{received}"}}]}}'
    )


def write_files(tickets, path):
    with open("tickets", "w") as file:
        file.write("[" + ", ".join(tickets) + "]")
    with open("trench", "w") as file:
        file.write(points_json(path))


def cpu_of_children():
    usage = resource.getrusage(resource.RUSAGE_CHILDREN)
    return usage.ru_utime + usage.ru_stime


def digcheck(*options, at=AT):
    """Runs the program on the files. It has to give a verdict, and the exit code to match."""
    command = [os.environ["PROGRAM"], "tickets", "trench", "--at", at, *options]
    before = cpu_of_children()
    run = subprocess.run(command, capture_output=True, text=True, timeout=120)
    seconds = cpu_of_children() - before

    assert run.returncode in (0, 1), run.stderr
    is_covered = run.returncode == 0
    assert run.stdout.startswith("COVERED " if is_covered else "NOT COVERED "), run.stdout[:200]
    return Report(is_covered, run.stdout.splitlines(), seconds)


def expect_lines(lines, expected):
    assert len(lines) == len(expected), (len(lines), len(expected))
    for line, wanted in zip(lines, expected):
        assert line == wanted, (line, wanted)
