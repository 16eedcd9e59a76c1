#!/usr/bin/env python3
"""Checks that --find-radix answers promptly, and in little memory, on small tables that are torn."""
import os
import random
import re
import resource
import subprocess
from fractions import Fraction

SECONDS_ALLOWED = 60  # Each table takes a few seconds at most.
MEGABYTES_ALLOWED = 1000


def entry(degrees, places, lost=0):
    units = int(degrees * 60**places)
    fraction = [f"{units // 60**at % 60:02}" for at in reversed(range(lost, places))]
    return f"{units // 60**places % 360};{','.join(fraction + ['?'] * lost)}"


def collate(*copies):
    names = list("AB"[: len(copies)])
    for name, entries in zip(names, copies):
        with open(name, "w") as file:
            file.writelines(f"{at + 1} {text}\n" for at, text in enumerate(entries))
    command = [os.environ["PROGRAM"], *names, "--find-radix"]
    run = subprocess.run(command, capture_output=True, text=True, timeout=SECONDS_ALLOWED)
    peak = resource.getrusage(resource.RUSAGE_CHILDREN).ru_maxrss // 1024
    assert peak < MEGABYTES_ALLOWED, (peak, copies)
    return run


chance = random.Random(1)


def table(rows):
    constant = Fraction(chance.randrange(360 * 60**12), 60**12)
    return [constant * row for row in range(1, rows + 1)]


# A sound copy settles the range, however much of the other is torn off, and wherever that one slips.
for places in range(4, 12):
    for _ in range(5):
        values = table(chance.randrange(20, 40))
        start, lost = chance.randrange(5, 15), chance.randrange(places - 2, places + 1)
        faulty = [value + (at >= start) for at, value in enumerate(values)]
        faulty[start + chance.choice([-1, 0, 0, 3])] += 10
        run = collate([entry(x, places) for x in values], [entry(x, places, lost) for x in faulty])
        assert re.search(rf"^A +{len(values)} +0 +0 +0\nB .* row .* row ", run.stdout, re.M), run

# So do a copy's own first rows, if the rest are torn.
for places in 2, 4, 11:
    values = [value + (at >= 20) for at, value in enumerate(table(40))]
    run = collate([entry(x, places, places * (at >= 10)) for at, x in enumerate(values)])
    assert re.search(r"^A +20 +20 .* carried from row 21 \(amount guessed\)$", run.stdout, re.M), run


def with_torn_corner(rows, places, lost):
    """Every radix that fits the first two rows is as good as the next."""
    sun = Fraction(9856463988, 10**10)
    values = [sun * row + (row > 2) for row in range(1, rows + 1)]
    return [entry(x, places, lost * (at < 2)) for at, x in enumerate(values)]


# This has nearly as many ranges as are allowed.
run = collate(with_torn_corner(12, 3, 3))
assert re.search(r"^In all, 21\d{4} ranges fit equally well", run.stdout, re.M), run.stdout[:2000]

values = table(30)
for copies in (
    [with_torn_corner(6, 6, 4)],
    [with_torn_corner(12, 11, 11)],
    [[entry(x, 5) for x in values], [entry(x + 1, 5, 5) for x in values]],
):
    run = collate(*copies)
    assert run.returncode == 1 and run.stdout == "" and "--radix" in run.stderr, run
