#!/usr/bin/env python3
"""Checks that --find-radix answers promptly, and in little memory, on small tables that are torn."""
import random
import re
import resource
from fractions import Fraction

from common import collate, lettered, spell

SECONDS_ALLOWED = 60  # Each table takes a few seconds at most.
MEGABYTES_ALLOWED = 1000  # Run with --thorough: the quick build that is used otherwise needs more.


def truncated(degrees, places, lost=0):
    return [spell(int(each * 60**places), places, lost) for each in degrees]


def seek_radix(*copies):
    run = collate(lettered(*copies), "--find-radix", seconds=SECONDS_ALLOWED)
    peak = resource.getrusage(resource.RUSAGE_CHILDREN).ru_maxrss // 1024
    assert peak < MEGABYTES_ALLOWED, (peak, copies)
    return run


chance = random.Random(1)


def table(rows):
    constant = Fraction(chance.randrange(360 * 60**12), 60**12)
    return [constant * row for row in range(1, rows + 1)]


# A sound copy settles the range, however much of the other is torn off, and wherever that one slips.
for places in range(4, 12):
    for _ in range(5):
        values = table(chance.randrange(20, 40))
        start, lost = chance.randrange(5, 15), chance.randrange(places - 2, places + 1)
        faulty = [value + (at >= start) for at, value in enumerate(values)]
        faulty[start + chance.choice([-1, 0, 0, 3])] += 10
        run = seek_radix(truncated(values, places), truncated(faulty, places, lost))
        assert re.search(rf"^A +{len(values)} +0 +0 +0\nB .* row .* row ", run.stdout, re.M), run

# So do a copy's own first rows, if the rest are torn.
for places in 2, 4, 11:
    values = [value + (at >= 20) for at, value in enumerate(table(40))]
    run = seek_radix(truncated(values[:10], places) + truncated(values[10:], places, lost=places))
    assert re.search(r"^A +20 +20 .* carried from row 21 \(amount guessed\)$", run.stdout, re.M), run


def with_torn_corner(rows, places, lost):
    """Every radix that fits the first two rows is as good as the next."""
    sun = Fraction(9856463988, 10**10)
    values = [sun * row + (row > 2) for row in range(1, rows + 1)]
    return truncated(values[:2], places, lost) + truncated(values[2:], places)


# This has nearly as many ranges as are allowed.
run = seek_radix(with_torn_corner(12, 3, 3))
assert re.search(r"^In all, 21\d{4} ranges fit equally well", run.stdout, re.M), run.stdout[:2000]

values = table(30)
for copies in (
    [with_torn_corner(6, 6, 4)],
    [with_torn_corner(12, 11, 11)],
    [truncated(values, 5), truncated([x + 1 for x in values], 5, lost=5)],
):
    run = seek_radix(*copies)
    assert run.returncode == 1 and run.stdout == "" and "--radix" in run.stderr, run
