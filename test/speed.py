#!/usr/bin/env python3
"""Checks that the built program answers promptly when the copies disagree or can hardly be read."""
import random
import re
from fractions import Fraction

from common import collate, lettered, spell

SECONDS_ALLOWED = 30  # Each table takes a few seconds at most.
ELONGATION = Fraction(43886688966, 10**6)  # 12;11,26,41,20, in seconds of arc


def table(constant, rows):
    return [spell(int(constant * row + Fraction(1, 2)), 2) for row in range(1, rows + 1)]


def run_in_time(*copies):
    return collate(lettered(*copies), seconds=SECONDS_ALLOWED)


# One copy was recomputed from another constant.
run = run_in_time(table(ELONGATION, 730), table(ELONGATION + Fraction(3600, 7), 730))
assert run.returncode == 1 and "try each copy alone" in run.stderr, run

# All but the first row is lost.
run = run_in_time(["12;11,27"] + ["?"] * 1460)
assert "Constant: 12;11,27 to 12;11,27,59" in run.stdout, run


def faded(entry, how):
    whole, _, fraction = entry.partition(";")
    return {"all": "?", "degrees": f"?;{fraction}", "seconds": f"{entry[:-2]}?"}[how]


# However far a second constant is from the first, from a hidden place up to whole degrees.
chance = random.Random(1)
for power in range(-2, 6):
    first = Fraction(chance.randrange(360 * 60**4), 60**2)
    second = first + Fraction(chance.randrange(100, 600), 600) * Fraction(10) ** power
    sound = table(first, 730)
    assert run_in_time(sound, table(second, 730)).returncode in (0, 1)

    # Two sound copies decide the constant, and so they're left with no errors.
    run = run_in_time(sound, sound, table(second, 730))
    assert re.search(r"^A +730 .*\nB +730 ", run.stdout, re.M), run

# Whichever part of the entries has faded, and wherever the few legible ones are.
for how in "all", "degrees", "seconds":
    for legible in [0], range(10), [486, 730, 1460]:
        entries = table(Fraction(chance.randrange(360 * 60**4), 60**2), 1461)
        run = run_in_time([x if at in legible else faded(x, how) for at, x in enumerate(entries)])
        assert run.returncode == 0 and "slip for" not in run.stdout, (how, legible)

# Every entry is cropped, so there's none that's wholly legible to narrow the search.
entries = [faded(x, "seconds") for x in table(ELONGATION, 10_000)]
entries[4_999] = "0;00,?"
run = run_in_time(entries)
assert re.search(r"^A +9999 .* slip at row 5000 \(0;00,\?\)$", run.stdout, re.M), run.stderr

# As many rows as there can be, with a mistake that only the cropped copy has.
sound = table(ELONGATION, 100_000)
ahead = [f"{(int(x.split(';')[0]) + 1) % 360};{x.split(';')[1]}" for x in sound[50_000:]]
run = run_in_time(sound, [faded(x, "seconds") for x in sound[:50_000] + ahead])
assert re.search(r"^B .* 0  \+1;00,00 carried from row 50001 \(amount guessed\)$", run.stdout, re.M)

# A cropped copy of another table offers a different amount in every row.
other = [faded(x, "seconds") for x in table(ELONGATION + Fraction(3600, 7), 365)]
assert run_in_time(sound[:365], other).returncode == 1
