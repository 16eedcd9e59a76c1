#!/usr/bin/env python3
"""Works out each daily constant from the report without --days, with exact fractions."""
import math
import os
import random
import re
import subprocess
from fractions import Fraction


def parse(text):
    return sum(Fraction(int(place), 60**at) for at, place in enumerate(re.split("[;,]", text)))


def spell(value, places):
    """Writes the table's own places, and as many more as the value needs."""
    whole, rest = divmod(value, 1)
    fraction = []
    while rest or len(fraction) < places:
        place, rest = divmod(rest * 60, 1)
        fraction.append(f"{place:02}")
    return f"{whole};{','.join(fraction)}".rstrip(";")


def collate(*options):
    return subprocess.check_output([os.environ["PROGRAM"], "A", *map(str, options)], text=True)


def check(chance, modulus, places, rows, days, turns):
    def any_value():
        return Fraction(chance.randrange(modulus * 60 ** (places + 2)), 60 ** (places + 2))

    def daily(end):
        exact = (parse(end) + turns * modulus) / days
        return spell(Fraction(math.floor(exact * 60**6 + Fraction(1, 2)), 60**6), places)

    constant, radix = any_value(), any_value()
    options = chance.choice([[], ["--find-radix"], ["--radix", spell(radix, places)]])
    with open("A", "w") as file:
        for row in rows:
            units = math.floor(((radix if options else 0) + constant * row) % modulus * 60**places)
            file.write(f"{row} {spell(Fraction(units, 60**places), places)}\n")

    options += ["--modulus", modulus]
    expected, count = re.subn(
        r"Constant: (\S+) to (\S+) .*\n(Radix: .*\n)?",
        lambda found: f"{found[0]}Daily constant: {daily(found[1])} to {daily(found[2])}\n",
        collate(*options),
    )

    report = collate(*options, "--days", days, "--turns", turns)
    assert count > 0 and report == expected, (options, days, turns, report[:2000])


chance = random.Random(1)
shapes = [(modulus, places) for modulus in (24, 360) for places in range(12)]
far_rows = [100, 1_000, 10_000, 100_000]  # These give the ends more places, but slow the search.

# The last two have the most places that there can be, and the largest modulus.
for modulus, places in [*shapes, (6, 12), (2**63 - 1, 1)]:
    for days in 1, 2, 120, chance.randint(1, 100_000), 100_000:
        for turns in 0, chance.randint(1, 100_000), 100_000:
            rows = [*range(1, 9), *(far_rows if chance.random() < 0.15 else [])]
            check(chance, modulus, places, rows, days, turns)

# As many rows as there can be.
check(chance, 360, 11, range(1, 100_001), 1, 100_000)
