#!/usr/bin/env python3
"""Works out each range's daily constants from the entries that it accepts, with exact fractions."""
import math
import random
import re
from fractions import Fraction

from common import report_on, spell, units_of


def furthest(inside, outside, is_in):
    while abs(outside - inside) > 1:
        middle = (inside + outside) // 2
        inside, outside = (middle, outside) if is_in(middle) else (inside, middle)
    return inside


def constants_of(block, rule, rows, modulus, places, is_sought):
    """The least and the most that give every row but the slips what the shortest constant does.

    They're counted six places below the table's last, since no daily constant is any finer.
    """
    unit, scale = 60**6, 60 ** (places + 6)
    shortest = int(units_of(re.search(r"shortest: (\S+)\)", block)[1]) * scale)
    radix = re.search(r"^Radix: .*?([\d;,]+)\)?$", block, re.M)
    start = int(units_of(radix[1] if radix else "0") * scale) + (rule == "rounding") * unit // 2
    slips = set(map(int, re.findall(r"slip at row (\d+)", block)))
    steps = [row - is_sought * rows[0] for row in rows if row not in slips]
    floors = [(at, (start + shortest * at) // unit * unit) for at in steps]

    def fits(constant):
        starts = [floor - constant * at for at, floor in floors]
        return max(starts) <= (max(starts) if is_sought else start) < min(starts) + unit

    reach = 2 * unit // (steps[-1] - steps[0]) + 1
    beyond = max(shortest - reach, -1), min(shortest + reach, modulus * scale)
    return [Fraction(furthest(shortest, end, fits), scale) for end in beyond]


def daily_line(ends, modulus, places, days, turns):
    low, high = ((end + turns * modulus) / days for end in ends)
    for count in range(max(6, places), places + 7):
        first, last = math.ceil(low * 60**count), math.floor(high * 60**count)
        if first < last:
            scale = 60 ** (count - places)
            texts = (spell(Fraction(end, scale), places, wraps=False) for end in (first, last))
            return f"Daily constant: {' to '.join(texts)}\n"
    return "Daily constant: too narrow to write\n"


def check(chance, modulus, places, rows, days, turns):
    def any_value():
        return Fraction(chance.randrange(modulus * 60 ** (places + 2)), 60 ** (places + 2))

    constant, radix = any_value(), any_value()
    given = spell(radix * 60**places, places, wraps=False)
    options = chance.choice([[], ["--find-radix"], ["--radix", given]])
    copies = {"A": {}}
    for row in rows:
        units = math.floor(((radix if options else 0) + constant * row) % modulus * 60**places)
        copies["A"][row] = spell(units, places, wraps=False)

    def with_daily_line(found):
        rule = re.findall(r"^Under (\w+)", found.string[: found.start()], re.M)[-1]
        ends = constants_of(found[0], rule, rows, modulus, places, "--find-radix" in options)
        return found[1] + daily_line(ends, modulus, places, days, turns) + found[2]

    options += ["--modulus", modulus]
    range_pattern = r"(Constant: .*\n(?:Radix: .*\n)?)(Copy .*\nA .*\n)"
    expected, count = re.subn(range_pattern, with_daily_line, report_on(copies, *options))
    report = report_on(copies, *options, "--days", days, "--turns", turns)
    assert count > 0 and report == expected, (options, days, turns, report[:2000])


chance = random.Random(1)
shapes = [(modulus, places) for modulus in (24, 360) for places in range(12)]
far_rows = [100, 1_000, 10_000, 100_000]  # These give the ends more places, but slow the search.

# The last two have the most places that there can be, and the largest modulus.
for modulus, places in [*shapes, (6, 12), (2**63 - 1, 1)]:
    for days in 1, 2, 120, chance.randint(1, 100_000), 100_000:
        for turns in 0, chance.randint(1, 100_000), 100_000:
            rows = [*range(1, 9), *(far_rows if chance.random() < 0.15 else [])]
            check(chance, modulus, places, rows, days, turns)

# As many rows as there can be.
check(chance, 360, 11, range(1, 100_001), 1, 100_000)
