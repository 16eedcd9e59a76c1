#!/usr/bin/env python3
"""Plants errors in large tables, and checks the built program's report with exact fractions."""
import math
import os
import re
import subprocess
from fractions import Fraction

BIAS = {"truncation": 0, "rounding": Fraction(1, 2)}


def parse(text):
    return sum(Fraction(int(place), 60**at) for at, place in enumerate(re.split("[;,]", text)))


def spell(units, places):
    fraction = ",".join(f"{units // 60**at % 60:02}" for at in reversed(range(places)))
    return f"{units // 60**places % 360};{fraction}"


def units_in(constant, row, rule, places):
    return math.floor(constant * row * 60**places + BIAS[rule])


def check(constant, rule, places, rows):
    # Every copy has slips of its own. A and B share one more, and B and C share a carried mistake.
    shared_slip, carry_start = rows[3], rows[len(rows) // 2]
    slips = {"A": [shared_slip] + rows[5::97], "B": [shared_slip] + rows[7::97], "C": rows[9::97]}
    for name in "ABC":
        with open(name, "w") as file:
            for row in rows:
                units = units_in(constant, row, rule, places)
                units += 30 if row in slips[name] else 0
                units += 60**places if name != "A" and row >= carry_start else 0
                entry = spell(units, places)
                print(row, entry[:-2] + "?" if row in rows[11::97] else entry, file=file)

    report = subprocess.check_output([os.environ["PROGRAM"], *"ABC"], text=True)
    assert report.startswith(f"Rounding habit: {rule}\n"), report[:500]

    best = report.split("\n\n")[1]
    for name in "ABC":
        errors = re.search(f"^{name} .*", best, re.M)[0]
        assert [int(row) for row in re.findall(r"slip at row (\d+)", errors)] == slips[name], errors

    ends = re.search(r"Constant: (\S+) to (\S+) \(shortest: (\S+)\)", best)
    low, high, shortest = map(parse, ends.groups())
    for tried in low, high, shortest, low + (high - low) / 7:
        for row in set(rows) - set(rows[11::97]):
            assert units_in(tried, row, rule, places) == units_in(constant, row, rule, places), row

    [slip, carried] = report.split("Shared errors\n")[1].splitlines()[1:]
    assert re.fullmatch(rf"slip at row {shared_slip} \(\S+\) +A, B", slip), slip
    assert re.fullmatch(rf"\+1;00(,00)* carried from row {carry_start} +B, C", carried), carried


elongation = parse("12;11,26,41,20,17,59,43,8,51,33,27,38,14,9")
for rule in BIAS:
    check(elongation, rule, 2, list(range(1, 366)))

    # The most places and the furthest row, with a constant that's nearly a full circle.
    check(360 - elongation, rule, 11, list(range(1, 61)) + [100, 1_000, 10_000, 100_000])
