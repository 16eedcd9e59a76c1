#!/usr/bin/env python3
"""Checks the built program's radices with exact fractions, and that it finds them promptly."""
import math
import random
import re
from fractions import Fraction

from common import ranges_in, report_on, spell, units_of

SECONDS_ALLOWED = 30  # Each table takes a few seconds at most.
BIASES = {"truncation": 0, "rounding": Fraction(1, 2)}
EPOCH, STEP = 1320, 20


def report_from_epoch(copies, *options):
    """These copies have their entries by steps from the epoch, and not by row."""
    by_row = {
        name: {EPOCH + steps * STEP: text for steps, text in entries.items()}
        for name, entries in copies.items()
    }

    return report_on(by_row, "--epoch", EPOCH, *options, seconds=SECONDS_ALLOWED)


def table(chance, places, rows, rule):
    """The radix and the constant are finer than the program counts."""
    radix, constant = (Fraction(chance.randrange(360 * 60 ** (places + 9)), 60**9) for _ in "rc")
    return {steps: math.floor(radix + constant * steps + BIASES[rule]) for steps in rows}


def copied(chance, values, places, slips=0, carries=0, is_cropped=False):
    rows, amounts = list(values), [1, -1, 10, 30, -60, 600]
    for _ in range(carries):
        first, amount = chance.choice(rows), chance.choice(amounts)
        values = {steps: value + amount * (steps >= first) for steps, value in values.items()}
    slipped = {chance.choice(rows): chance.choice(amounts) for _ in range(slips)}
    entries = {steps: spell(values[steps] + slipped.get(steps, 0), places) for steps in rows}
    return {steps: text[:-2] + "?" if is_cropped else text for steps, text in entries.items()}


def limits_from(block, copies, places, start, constant):
    """Gives `(steps, low, high)` for each entry that isn't a slip, and checks the pair by them."""
    circle, limits = 360 * 60**places, []
    for name, entries in copies.items():
        errors = re.search(f"^{name} .*", block, re.M)[0]
        carried = 0
        for steps, text in entries.items():
            row = EPOCH + steps * STEP
            if added := re.search(rf"(\S+) carried from row {row}\b", errors):
                carried += units_of(added[1], places)
            if re.search(rf"put right at row {row}\b", errors):
                carried = 0
            if f"slip at row {row} " not in errors:
                total, width = start + constant * steps, 60 if "?" in text else 1
                least = units_of(text.replace("?", "0"), places)
                above = [(total + amount - least) % circle for amount in (carried, 0)]
                assert min(above) < width, (row, text, block)
                low = total - next(each for each in above if each < width)
                limits.append((steps, low, low + width))
    return limits


def starts_for(constant, limits):
    """The radices that fit the limits, with any half for rounding. The second is just too high."""
    lows, highs = zip(*((low - constant * at, high - constant * at) for at, low, high in limits))
    return max(lows), min(highs)


def corners_of(limits):
    lines = {(steps, total) for steps, *totals in limits for total in totals}
    constants = {(b - a) / (t - s) for s, a in lines for t, b in lines if s < t}
    ends = ((constant, *starts_for(constant, limits)) for constant in constants)
    return [(start, constant) for constant, *both in ends if both[0] <= both[1] for start in both]


def with_fewest_places(low, high):
    weight = Fraction(60) ** 20
    while math.ceil(low / weight) * weight >= high:
        weight /= 60
    return math.ceil(low / weight) * weight


def check_range(block, rule, copies, places, is_small):
    circle, bias = 360 * 60**places, BIASES[rule]
    pattern = r"(\S+) to (\S+) \(shortest: (\S+)\)\nRadix: (\S+) to (\S+) \(.*: (\S+)\)"
    texts = re.match(pattern, block).groups()
    low, high, shortest, first, last, radix = (units_of(text, places) for text in texts)
    limits = limits_from(block, copies, places, radix + bias, shortest)

    # Each constant fits with some radix between the bounds, which may pass zero.
    first, last = radix - (radix - first) % circle, radix + (last - radix) % circle
    for constant in low, high, low + (high - low) / 7:
        least, too_high = starts_for(constant, limits)
        assert first + bias <= least < too_high <= last + bias, block

    least, too_high = starts_for(shortest, limits)
    assert radix == with_fewest_places(least - bias, too_high - bias), block
    if is_small:
        starts, constants = zip(*corners_of(limits))
        assert first == Fraction(math.floor((min(starts) - bias) * 60), 60), block
        assert last == Fraction(math.ceil((max(starts) - bias) * 60), 60), block
        margin = (max(constants) - min(constants)) / 10
        assert low - min(constants) <= margin and max(constants) - high <= margin, block

    return texts[5]


def read_back(copies, places, is_small=False):
    """Checks every range. Returns the report, and the last radix in brackets with its rule."""
    report = report_from_epoch(copies, "--find-radix")
    for rule, block in ranges_in(report):
        radix = check_range(block, rule, copies, places, is_small)
    return report, radix, rule


def check_faultless(chance, places, rows, is_small=False, is_cropped=False):
    values = table(chance, places, rows, chance.choice([*BIASES]))
    copies = {name: copied(chance, values, places, is_cropped=is_cropped) for name in "AB"}
    report, radix, rule = read_back(copies, places, is_small)
    assert not re.search("slip|carrie", report), report[:2000]

    # The radix in brackets is accepted, and needs no errors either.
    given = report_from_epoch(copies, "--radix", radix).split(f"Under {rule}\n")[1].split("\n\n")[0]
    assert f"Radix: {radix}\n" in given and not re.search("slip|carrie", given), given


chance = random.Random(1)
for _ in range(60):
    first = chance.choice([0, 0, 1, 50])
    rows = range(first, first + chance.randrange(3, 12))
    check_faultless(chance, chance.choice([1, 2, 11]), rows, True, chance.random() < 0.2)

for _ in range(60):
    places = chance.choice([1, 2, 11])
    values = table(chance, places, range(10), "truncation")
    copies = {name: copied(chance, values, places, 1, chance.randrange(2)) for name in "ABC"}
    read_back(copies, places, is_small=True)

# Six copies of 100 rows, with slips, carried mistakes and one cropped copy.
for places in 1, 2, 2, 2, 11:
    values = table(chance, places, range(100), "rounding")
    read_back({name: copied(chance, values, places, 5, 2, name == "F") for name in "ABCDEF"}, places)

# The furthest row with the most places, a long table, and one that's wholly cropped.
check_faultless(chance, 11, [*range(20), 100, 1_000, 10_000, 100_000])
check_faultless(chance, 2, range(10_000))
check_faultless(chance, 2, range(365), is_cropped=True)
