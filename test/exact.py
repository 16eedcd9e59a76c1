#!/usr/bin/env python3
"""Plants errors in large tables, and checks the built program's report with exact fractions."""
import random
import re
from fractions import Fraction

from common import collate, ranges_in, report_on, spell, units_of

RULES = ["truncation", "rounding"]


def units_in(constant, row, rule, places):
    whole, rest = divmod(constant.numerator * row * 60**places, constant.denominator)
    return whole + (rule == "rounding" and 2 * rest >= constant.denominator)


def agrees(entry, units, places):
    if "?" not in entry:
        return entry == spell(units, places)
    pattern = re.sub(r"(?<![\d?])\?(?![\d?])", r"\\d+", entry).replace("?", r"\d")
    return entry == "?" or re.fullmatch(pattern, spell(units, places)) is not None


def read_back(report, copies, places, epoch=0):
    """Checks every printed range and correction against the files. Returns each range's rule."""
    step = int(re.search(r"a step of (\d+)", report)[1])
    ranges = []
    for rule, block in ranges_in(report):
        ends = re.match(r"(\S+) to (\S+) \(shortest: (\S+)\)", block)
        low, high, shortest = map(units_of, ends.groups())
        assert low <= shortest <= high, block
        radix = re.search(r"^Radix: (\S+)", block, re.M)
        start = whole_units(radix[1], places) if radix else 0
        tried = low, high, shortest, low + (high - low) / 7
        values = {
            row: {start + units_in(each, (row - epoch) // step, rule, places) for each in tried}
            for row in set().union(*copies.values())
        }

        for name, entries in copies.items():
            check_errors(re.search(f"^{name} .*", block, re.M)[0], entries, values, places)
        ranges.append((rule, values))

    rule, table = re.search(r"Annotated table, by (\w+)\n(.*?)\n\n", report, re.S).groups()
    check_table(table, copies, next(values for its, values in ranges if its == rule), places)
    return [rule for rule, _ in ranges]


def whole_units(text, places):
    """Reads a number that has to have just the table's places."""
    assert len(re.split("[;,]", text)) == places + 1, text
    return int(units_of(text, places))


def check_errors(errors, entries, values, places):
    """Each constant reproduces every entry, apart from just the errors that are listed."""
    slips = {int(row): entry for row, entry in re.findall(r"slip at row (\d+) \((\S+)\)", errors)}
    carries = re.findall(r"(\S+) carried from row (\d+)", errors)
    added = {int(row): whole_units(amount, places) for amount, row in carries}
    put_right = set(map(int, re.findall(r"put right at row (\d+)", errors)))
    assert all(entries[row] == entry for row, entry in slips.items()), errors

    carried = 0
    for row, entry in entries.items():
        carried = 0 if row in put_right else carried + added.get(row, 0)
        for value in values[row]:
            fits = agrees(entry, value + carried, places) or agrees(entry, value, places)
            assert fits == (row not in slips), (row, entry, errors)


def check_table(table, copies, values, places):
    """Each entry is in its own cell, and each correction has what the constants give."""
    circle = 360 * 60**places

    def check_gives(text, expected):
        if text != "any value":
            ends = [whole_units(end, places) for end in text.split(" to ")]
            width = (ends[-1] - ends[0]) % circle
            assert all((value - ends[0]) % circle <= width for value in expected), text

    heading, *lines = [re.split("  +", line.strip()) for line in table.splitlines()]
    assert heading == ["Row", "Recomputed", *copies]
    assert [int(line[0]) for line in lines] == sorted(values)
    for label, recomputed, *cells in lines:
        row = int(label)
        check_gives(recomputed, values[row])
        assert len(cells) == len(copies), label
        for cell, entries in zip(cells, copies.values()):
            entry, _, notes = cell.rstrip("]").partition(" [")
            assert entry == entries.get(row, "-"), (row, cell)
            carries = re.search(r"carries (\S*\d)", notes)
            expected = [x + (whole_units(carries[1], places) if carries else 0) for x in values[row]]
            correction = re.match("(slip for|read) (.*)", notes.split(", ")[0])
            is_slip = notes.startswith("slip for")
            assert bool(correction) == (is_slip or "?" in entry), cell
            assert entry == "-" or all(agrees(entry, x, places) != is_slip for x in expected), cell
            if correction:
                check_gives(correction[2], expected)
                if correction[2] != "any value":
                    for end in correction[2].split(" to "):
                        assert agrees(entry, whole_units(end, places), places) != is_slip, cell


def check(constant, rule, places, rows, slip_every=97):
    # Every copy has slips of its own. A and B share one more, and B and C share a carried mistake.
    shared_slip, carry_start = rows[3], rows[len(rows) // 2]
    slips = {
        "A": [shared_slip] + rows[5::slip_every],
        "B": [shared_slip] + rows[7::slip_every],
        "C": rows[9::slip_every],
    }

    blotted = set(rows[11::slip_every])
    copies = {name: {} for name in "ABC"}
    for name in "ABC":
        slipped = set(slips[name])
        for row in rows:
            units = units_in(constant, row, rule, places)
            units += 30 if row in slipped else 0
            units += 60**places if name != "A" and row >= carry_start else 0
            entry = spell(units, places)
            copies[name][row] = entry[:-2] + "?" if row in blotted else entry

    report = report_on(copies)
    read_back(report, copies, places)
    assert report.startswith(f"Rounding habit: {rule}\n"), report[:500]

    best = report.split("\n\n")[1]
    for name in "ABC":
        errors = re.search(f"^{name} .*", best, re.M)[0]
        assert [int(row) for row in re.findall(r"slip at row (\d+)", errors)] == slips[name], errors

    ends = re.search(r"Constant: (\S+) to (\S+) \(shortest: (\S+)\)", best)
    low, high, shortest = map(units_of, ends.groups())
    for tried in low, high, shortest, low + (high - low) / 7:
        for row in set(rows) - blotted:
            assert units_in(tried, row, rule, places) == units_in(constant, row, rule, places), row

    [slip, carried] = report.split("Shared errors\n")[1].splitlines()[1:]
    assert re.fullmatch(rf"slip at row {shared_slip} \(\S+\) +A, B", slip), slip
    assert re.fullmatch(rf"\+1;00(,00)* carried from row {carry_start} +B, C", carried), carried


# What may happen to an entry of a fragment, and how much that weighs against the true constant.
FATES = {"carry": 4, "slip": 3, "lost": 0, "digit": 0, "place": 0, "degrees": 0, "missing": 0}


def check_fragments(seed):
    """Short and damaged copies leave several ranges, and under both rules."""
    chance = random.Random(seed)
    places, rule = chance.choice([1, 2, 5, 11]), chance.choice(RULES)
    epoch, step = chance.choice([0, 1321]), chance.choice([1, 20])
    constant = Fraction(chance.randrange(360 * 60**15), 60**15)
    radix = chance.randrange(360 * 60**places)
    copies = {name: {} for name in "AB"}
    weight = legible = 0
    for entries in copies.values():
        carried = 0
        for steps in [*range(9), 30, 365]:
            is_spoiled = steps > 0 and chance.random() < 0.3
            fate = chance.choice([*FATES, "slip", "missing"]) if is_spoiled else None
            carried += chance.choice([-1, 60]) if fate == "carry" else 0
            units = radix + units_in(constant, steps, rule, places) + carried
            entry = spell(units + (chance.choice([-1, 1, 10]) if fate == "slip" else 0), places)
            damaged = {
                "lost": "?",
                "digit": entry[:-1] + "?",
                "place": entry[:-2] + "?",
                "degrees": "?" + entry[entry.index(";") :],
            }

            if fate != "missing":
                entries[epoch + steps * step] = damaged.get(fate, entry)
            weight += FATES.get(fate, 0)
            legible += steps > 0 and fate not in ("missing", "lost", "degrees")

    run = collate(copies, "--epoch", epoch)
    if run.returncode == 0:
        return read_back(run.stdout, copies, places, epoch)

    # It may only give up if the errors outweigh a slip in every third legible entry.
    assert run.returncode == 1 and weight > legible, (seed, run)
    return []


elongation = units_of("12;11,26,41,20,17,59,43,8,51,33,27,38,14,9")
for rule in RULES:
    check(elongation, rule, 2, list(range(1, 366)))

    # The most places and the furthest row, with a constant that's nearly a full circle.
    check(360 - elongation, rule, 11, list(range(1, 61)) + [100, 1_000, 10_000, 100_000])

# As many rows as there can be.
check(elongation, "rounding", 2, list(range(1, 100_001)), slip_every=9_973)

rules_read = [check_fragments(seed) for seed in range(150)]
for rule in RULES:
    assert any(rules.count(rule) > 1 and len(set(rules)) == 2 for rules in rules_read), rule
