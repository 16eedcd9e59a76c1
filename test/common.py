"""What the scripts share. The arithmetic is exact and its own, so it shares no mistake with the program."""
import os
import re
import subprocess
from fractions import Fraction
from string import ascii_uppercase


def units_of(text, places=0):
    """What a number comes to, in the last place of a table that has this many after the semicolon."""
    numbers = re.split("[;,]", text.lstrip("+-"))
    count = sum(int(number) * 60**at for at, number in enumerate(reversed(numbers)))
    units = Fraction(count * 60**places, 60 ** (len(numbers) - 1))
    return -units if text.startswith("-") else units


def spell(units, places, lost=0, wraps=True):
    """Writes the table's places, and any more that a part of a unit needs. The last `lost` are a ?."""
    while units % 1:
        units, places = units * 60, places + 1
    whole = units // 60**places
    fraction = [f"{units // 60**at % 60:02}" for at in reversed(range(lost, places))] + ["?"] * lost
    return f"{whole % 360 if wraps else whole};{','.join(fraction)}".rstrip(";")


def lettered(*copies):
    """Makes lists of entries into copies A, B and so on, whose rows count from 1."""
    return {name: dict(enumerate(entries, 1)) for name, entries in zip(ascii_uppercase, copies)}


def collate(copies, *options, seconds=None):
    """Runs the built program on `{name: {row: entry}}`, with each copy in a file of that name."""
    for name, entries in copies.items():
        with open(name, "w") as file:
            file.writelines(f"{row} {entry}\n" for row, entry in entries.items())
    command = [os.environ["PROGRAM"], *copies, *map(str, options)]
    return subprocess.run(command, capture_output=True, text=True, timeout=seconds)


def report_on(copies, *options, seconds=None):
    run = collate(copies, *options, seconds=seconds)
    assert run.returncode == 0, run
    return run.stdout


def ranges_in(report):
    """Gives each listed range's rule, and its lines from just after "Constant: "."""
    for rule, section in re.findall(r"^Under (\w+)\n(.*?)\n\n", report, re.M | re.S):
        for block in section.split("Constant: ")[1:]:
            yield rule, block
