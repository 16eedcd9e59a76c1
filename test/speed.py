#!/usr/bin/env python3
"""Checks that the built program answers promptly when the copies disagree or can hardly be read."""
import os
import subprocess
from fractions import Fraction

SECONDS_ALLOWED = 30  # Each table takes a few seconds at most.
ELONGATION = Fraction(43886688966, 10**6)  # 12;11,26,41,20, in seconds of arc


def table(constant, rows):
    values = (int(constant * row + Fraction(1, 2)) for row in range(1, rows + 1))
    return [f"{x // 3600 % 360};{x // 60 % 60:02},{x % 60:02}" for x in values]


def collate(*copies):
    names = list("ABC"[: len(copies)])
    for name, entries in zip(names, copies):
        with open(name, "w") as file:
            file.writelines(f"{at + 1} {entry}\n" for at, entry in enumerate(entries))
    command = [os.environ["PROGRAM"], *names]
    return subprocess.run(command, capture_output=True, text=True, timeout=SECONDS_ALLOWED)


# One copy was recomputed from another constant.
run = collate(table(ELONGATION, 730), table(ELONGATION + Fraction(3600, 7), 730))
assert run.returncode == 1 and "try each copy alone" in run.stderr, run

# All but the first row is lost.
run = collate(["12;11,27"] + ["?"] * 1460)
assert "Constant: 12;11,27 to 12;11,27,59" in run.stdout, run
