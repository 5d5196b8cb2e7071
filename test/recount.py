#!/usr/bin/env python3
"""Runs the built program on thousands of bodies, and checks its report by a plain recount."""
import os
import pathlib
import random
import re
import subprocess
import sys

MAKE_BODIES = pathlib.Path(__file__).resolve().parent.parent / "examples" / "make_bodies.py"
MEASURES = ["bust", "waist", "hip", "back"]
USUAL = [(20, 40), (25, 50), (25, 50), (15, 25)]


def count_fitted(sizes, bodies, allowances):
    def fits(size, body):
        return all(-loose <= b - s <= tight for s, b, (tight, loose) in zip(size, body, allowances))

    return sum(any(fits(size, body) for size in sizes) for body in bodies)


def is_in_order(sizes):
    return all(a[girth] <= b[girth] for a, b in zip(sizes, sizes[1:]) for girth in range(3))


def adults(count):
    survey = subprocess.check_output([sys.executable, MAKE_BODIES, str(count)], text=True)
    return [tuple(map(int, line.split(","))) for line in survey.splitlines()[1:]]


def check(bodies, budget, allowances, locks):
    """Checks every count in the report, and returns the number of people fitted."""
    count = len(bodies)
    survey = "\n".join(",".join(map(str, row)) for row in [MEASURES] + bodies)
    command = [os.environ["PROGRAM"], "-", f"--sizes={budget}"]
    command += [f"--{name}={tight},{loose}" for name, (tight, loose) in zip(MEASURES, allowances)]
    command += ["--lock=" + ",".join(map(str, lock)) for lock in locks]
    report = subprocess.check_output(command, input=survey, text=True)
    _, chart, gain, shapes = [section.splitlines() for section in report.split("\n\n")]

    rows = [line.split() for line in chart[2:-1]]
    sizes = [tuple(map(int, row[-6:-2])) for row in rows]
    assert len(sizes) == budget and is_in_order(sizes), report
    assert [size for size, row in zip(sizes, rows) if "locked" in row] == locks, report

    fitted = count_fitted(sizes, bodies, allowances)
    assert chart[-1].startswith(f"Fitted: {fitted} of {count} "), report
    assert sum(int(row[-2]) for row in rows) == fitted, report

    side, number, *lengths = gain[2].split()
    at = int(number) - (side == "before")
    larger = sizes[:at] + [tuple(map(int, lengths))] + sizes[at:]
    promised = int(re.search(r"another (\d+)", gain[0])[1])
    assert is_in_order(larger), report
    assert count_fitted(larger, bodies, allowances) == fitted + promised, report

    assert shapes[0].startswith(f"Still poorly served: {count - fitted} "), report
    assert sum(int(line.split()[-2]) for line in shapes[2:]) == count - fitted, report
    return fitted


# Adding without swapping fits 2,843 of these, and a long run of simulated annealing fits 2,917.
assert check(adults(5_000), 8, USUAL, []) >= 2_890
check(adults(5_000), 8, USUAL, [(840, 640, 900, 390), (1000, 820, 1080, 415)])
check(adults(3_000), 20, [(5, 30), (0, 60), (40, 10), (8, 12)], [])
check(adults(50_000), 8, USUAL, [])

# Narrow ranges put many bodies on an allowance's edge, here with real vectors and real threads.
for seed in range(30):
    rng = random.Random(seed)
    lows = [rng.choice([1, 700, 32_762, 65_524]) for _ in MEASURES]
    count = rng.choice([999, 1_000, 1_024, 1_025, 2_500, 6_000])
    bodies = [tuple(low + rng.randint(0, 11) for low in lows) for _ in range(count)]
    allowances = [(rng.randint(0, 3), rng.randint(0, 3)) for _ in MEASURES]
    check(bodies, rng.randint(2, 5), allowances, bodies[: rng.randint(0, 1)])
