#!/usr/bin/env python3
"""Counts the small surveys in which one extra zero costs people, for README.md.

It costs people if fewer are fitted than with that row deleted.
"""
import contextlib
import io
import os
import pathlib
import random
import re
import runpy
import subprocess
import sys

MAKE_BODIES = pathlib.Path(__file__).resolve().parent.parent / "examples" / "make_bodies.py"
SURVEYS = 200


def fitted(rows):
    survey = "\n".join(["bust,waist,hip,back"] + [",".join(row) for row in rows])
    run = subprocess.run(
        [os.environ["PROGRAM"], "-"], input=survey, text=True, capture_output=True, check=True
    )
    return int(re.search(r"Fitted: (\d+)", run.stdout)[1])


def adults(count, seed):
    """Runs make_bodies.py in this process, as starting Python would take most of the time."""
    sys.argv[1:] = [str(count), str(seed)]
    with contextlib.redirect_stdout(io.StringIO()) as survey:
        runpy.run_path(str(MAKE_BODIES))
    return [line.split(",") for line in survey.getvalue().splitlines()[1:]]


def typo_costs_people(count, seed):
    rows = adults(count, seed)
    rng = random.Random(seed)
    at = rng.randrange(count)
    rows[at][rng.randrange(3)] += "0"
    return fitted(rows) < fitted(rows[:at] + rows[at + 1 :])


for count, most in [(10, 0), (20, 1), (50, 1)]:
    costly = sum(typo_costs_people(count, seed) for seed in range(1, SURVEYS + 1))
    print(f"{count} bodies: {costly} of {SURVEYS} surveys")
    assert costly <= most
