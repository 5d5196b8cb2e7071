#!/usr/bin/env python3
"""Checks that the built program gives the same report on a large survey in either unit."""
import decimal
import os
import pathlib
import random
import subprocess
import sys

MAKE_BODIES = pathlib.Path(__file__).resolve().parent.parent / "examples" / "make_bodies.py"
rng = random.Random(1)


def in_centimeters(cell):
    exact = decimal.Decimal(cell) / 10
    return rng.choice([f"{exact}", f"{exact:.2f}", f'"{exact}"'.replace(".", ",")])


def report_on(survey, *options):
    return subprocess.check_output([os.environ["PROGRAM"], "-", *options], input=survey, text=True)


for count, options in [(50_000, []), (5_000, ["--grade", "any"])]:
    millimeters = subprocess.check_output([sys.executable, MAKE_BODIES, str(count)], text=True)
    header, *rows = millimeters.splitlines()
    converted = [",".join(map(in_centimeters, row.split(","))) for row in rows]
    report = report_on("\n".join([header] + converted), "--cm", *options)
    assert report == report_on(millimeters, *options), report
