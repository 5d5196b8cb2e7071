#!/usr/bin/env python3
"""Compares whole reports with those in reports.txt, on surveys too large for the plain search.

An earlier version of the program printed them. If a change is meant to alter them, save this
script's output with --print.
"""
import difflib
import pathlib
import random
import sys

from helpers import MEASURES, adults, report_on

REPORTS = pathlib.Path(__file__).resolve().parent / "reports.txt"


def scattered(count, low, high):
    rng = random.Random(1)
    return [tuple(rng.randint(low, high) for _ in MEASURES) for _ in range(count)]


def allowing(allowance):
    return " ".join(f"--{measure} {allowance}" for measure in MEASURES)


survey = adults(50_000)
cases = [
    (survey, "-n 8"),
    (survey, "-n 12 --lock 840,640,900,390 --lock 1000,820,1080,415"),
    (adults(12_000), "-n 3 --back 65535,65535"),
    (scattered(9_000, 1, 65_535), "-n 3 " + allowing("9000,14000")),
    (scattered(70_000, 65_524, 65_535), "-n 2 " + allowing("2,3")),
]

printed = ""
for bodies, options in cases:
    printed += f"$ sizes {options}\n" + report_on(bodies, *options.split())

if sys.argv[1:] == ["--print"]:
    print(printed, end="")
elif printed != (expected := REPORTS.read_text()):
    sys.exit("".join(difflib.unified_diff(expected.splitlines(True), printed.splitlines(True))))
