#!/usr/bin/env python3
"""Checks that the built program gives the same report on a large survey in either unit."""
import decimal
import random

from helpers import adults, report_on

rng = random.Random(1)


def in_centimeters(length):
    exact = decimal.Decimal(length) / 10
    return rng.choice([f"{exact}", f"{exact:.2f}", f'"{exact}"'.replace(".", ",")])


for count, options in [(50_000, []), (5_000, ["--grade", "any"])]:
    bodies = adults(count)
    converted = [tuple(map(in_centimeters, body)) for body in bodies]
    report = report_on(converted, "--cm", *options)
    assert report == report_on(bodies, *options), report
