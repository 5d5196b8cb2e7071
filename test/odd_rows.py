#!/usr/bin/env python3
"""Counts the small surveys in which one extra zero costs people, for README.md.

It costs people if fewer are fitted than with that row deleted.
"""
import random
import re

from helpers import adults, report_on

SURVEYS = 200


def fitted(bodies):
    return int(re.search(r"Fitted: (\d+)", report_on(bodies))[1])


def typo_costs_people(count, seed):
    rows = [list(body) for body in adults(count, seed)]
    rng = random.Random(seed)
    at = rng.randrange(count)
    rows[at][rng.randrange(3)] *= 10
    return fitted(rows) < fitted(rows[:at] + rows[at + 1 :])


for count, most in [(10, 0), (20, 1), (50, 1)]:
    costly = sum(typo_costs_people(count, seed) for seed in range(1, SURVEYS + 1))
    print(f"{count} bodies: {costly} of {SURVEYS} surveys")
    assert costly <= most
