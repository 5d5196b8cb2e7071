#!/usr/bin/env python3
"""Prints COUNT made-up bodies as CSV, in millimeters: make_bodies.py COUNT [SEED]"""
import random
import sys

count = int(sys.argv[1])
rng = random.Random(int(sys.argv[2]) if len(sys.argv) > 2 else 1)

print("bust,waist,hip,back")
for _ in range(count):
    build = rng.lognormvariate(0, 0.09)  # Girths grow together, with a long tail of large bodies.
    height = rng.gauss(0, 1)
    bust = 950 * build + rng.gauss(0, 20)
    waist = 780 * build**1.25 + rng.gauss(0, 24)
    hip = 1030 * build**0.85 + 6 * height + rng.gauss(0, 24)
    back = 410 * build**0.15 + 16 * height
    print(f"{bust:.0f},{waist:.0f},{hip:.0f},{back:.0f}")
