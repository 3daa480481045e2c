#!/usr/bin/env python3
"""Checks that the built program, $PROGRAM, is quick with 10,000 cartons of any few kinds.

These are all one height, so there are wide, level tops, and weak, so most of those refuse a piece.
"""
import random
import sys

from large import ANY_WAY, item, measure, time_unit, trailer

unit = time_unit()
for seed in range(int(sys.argv[1]) if len(sys.argv) > 1 else 8):
    rng = random.Random(seed)
    kinds = rng.randint(2, 5)
    goods = [item(rng.choice("AB"), (rng.randint(10, 35), rng.randint(10, 25), 15),
                  rng.choice([0.5, 1, 2]), rng.choice([100, 200, 600]), 10_000 // kinds,
                  rng.choice([ANY_WAY, ["upright"]])) for _ in range(kinds)]
    assert measure(f"seed {seed}", trailer(goods))[0] <= 12 * unit
