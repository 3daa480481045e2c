#!/usr/bin/env python3
"""Checks how long the built program, $PROGRAM, takes for 10,000 pieces with the least effort.

Machines differ, so times are in units of what 10,000 like cartons take, which is about a second.
An argument says how many jobs of mixed cartons to draw.
"""
import random
import sys

from support.hard_jobs import parcels, quickest_plan, trailer
from support.jobs import ANY_WAY, item

LIKE_CARTONS = trailer([item("A", (20, 25, 18), 1, 1000, 10_000)])

FIVE_KINDS = trailer([
    item("A", (31, 10, 15), 1, 600, 2000, ANY_WAY),
    item("A", (27, 11, 15), 2, 600, 2000),
    item("A", (24, 23, 15), 0.5, 200, 2000, ANY_WAY),
    item("B", (13, 14, 15), 2, 100, 2000),
    item("B", (13, 19, 15), 0.5, 200, 2000, ANY_WAY)])


def make_mixed_cartons(rng):
    """They're all one height, so there are wide, level tops, and weak, so most refuse a piece."""
    kinds = rng.randint(2, 5)
    return trailer([item(rng.choice("AB"), (rng.randint(10, 35), rng.randint(10, 25), 15),
                         rng.choice([0.5, 1, 2]), rng.choice([100, 200, 600]), 10_000 // kinds,
                         rng.choice([ANY_WAY, ["upright"]])) for _ in range(kinds)])


unit = max(quickest_plan("like cartons", LIKE_CARTONS).seconds for _ in range(2))

run = quickest_plan("five kinds", FIVE_KINDS)
assert run.seconds <= 12 * unit and len(run.pieces) >= 7000 and run.percent_full >= 27

for seed in range(int(sys.argv[1]) if len(sys.argv) > 1 else 8):
    run = quickest_plan(f"mixed cartons {seed}", make_mixed_cartons(random.Random(seed)))
    assert run.seconds <= 12 * unit

run = quickest_plan("parcels", parcels(10_000))
assert run.seconds <= 60 * unit and len(run.pieces) >= 4400 and run.percent_full >= 20
