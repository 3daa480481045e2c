#!/usr/bin/env python3
"""Checks how much of a 6 m truck the built program, $PROGRAM, fills with three households' goods.

The search counts work and not time, so the figures that this prints are the same on any machine.
README.md quotes the limits, so change it too if they change.
"""
import random
import statistics

from support.audit import audit
from support.jobs import ANY_WAY, example, fit_out, item, job_of, make_households, with_items
from support.program import Run

STOPS = ["Ames", "Boone", "Colo"]


def move(seed, furniture, cartons):
    """Weight is no object, so that only the packing decides how much goes in."""
    items = make_households(random.Random(seed), STOPS, furniture, cartons)
    return job_of((600, 235, 220), 10_000, STOPS, items)


def overfull(seed):
    return move(seed, furniture=(8, 8), cartons=(15, 30))


def fills(name, moves, exit_code, effort=None):
    """Plans each move, and returns the percent of the space that each fills."""
    runs = [Run(each, effort) for each in moves]
    percents = [float(run.percent_full) for run in runs]
    print(f"{name}: {statistics.mean(percents):.1f}% on average, from",
          ", ".join(f"{percent:.1f}" for percent in percents), flush=True)
    assert [run.exit_code for run in runs] == [exit_code] * len(runs)
    return percents


OVERFULL = [overfull(seed) for seed in range(12)]

assert statistics.mean(fills("no search", OVERFULL, exit_code=1, effort=0)) >= 65
searched = fills("a short search", OVERFULL, exit_code=1, effort=1)
assert statistics.mean(searched) >= 74 and min(searched) >= 70
assert min(fills("the default search", [overfull(12)], exit_code=1)) >= 70

# Smaller moves leave nothing behind.
fills("smaller moves", [move(seed, (4, 4), (5, 10)) for seed in range(12)], exit_code=0)

# Wheel wells and a door frame leave room that's hard to use.
assert statistics.mean(fills("fitted trucks", map(fit_out, OVERFULL), exit_code=1, effort=1)) >= 67

# This goes in whole by default, and uses the attic.
HOUSE = example("house.json")
run = Run(HOUSE)
audit(run)
assert run.exit_code == 0 and "  attic\n" in run.output

# It still does with a marked rug, which comes off first.
RUG = item("Home 1", (200, 25, 25), 15, 500, 1, ANY_WAY, name="rug", last_on=True)
run = Run(with_items(HOUSE, [RUG]))
audit(run)
assert run.exit_code == 0 and "\n   First off: #87\n2. Home 2" in run.output
