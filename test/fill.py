#!/usr/bin/env python3
"""Checks how much of a 6 m truck the built program, $PROGRAM, fills with three households' goods.

The search counts work and not time, so these figures are the same on any machine. README.md quotes
the limits, so change it too if they change.
"""
import json
import pathlib
import random
import statistics

from support.audit import audit
from support.jobs import fit_out, make_households
from support.program import plan
from support.reading import MEASURES, percent_full, read_pieces

STOPS = ["Ames", "Boone", "Colo"]

# Weight is no object, so that only the packing decides how much goes in.
TRUCK = dict(zip(MEASURES, (600, 235, 220)), max_load_kg=10_000)


def fills(seeds, furniture, cartons, options, exit_code, refit=dict):
    """Plans a move for each seed, and returns the percent of the space that each fills."""
    percents = []
    for seed in seeds:
        items = make_households(random.Random(seed), STOPS, furniture, cartons)
        job, run = plan(refit({"truck": TRUCK, "stops": STOPS, "items": items}), *options)
        percents.append(float(percent_full(job, read_pieces(job, run.stdout))))
        print(f"seed {seed} with {options} fills {percents[-1]:.1f}%", flush=True)
        assert run.returncode == exit_code
    return percents


def overfull(seeds, *options, refit=dict):
    return fills(seeds, (8, 8), (15, 30), options, exit_code=1, refit=refit)


# The first rule of thumb alone gets 66.8% on average, and a short search 75.5%, with 73.3% at worst.
assert statistics.mean(overfull(range(12), "--effort", "0")) >= 65
searched = overfull(range(12), "--effort", "1")
assert statistics.mean(searched) >= 74 and min(searched) >= 70

# This is the search that a user gets by default.
assert min(overfull([12])) >= 70

# Smaller moves leave nothing behind.
fills(range(12), (4, 4), (5, 10), [], exit_code=0)

# Wheel wells and a door frame leave room that's hard to use. These fill 69% of the space on average.
assert statistics.mean(overfull(range(12), "--effort", "1", refit=fit_out)) >= 67

# This goes in whole by default, and uses the attic.
HOUSE = json.loads((pathlib.Path(__file__).parent / "../examples/house.json").read_text())
house, run = plan(HOUSE)
audit(house, run)
assert run.returncode == 0 and "  attic\n" in run.stdout

# It still does with a marked rug, which comes off first.
RUG = dict(zip(MEASURES, (200, 25, 25)), name="rug", stop="Home 1", weight_kg=15, count=1,
           max_pressure_kg_m2=500, orientations=["upright", "on_side", "on_end"], last_on=True)
house, run = plan(dict(HOUSE, items=HOUSE["items"] + [RUG]))
audit(house, run)
assert run.returncode == 0 and "\n   First off: #87\n2. Home 2" in run.stdout
