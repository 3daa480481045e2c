#!/usr/bin/env python3
"""Checks that the built program, $PROGRAM, takes at most a minute for thousands of different parcels.

These are harder than the job in test/large.py, and are held to the clock, so run this by hand.
"""
import pathlib
import sys

sys.path.append(str(pathlib.Path(__file__).parent / "../test"))
from support.hard_jobs import parcels, quickest_plan
from support.jobs import fit_out, with_truck

longer = parcels(10_000, (1600, 250, 270))
marked = [dict(each, last_on=k % 7 == 0) for k, each in enumerate(longer["items"])]
for name, job in [
    ("overweight", with_truck(parcels(10_000), max_load_kg=8000)),
    ("fitted", fit_out(parcels(10_000))),
    ("marked", dict(longer, items=marked)),
    ("10,000 left over", parcels(15_000)),
]:
    assert quickest_plan(name, job).seconds <= 60
