#!/usr/bin/env python3
"""Checks that the built program, $PROGRAM, takes at most a minute for thousands of different parcels.

These are harder than the job in test/large.py, and are held to the clock, so run this by hand.
"""
import pathlib
import sys

sys.path.append(str(pathlib.Path(__file__).parent / "../test"))
from support.jobs import fit_out
from large import PARCELS, measure, parcels, trailer

for name, move in [
    ("overweight", dict(PARCELS, truck=dict(PARCELS["truck"], max_load_kg=8000))),
    ("fitted", fit_out(PARCELS)),
    ("marked", trailer([dict(each, last_on=k % 7 == 0) for k, each in enumerate(parcels(10_000))])),
    ("10,000 left over", trailer(parcels(15_000), (1360, 245, 270))),
]:
    assert measure(name, move)[0] <= 60
