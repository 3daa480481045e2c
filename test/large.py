#!/usr/bin/env python3
"""Checks how long the built program, $PROGRAM, takes for 10,000 pieces with the least effort.

Machines differ, so times are in units of what 10,000 like cartons take, which is about a second.
"""
import os

from support.audit import audit_summary
from support.program import plan
from support.reading import MEASURES, UP, percent_full, read_pieces

ANY_WAY = sorted(UP, reverse=True)


def item(stop, size, weight, limit, count, orientations=("upright",)):
    return dict(zip(MEASURES, size), stop=stop, weight_kg=weight, max_pressure_kg_m2=limit,
                count=count, orientations=orientations)


def trailer(goods, space=(1600, 250, 270)):
    items = [dict(each, name=f"item {number}") for number, each in enumerate(goods)]
    truck = dict(zip(MEASURES, space), max_load_kg=24_000)
    return {"truck": truck, "stops": ["A", "B", "C"], "items": items}


def parcels(count):
    return [item("ABC"[k % 3], (5 + k % 23, 5 + k % 29, 5 + k % 17), 2,
                 (0, 100, 350, 1000, 3000)[k % 5], 1, ANY_WAY) for k in range(count)]


def measure(name, move):
    """Returns the processor's time, which other scripts don't add to, and what was loaded."""
    before = sum(os.times()[2:4])
    job, run = plan(move, "--effort", "0")
    taken = sum(os.times()[2:4]) - before
    pieces = read_pieces(job, run.stdout)
    audit_summary(job, pieces, run.stdout)
    percent = float(percent_full(job, pieces))
    print(f"{name}: {len(pieces)} pieces fill {percent:.1f}%, after {taken:.1f} s", flush=True)
    return taken, len(pieces), percent


FIVE_KINDS = trailer([
    item("A", (31, 10, 15), 1, 600, 2000, ANY_WAY),
    item("A", (27, 11, 15), 2, 600, 2000),
    item("A", (24, 23, 15), 0.5, 200, 2000, ANY_WAY),
    item("B", (13, 14, 15), 2, 100, 2000),
    item("B", (13, 19, 15), 0.5, 200, 2000, ANY_WAY)])

PARCELS = trailer(parcels(10_000), (1360, 245, 270))


def time_unit():
    cartons = trailer([item("A", (20, 25, 18), 1, 1000, 10_000)])
    return max(measure("like cartons", cartons)[0] for _ in range(2))


if __name__ == "__main__":
    unit = time_unit()
    taken, count, percent = measure("five kinds", FIVE_KINDS)
    assert taken <= 12 * unit and count >= 7000 and percent >= 27
    taken, count, percent = measure("parcels", PARCELS)
    assert taken <= 60 * unit and count >= 4400 and percent >= 20
