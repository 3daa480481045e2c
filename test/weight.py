#!/usr/bin/env python3
"""Checks that the built program, $PROGRAM, loads no less when it's offered more than it can carry."""
from audit import MEASURES, percent_full, plan, read_pieces


def item(name, stop, size, weight, limit, count):
    return dict(zip(MEASURES, size), name=name, stop=stop, weight_kg=weight, count=count,
                max_pressure_kg_m2=limit, orientations=["upright"])


def fill(length, weight_limit, items, *options):
    truck = dict(zip(MEASURES, (length, 250, 270)), max_load_kg=weight_limit)
    job, run = plan({"truck": truck, "stops": ["A", "B", "C"], "items": items}, *options)
    assert run.returncode in (0, 1), run.stderr
    percent = percent_full(job, read_pieces(job, run.stdout))
    print(f"{[each['count'] for each in items]} fills {float(percent):.2f}%", flush=True)
    return percent


# With 440 packs, this weighs just what the trailer takes, and all goes in.
cartons = item("carton", "A", (46, 46, 41), 5, 350, 800)
tiles = item("tiles", "B", (30, 30, 15), 25, 5000, 2000)
assert fill(1600, 15_000, [cartons, tiles]) >= fill(1600, 15_000, [cartons, dict(tiles, count=440)])
