#!/usr/bin/env python3
"""Checks that the built program, $PROGRAM, has nothing lifted over other freight without need."""
from audit import MEASURES, audit, has_lower_freight_in_lane, plan, read_pieces

STOPS = ["Ames", "Boone", "Colo"]


def lifts(job, run):
    pieces = read_pieces(job, run.stdout)
    return [piece.number for piece in pieces if has_lower_freight_in_lane(piece, pieces)]


def expect_no_lifts(length, weight_limit, items):
    truck = dict(zip(MEASURES, (length, 200, 200)), max_load_kg=weight_limit)
    job, run = plan({"truck": truck, "stops": STOPS, "items": items}, "--effort", "1")
    audit(job, run)
    assert not lifts(job, run), lifts(job, run)


def item(name, stop, size, weight, count):
    return dict(zip(MEASURES, size), name=name, stop=stop, weight_kg=weight, count=count,
                max_pressure_kg_m2=1000, orientations=["upright"])


# This reaches its weight limit with nine tenths of the space to spare.
expect_no_lifts(1600, 1000, [
    item("lamp", "Ames", (50, 40, 100), 10, 10),
    item("books", "Boone", (60, 40, 40), 25, 20),
    item("chest", "Colo", (100, 60, 50), 50, 30),
])
