#!/usr/bin/env python3
"""Checks that the built program, $PROGRAM, has nothing lifted over other freight without need."""
import collections
import random

from support.audit import audit, has_lower_freight_in_lane
from support.jobs import make_households, make_job
from support.program import plan
from support.reading import MEASURES, read_pieces

STOPS = ["Ames", "Boone", "Colo"]


def lifts(job, run):
    pieces = read_pieces(job, run.stdout)
    return [piece.number for piece in pieces if has_lower_freight_in_lane(job, piece, pieces)]


def expect_no_lifts(length, weight_limit, items):
    truck = dict(zip(MEASURES, (length, 200, 200)), max_load_kg=weight_limit)
    job, run = plan({"truck": truck, "stops": STOPS, "items": items}, "--effort", "1")
    audit(job, run)
    assert not lifts(job, run), lifts(job, run)


def expect_no_easy_way_around_lifts(move):
    """If a plan has lifts, then the quickest plan for just the same pieces does no better."""
    job, run = plan(move, "--effort", "1")
    if not lifts(job, run):
        return False
    aboard = collections.Counter(piece.item["name"] for piece in read_pieces(job, run.stdout))
    items = [dict(each, count=aboard[each["name"]]) for each in move["items"]
             if each["name"] in aboard]
    job, run = plan(dict(move, items=items), "--effort", "0")
    assert run.returncode == 1 or lifts(job, run)
    return True


def item(name, stop, size, weight, count):
    return dict(zip(MEASURES, size), name=name, stop=stop, weight_kg=weight, count=count,
                max_pressure_kg_m2=1000, orientations=["upright"])


# This reaches its weight limit with nine tenths of the space to spare.
expect_no_lifts(1600, 1000, [
    item("lamp", "Ames", (50, 40, 100), 10, 10),
    item("books", "Boone", (60, 40, 40), 25, 20),
    item("chest", "Colo", (100, 60, 50), 50, 30),
])

# Whichever three quarters of these moves go, there's ample room to keep the stops apart.
for seed in range(12):
    print("heavy move", seed, flush=True)
    goods = make_households(random.Random(seed), STOPS, furniture=(2, 6), cartons=(5, 20))
    weight_limit = sum(each["weight_kg"] * each["count"] for each in goods) * 3 // 4
    expect_no_lifts(2000, weight_limit, goods)
    if seed < 4:
        marked = [dict(each, last_on=number % 3 == 1) for number, each in enumerate(goods)]
        expect_no_lifts(2000, weight_limit, marked)

assert sum(expect_no_easy_way_around_lifts(make_job(random.Random(seed))) for seed in range(40)) > 0
