#!/usr/bin/env python3
"""Checks that the built program, $PROGRAM, has nothing lifted over other freight without need."""
import collections
import random

from support.audit import audit, has_lower_freight_in_lane
from support.jobs import item, job_of, make_households, make_job, with_a_third_marked
from support.program import Run

STOPS = ["Ames", "Boone", "Colo"]


def lifts(run):
    return [piece.number for piece in run.pieces
            if has_lower_freight_in_lane(run.job, piece, run.pieces)]


def expect_no_lifts(move):
    run = Run(move, effort=1)
    audit(run)
    assert not lifts(run), lifts(run)


def expect_no_easy_way_around_lifts(move):
    """If a plan has lifts, then the quickest plan for just the same pieces does no better."""
    run = Run(move, effort=1)
    if not lifts(run):
        return False
    aboard = collections.Counter(piece.item["name"] for piece in run.pieces)
    items = [dict(each, count=aboard[each["name"]]) for each in move["items"]
             if each["name"] in aboard]
    run = Run(dict(move, items=items), effort=0)
    assert run.exit_code == 1 or lifts(run)
    return True


# This reaches its weight limit with nine tenths of the space to spare.
expect_no_lifts(job_of((1600, 200, 200), 1000, STOPS, [
    item("Ames", (50, 40, 100), 10, 1000, 10, name="lamp"),
    item("Boone", (60, 40, 40), 25, 1000, 20, name="books"),
    item("Colo", (100, 60, 50), 50, 1000, 30, name="chest"),
]))

# Whichever three quarters of these moves go, there's ample room to keep the stops apart.
for seed in range(12):
    print("heavy move", seed, flush=True)
    goods = make_households(random.Random(seed), STOPS, furniture=(2, 6), cartons=(5, 20))
    weight_limit = sum(each["weight_kg"] * each["count"] for each in goods) * 3 // 4
    heavy = job_of((2000, 200, 200), weight_limit, STOPS, goods)
    expect_no_lifts(heavy)
    if seed < 4:
        expect_no_lifts(with_a_third_marked(heavy))

assert sum(expect_no_easy_way_around_lifts(make_job(random.Random(seed))) for seed in range(40)) > 0
