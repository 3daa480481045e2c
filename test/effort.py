#!/usr/bin/env python3
"""Checks that an effort takes the built program, $PROGRAM, about as long for any kind of job.

The search counts work and not time, so a job runs long if it leans on a step that isn't counted.
The jobs are only compared with each other, since machines differ. slow/seconds.py uses the clock.
"""
import json
import os
import pathlib
import random
import statistics

from support.jobs import fit_out, fixture, make_households
from support.program import plan
from support.reading import MEASURES, UP

OVERFULL = json.loads((pathlib.Path(__file__).parent / "../examples/overfull.json").read_text())
STOPS = [f"Stop {n}" for n in range(10)]


def job(space, goods, weight_limit=100_000):
    items = [dict(each, name=f"item {number}") for number, each in enumerate(goods)]
    truck = dict(zip(MEASURES, space), max_load_kg=weight_limit)
    return {"truck": truck, "stops": STOPS, "items": items}


def with_truck(move, **fields):
    return dict(move, truck=dict(move["truck"], **fields))


def item(size, weight, limit, count, stop=0, orientations=("upright",)):
    return dict(zip(MEASURES, size), stop=STOPS[stop], weight_kg=weight, count=count,
                max_pressure_kg_m2=limit, orientations=orientations)


def with_a_third_marked(move):
    items = [dict(each, last_on=number % 3 == 1) for number, each in enumerate(move["items"])]
    return dict(move, items=items)


def hard_jobs():
    """Yields jobs that can't be loaded whole, so that each uses all of its effort."""
    rng = random.Random(1)
    yield "overfull", OVERFULL
    yield "van", job((300, 180, 180), make_households(rng, STOPS[:3], (3, 4), (3, 6)))
    yield "truck", job((600, 235, 220), make_households(rng, STOPS[:3], (8, 8), (15, 30)))
    yield "trailer", job((1600, 250, 270), make_households(rng, STOPS, (8, 8), (20, 40)))
    yield "heavy", job((1600, 200, 200), make_households(rng, STOPS[:3], (2, 6), (5, 20)), 1000)
    yield "tall pile", job((250, 130, 220), [item((244, 122, 0.3), 5, 5000, 900)])
    yield "weak piles", job((300, 200, 270), [item((40, 40, 2), 1, 400, 5000)])
    yield "long rail", job((1600, 250, 15), [
        item((1600, 10, 10), 1, 1000, 1, 2), item((20, 20, 10), 1, 20, 900, 1),
        item((20, 20, 5), 1, 20, 900)])
    yield "decks", job((300, 200, 48), [
        item((10, 10, 25), 0.1, 300, 600, 4), item((300, 200, 1), 5, 5000, 1, 3),
        item((10, 10, 13), 0.1, 5000, 600, 2), item((300, 200, 1), 5, 5000, 1, 1),
        item((10, 10, 7), 0.1, 5000, 700)])
    for kinds, count, low, high in [(100, 1, 15, 65), (400, 1, 10, 50), (14, 200, 3, 3),
                                    (14, 120, 5, 6), (3, 150, 30, 50), (40, 10, 2, 90)]:
        yield f"{kinds} kinds, {low} to {high} cm high", job((250, 150, 150), [
            item((rng.randint(15, 80), rng.randint(15, 65), rng.randint(low, high)), 2,
                 rng.choice([300, 2000]), count, rng.randrange(3),
                 sorted(UP) if count == 1 else ["upright"])
            for _ in range(kinds)])
    move = job((600, 235, 220), make_households(rng, STOPS[:3], (8, 8), (15, 30)))
    yield "fitted truck", fit_out(move)
    yield "studded floor", with_truck(move, fixtures=[
        fixture(f"stud {n}", n // 10 * 20, n % 10 * 24, (5, 5, 1 + n % 7), 1000) for n in range(300)])
    cartons = job((300, 200, 150), [item((25, 20, 20), 1, 1000, 600), item((30, 15, 25), 1, 500, 600)])
    yield "narrow door", with_truck(cartons, door={"width_cm": 60, "height_cm": 100})
    yield "fitted van", fit_out(cartons)
    yield "marked truck", with_a_third_marked(fit_out(move))
    yield "marked van", with_a_third_marked(cartons)


def seconds(move, effort):
    """The processor's time, which other scripts that are running don't add to."""
    before = sum(os.times()[2:4])
    _, run = plan(move, "--effort", str(effort))
    assert run.returncode == 1
    return sum(os.times()[2:4]) - before


if __name__ == "__main__":
    # A busy machine only ever slows a run, so the best of three is the truest.
    rounds = [{name: seconds(move, 1) for name, move in hard_jobs()} for _ in range(3)]
    times = {name: min(each[name] for each in rounds) for name in rounds[0]}
    for name, taken in times.items():
        print(f"{name}: {taken:.2f} s")
    assert max(times.values()) <= 2 * statistics.median(times.values())
