#!/usr/bin/env python3
"""Checks that the built program, $PROGRAM, loads no less when it's offered more than it can carry."""
import itertools
import random

from support.program import plan
from support.reading import MEASURES, percent_full, read_pieces


def item(name, stop, size, weight, limit, count):
    return dict(zip(MEASURES, size), name=name, stop=stop, weight_kg=weight, count=count,
                max_pressure_kg_m2=limit, orientations=["upright"])


def fill(length, weight_limit, items, *options):
    truck = dict(zip(MEASURES, (length, 250, 270)), max_load_kg=weight_limit)
    job, run = plan({"truck": truck, "stops": ["A", "B", "C"], "items": items}, *options)
    assert run.returncode in (0, 1), run.stderr
    percent = percent_full(job, read_pieces(job, run.stdout))
    print(f"{[each['count'] for each in items]} fills {float(percent):.2f}%", flush=True)
    return percent


# With 440 packs, this weighs just what the trailer takes, and all goes in.
cartons = item("carton", "A", (46, 46, 41), 5, 350, 800)
tiles = item("tiles", "B", (30, 30, 15), 25, 5000, 2000)
assert fill(1600, 15_000, [cartons, tiles]) >= fill(1600, 15_000, [cartons, dict(tiles, count=440)])

# Light and heavy goods for any stops, against offers that are cut down to the limit in any order.
for seed in range(12):
    print("overweight job", seed, flush=True)
    rng = random.Random(seed)
    goods = [item(name, rng.choice("ABC"), [rng.randint(*sizes) for _ in MEASURES], weight,
                  rng.choice(limits), rng.choice(counts))
             for name, sizes, weight, limits, counts in [
                 ("carton", (35, 55), 5, (100, 350, 600), (100, 200, 300)),
                 ("books", (25, 40), 16, (600, 1000), (50, 200)),
                 ("tiles", (15, 30), 25, (5000,), (400, 1000))]]
    most = fill(800, 6000, goods, "--effort", "1")
    for order in itertools.permutations(goods):
        spare, fewer = 6000, []
        for each in order:
            fewer.append(dict(each, count=min(each["count"], spare // each["weight_kg"])))
            spare -= fewer[-1]["count"] * each["weight_kg"]
        assert most >= fill(800, 6000, [each for each in fewer if each["count"]], "--effort", "0")
