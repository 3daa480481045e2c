#!/usr/bin/env python3
"""Checks that the built program, $PROGRAM, loads no less when it's offered more than it can carry."""
import itertools
import random

from support.jobs import item, job_of
from support.program import Run


def fill(length, weight_limit, items, effort=None):
    run = Run(job_of((length, 250, 270), weight_limit, ["A", "B", "C"], items), effort)
    assert run.exit_code in (0, 1), run.errors
    print(f"{[each['count'] for each in items]} fills {float(run.percent_full):.2f}%", flush=True)
    return run.percent_full


# With 440 packs, this weighs just what the trailer takes, and all goes in.
cartons = item("A", (46, 46, 41), 5, 350, 800, name="carton")
tiles = item("B", (30, 30, 15), 25, 5000, 2000, name="tiles")
assert fill(1600, 15_000, [cartons, tiles]) >= fill(1600, 15_000, [cartons, dict(tiles, count=440)])

# Light and heavy goods for any stops, against offers that are cut down to the limit in any order.
for seed in range(12):
    print("overweight job", seed, flush=True)
    rng = random.Random(seed)
    goods = [item(rng.choice("ABC"), [rng.randint(*sizes) for _ in range(3)], weight,
                  rng.choice(limits), rng.choice(counts), name=name)
             for name, sizes, weight, limits, counts in [
                 ("carton", (35, 55), 5, (100, 350, 600), (100, 200, 300)),
                 ("books", (25, 40), 16, (600, 1000), (50, 200)),
                 ("tiles", (15, 30), 25, (5000,), (400, 1000))]]
    most = fill(800, 6000, goods, effort=1)
    for order in itertools.permutations(goods):
        spare, fewer = 6000, []
        for each in order:
            fewer.append(dict(each, count=min(each["count"], spare // each["weight_kg"])))
            spare -= fewer[-1]["count"] * each["weight_kg"]
        assert most >= fill(800, 6000, [each for each in fewer if each["count"]], effort=0)
