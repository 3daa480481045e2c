#!/usr/bin/env python3
"""Plans jobs in which pieces could be out of reach with the built program, $PROGRAM, and audits them."""
import random

from support.audit import audit, seen
from support.jobs import fit_out, make_job, make_odd_job, make_odd_truck_job, stretched, with_marks
from support.program import plan
from support.reading import MEASURES

BOLTS = dict(zip(MEASURES, (15, 10, 5)), name="bed bolts", weight_kg=1, count=1,
             max_pressure_kg_m2=500, orientations=["upright"], last_on=True)

for seed in range(24):
    print("move with bolts", seed, flush=True)
    move = make_job(random.Random(seed))
    move["items"] += [dict(BOLTS, stop=stop) for stop in move["stops"]]
    audit(*plan(fit_out(move) if seed % 2 else move, "--effort", str(seed // 2 % 2)))

for number in range(200):
    for make in (make_odd_job, make_odd_truck_job):
        print("stretched", make.__name__, number, flush=True)
        rng = random.Random(number)
        audit(*plan(stretched(with_marks(rng, make) if number % 2 else make(rng)), "--effort", "0"))

assert set(+seen) >= {"a walk past freight", "a lift", "blocked"}, seen
