#!/usr/bin/env python3
"""Plans jobs in which pieces could be out of reach with the built program, $PROGRAM, and audits them."""
import random

from support.audit import audit, seen
from support.jobs import (fit_out, item, make_job, make_odd_job, make_odd_truck_job, stretched,
                          with_marks)
from support.program import Run

for seed in range(24):
    print("move with bolts", seed, flush=True)
    move = make_job(random.Random(seed))
    move["items"] += [item(stop, (15, 10, 5), 1, 500, name="bed bolts", last_on=True)
                      for stop in move["stops"]]
    audit(Run(fit_out(move) if seed % 2 else move, effort=seed // 2 % 2))

for number in range(200):
    for make in (make_odd_job, make_odd_truck_job):
        print("stretched", make.__name__, number, flush=True)
        rng = random.Random(number)
        audit(Run(stretched(with_marks(rng, make) if number % 2 else make(rng)), effort=0))

assert set(+seen) >= {"a walk past freight", "a lift", "blocked"}, seen
