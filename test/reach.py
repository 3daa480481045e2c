#!/usr/bin/env python3
"""Plans jobs in which pieces could be out of reach with the built program, $PROGRAM, and audits them."""
import random

from support.audit import audit_each
from support.jobs import (fit_out, item, make_job, make_odd_job, make_odd_truck_job, stretched,
                          with_items, with_marks)


def with_bolts(move):
    return with_items(move, [item(stop, (15, 10, 5), 1, 500, name="bed bolts", last_on=True)
                             for stop in move["stops"]])


def cases():
    for seed in range(24):
        move = with_bolts(make_job(random.Random(seed)))
        yield f"move with bolts {seed}", fit_out(move) if seed % 2 else move, seed // 2 % 2
    for seed in range(200):
        for make in (make_odd_job, make_odd_truck_job):
            rng = random.Random(seed)
            job = with_marks(rng, make) if seed % 2 else make(rng)
            yield f"stretched {make.__name__} {seed}", stretched(job), 0


seen = audit_each(cases())
assert seen >= {"a walk past freight", "a lift", "blocked"}, seen
