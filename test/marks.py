#!/usr/bin/env python3
"""Plans jobs that have marked items with the built program, $PROGRAM, and audits what it prints."""
import random

from support.audit import audit_each
from support.jobs import fit_out, make_job, make_odd_job, make_odd_truck_job, with_marks


def cases():
    for seed in range(20):
        move = with_marks(random.Random(seed), make_job)
        yield f"move {seed}", fit_out(move) if seed % 4 < 2 else move, seed % 2
    for seed in range(500):
        for make in (make_odd_job, make_odd_truck_job):
            yield f"{make.__name__} {seed}", with_marks(random.Random(seed), make), 0


seen = audit_each(cases())
assert seen >= {"a mark at a later stop", "a mark and a lift", "blocked", "shut in"}, seen
