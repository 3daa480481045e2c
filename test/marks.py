#!/usr/bin/env python3
"""Plans jobs that have marked items with the built program, $PROGRAM, and audits what it prints."""
import random

from support.audit import audit, seen
from support.jobs import fit_out, make_job, make_odd_job, make_odd_truck_job, with_marks
from support.program import Run

for seed in range(20):
    print("move", seed, flush=True)
    move = with_marks(random.Random(seed), make_job)
    audit(Run(fit_out(move) if seed % 4 < 2 else move, effort=seed % 2))

for number in range(500):
    for make in (make_odd_job, make_odd_truck_job):
        print(make.__name__, number, flush=True)
        audit(Run(with_marks(random.Random(number), make), effort=0))

assert set(+seen) >= {"a mark at a later stop", "a mark and a lift", "blocked", "shut in"}, seen
