#!/usr/bin/env python3
"""Checks that an effort takes the built program, $PROGRAM, about as long for any kind of job.

The search counts work and not time, so a job runs long if it leans on a step that isn't counted.
The jobs are only compared with each other, since machines differ. slow/seconds.py uses the clock.
"""
import math
import statistics

from support.hard_jobs import overfull_jobs
from support.program import Run

# A busy machine only ever slows a run, so the best of three is the truest.
times = {}
for _ in range(3):
    for name, job in overfull_jobs():
        run = Run(job, effort=1)
        assert run.exit_code == 1
        times[name] = min(times.get(name, math.inf), run.seconds)

for name, taken in times.items():
    print(f"{name}: {taken:.2f} s")
assert max(times.values()) <= 2 * statistics.median(times.values())
