#!/usr/bin/env python3
"""Checks that the built program, $PROGRAM, takes at most one and a half times the effort asked for.

This depends on the machine, so the gate doesn't run it. Run it after any change to the search.
"""
import pathlib
import sys

sys.path.append(str(pathlib.Path(__file__).parent / "../test"))
from support.hard_jobs import overfull_jobs
from support.program import Run

for effort in (10, 1):
    for name, job in overfull_jobs():
        run = Run(job, effort)
        print(f"{name}: {run.seconds:.1f} s for an effort of {effort}", flush=True)
        assert run.exit_code == 1 and run.seconds <= effort * 1.5
