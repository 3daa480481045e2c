#!/usr/bin/env python3
"""Checks that the built program, $PROGRAM, takes at most one and a half times the effort asked for.

This depends on the machine, so the gate doesn't run it. Run it after any change to the search.
"""
import pathlib
import sys

sys.path.append(str(pathlib.Path(__file__).parent / "../test"))
from effort import hard_jobs, seconds

for effort in (10, 1):
    for name, move in hard_jobs():
        taken = seconds(move, effort)
        print(f"{name}: {taken:.1f} s for an effort of {effort}", flush=True)
        assert taken <= effort * 1.5
