#!/usr/bin/env python3
"""Checks that the built program, $PROGRAM, takes at most one and a half times the effort asked for.

This depends on the machine, so the gate doesn't run it. Run it after any change to the search.
"""
import json
import os
import pathlib
import subprocess

OVERFULL = json.loads((pathlib.Path(__file__).parent / "../examples/overfull.json").read_text())


def seconds(job, effort):
    before = sum(os.times()[2:4])
    run = subprocess.run([os.environ["PROGRAM"], "-", "--effort", str(effort)],
                         input=json.dumps(job), capture_output=True, text=True)
    assert run.returncode == 1
    return sum(os.times()[2:4]) - before


taken = seconds(OVERFULL, 10)
assert taken <= 15, taken
