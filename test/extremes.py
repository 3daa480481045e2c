#!/usr/bin/env python3
"""Runs the built program, $PROGRAM, on very large jobs and numbers, and with a full disk."""
import json
import os
import pathlib
import re
import subprocess
import tempfile

from support.jobs import fixture, item, job_of, with_truck
from support.program import Run


def plan_from_file(job, effort, output=subprocess.PIPE):
    with tempfile.TemporaryDirectory() as folder:
        path = pathlib.Path(folder, "job.json")
        path.write_text(json.dumps(job))
        return subprocess.run([os.environ["PROGRAM"], path, "--effort", str(effort)], stdout=output,
                              stderr=subprocess.PIPE, text=True, timeout=120)


def expect_verdict(job, exit_code, verdict):
    """Returns the plan's lines."""
    done = plan_from_file(job, effort=1)
    lines = done.stdout.splitlines()
    assert (done.returncode, lines[:1]) == (exit_code, [verdict]), (done.returncode, lines[:1])
    return lines


def expect_line(job, pattern):
    run = Run(job)
    assert run.exit_code == 0 and re.search(pattern, run.output, re.MULTILINE), run.output + run.errors


def semi_trailer(length, items):
    return job_of((length, 250, 270), 20_000, ["Ames"], items)


def cartons(size=(20, 25, 18), limit=1000, count=10_000, **fields):
    return item("Ames", size, 1, limit, count, **fields)


def giant(weight, count=1):
    return item("Ames", (5000, 5000, 1000), weight, 100_000_000, count, name=f"giant of {weight}")


ALL_LOADED = "COMPLETE PLAN: 10,000 pieces loaded, none left out."
PLAIN = semi_trailer(1600, [cartons()])
expect_verdict(PLAIN, 0, ALL_LOADED)
expect_verdict(with_truck(PLAIN, door={"width_cm": 200, "height_cm": 200},
                          fixtures=[fixture("well", 1200, 0, (100, 25, 18), 1000)]), 0, ALL_LOADED)

half_marked = semi_trailer(1600, [cartons(count=5000, last_on=True), cartons(count=5000)])
last_line = expect_verdict(half_marked, 0, ALL_LOADED)[-1]
assert last_line == "   First off: " + ", ".join(f"#{number}" for number in range(5001, 10_001))

# These can only go two high, so there are thousands of tops that refuse every piece.
expect_verdict(semi_trailer(1000, [cartons((10, 10, 10), limit=100)]), 1,
               "PARTIAL PLAN: 5,000 pieces loaded, 5,000 NOT LOADED.")

# Pieces that have no hope of fitting mustn't keep the search from ending.
HOPELESS = semi_trailer(250, [cartons((250, 250, 270), limit=0)] * 100)
expect_verdict(HOPELESS, 1, "PARTIAL PLAN: 1 piece loaded, 999,999 NOT LOADED.")

# The largest numbers that a file may have don't overflow.
expect_line(job_of((5000, 5000, 5000), 1_000_000, ["Ames"], [giant(0, count=4), giant(1_000_000)]),
            r"^COMPLETE PLAN: 5 pieces")

# They don't when the weight has to be split between two supports.
halves = item("Boone", (2500, 5000, 1000), 0, 400, count=2, name="half")
expect_line(job_of((5000, 5000, 3000), 1_000_000, ["Ames", "Boone"], [giant(499_999.999, 2), halves]),
            r"^3  giant .* #1, #2$")

# They don't on a fixture.
deck = fixture("deck", 0, 0, (5000, 5000, 4000), 100_000_000)
expect_line(with_truck(job_of((5000, 5000, 5000), 1_000_000, ["Ames"], [giant(1_000_000)]),
                       fixtures=[deck]), r"^1  giant .* deck$")

# A plan that can't be written mustn't pass for a complete one, or a partial one.
if os.access("/dev/full", os.W_OK):
    with open("/dev/full", "w") as full_disk:
        done = plan_from_file(HOPELESS, effort=0, output=full_disk)
    assert done.returncode == 3 and done.stderr.startswith("loadplan: the plan wasn't written in full")
