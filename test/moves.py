#!/usr/bin/env python3
"""Plans household moves and odd jobs with the built program, $PROGRAM, and audits what it prints."""
import random
import sys

from support.audit import audit, seen, why_unsteady
from support.jobs import fit_out, make_decked_job, make_job, make_odd_job, make_odd_truck_job
from support.program import Run
from support.reading import Piece


def check_the_audit():
    """A program that's right never trips the audit, so this shows that unsteady stacks would."""
    def slab(layer, x, length, width=100):
        return Piece(0, None, 0, [x, 0, layer], [x + length, width, layer + 1], "")

    for problem, stack in [
        ("not supported", [slab(0, 0, 100), slab(2, 0, 100)]),
        ("not supported", [slab(0, 0, 100), slab(1, 26, 100)]),
        ("open corner", [slab(0, 0, 60), slab(0, 60, 40, width=60), slab(1, 0, 100)]),
        ("on an overhang", [slab(0, 0, 100), slab(1, 25, 100), slab(2, 25, 76)]),
        (None, [slab(0, 0, 100), slab(1, 25, 100), slab(2, 25, 75)]),
    ]:
        assert why_unsteady(stack[-1], stack) == problem


check_the_audit()
for seed in range(int(sys.argv[1]) if len(sys.argv) > 1 else 20):
    print("seed", seed, flush=True)
    audit(Run(make_job(random.Random(seed)), effort=seed % 2))
    for number in range(seed * 15, seed * 15 + 15):
        print("odd job", number, flush=True)
        audit(Run(make_odd_job(random.Random(number)), effort=0))
        print("decked job", number, flush=True)
        audit(Run(make_decked_job(random.Random(number)), effort=0))
    print("fitted move", seed, flush=True)
    audit(Run(fit_out(make_job(random.Random(seed))), effort=seed % 2))
    for number in range(seed * 50, seed * 50 + 50):
        print("odd truck", number, flush=True)
        audit(Run(make_odd_truck_job(random.Random(number)), effort=0))
# In these, a piece's only way out is a lane between fixtures or a later stop's freight.
for number in (5193, 13107, 32952, 39540, 48858):
    print("odd truck", number, flush=True)
    audit(Run(make_odd_truck_job(random.Random(number)), effort=0))
assert set(+seen) == {
    "a bridge", "a loaded bridge", "an overhang", "a lift", "too large", "needs tipping",
    "too heavy", "over the limit", "no room", "unsteady", "would crush", "blocked",
    "shut in", "a raise", "a move sideways", "a move down", "too large for the door",
    "a fixture and a piece under one", "a lift over what's beneath",
    "a walk past freight"}, seen
