#!/usr/bin/env python3
"""Plans household moves and odd jobs with the built program, $PROGRAM, and audits what it prints.

An argument says how many moves to draw, and there are more odd jobs for each.
"""
import random
import sys

from support.audit import audit_each, why_unsteady
from support.jobs import fit_out, make_decked_job, make_job, make_odd_job, make_odd_truck_job
from support.reading import Piece

# In these odd trucks, a piece's only way out is a lane between fixtures or a later stop's freight.
ONLY_OUT_BY_A_LANE = (5193, 13107, 32952, 39540, 48858)


def check_the_audit():
    """A program that's right never trips the audit, so this shows that unsteady stacks would."""
    def slab(layer, x, length, width=100):
        return Piece(0, None, 0, [x, 0, layer], [x + length, width, layer + 1], "")

    for problem, stack in [
        ("not supported", [slab(0, 0, 100), slab(2, 0, 100)]),
        ("not supported", [slab(0, 0, 100), slab(1, 26, 100)]),
        ("open corner", [slab(0, 0, 60), slab(0, 60, 40, width=60), slab(1, 0, 100)]),
        ("on an overhang", [slab(0, 0, 100), slab(1, 25, 100), slab(2, 25, 76)]),
        (None, [slab(0, 0, 100), slab(1, 25, 100), slab(2, 25, 75)]),
    ]:
        assert why_unsteady(stack[-1], stack) == problem


def cases(moves):
    for seed in range(moves):
        move = make_job(random.Random(seed))
        yield f"move {seed}", move, seed % 2
        yield f"fitted move {seed}", fit_out(move), seed % 2
    for seed in range(moves * 15):
        yield f"odd job {seed}", make_odd_job(random.Random(seed)), 0
        yield f"decked job {seed}", make_decked_job(random.Random(seed)), 0
    for seed in [*range(moves * 50), *ONLY_OUT_BY_A_LANE]:
        yield f"odd truck {seed}", make_odd_truck_job(random.Random(seed)), 0


check_the_audit()
seen = audit_each(cases(int(sys.argv[1]) if len(sys.argv) > 1 else 20))
assert seen == {
    "a bridge", "a loaded bridge", "an overhang", "a lift", "too large", "needs tipping",
    "too heavy", "over the limit", "no room", "unsteady", "would crush", "blocked",
    "shut in", "a raise", "a move sideways", "a move down", "too large for the door",
    "a fixture and a piece under one", "a lift over what's beneath",
    "a walk past freight"}, seen
