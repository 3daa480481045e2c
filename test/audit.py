#!/usr/bin/env python3
"""Plans household moves of a real size with the built program, $PROGRAM, and audits what it prints.

This reads only the printed plan, as the crew does, and works out pressures in exact fractions.
"""
import collections
import json
import os
import random
import re
import subprocess
import sys
from fractions import Fraction

# name, size in cm, kg, pressure limit, orientations
FURNITURE = [
    ("sofa", (210, 90, 85), 55, 80, ["upright", "on_end"]),
    ("fridge", (75, 70, 175), 85, 250, ["upright"]),
    ("dresser", (120, 50, 85), 45, 350, ["upright"]),
    ("mattress", (200, 150, 25), 30, 60, ["upright", "on_side", "on_end"]),
    ("table", (150, 90, 75), 35, 200, ["upright", "on_side"]),
    ("mirror", (120, 8, 80), 10, 0, ["upright", "on_end"]),
]
CARTONS = [
    ("books", (40, 30, 30), 16.5, 600, ["upright"]),
    ("linen", (60, 45.5, 45.5), 11, 200, ["upright", "on_side"]),
    ("dishes", (45.5, 45.5, 70), 20, 120, ["upright"]),
]
MEASURES = ("length_cm", "width_cm", "height_cm")
UP = {"upright": "height_cm", "on_side": "width_cm", "on_end": "length_cm"}

Piece = collections.namedtuple("Piece", "number item stop low high rests_on")


def make_job(rng):
    stops = [f"Stop {n}" for n in range(rng.randint(1, 5))]
    items = []
    for stop in stops:
        for kind in rng.choices(FURNITURE, k=rng.randint(0, 6)) + CARTONS:
            name, size, weight, limit, orientations = kind
            if kind in FURNITURE:
                size = [round(side * rng.uniform(0.9, 1.1), 1) for side in size]
            items.append(dict(
                zip(MEASURES, size), name=f"{name} {len(items)}", stop=stop, weight_kg=weight,
                max_pressure_kg_m2=limit, orientations=orientations,
                count=rng.randint(1, 20) if kind in CARTONS else 1))
    size = (rng.randint(300, 800), 235, 220)
    truck = dict(zip(MEASURES, size), max_load_kg=rng.randint(1000, 5000))
    return {"truck": truck, "stops": stops, "items": items}


def rows(output, heading, skip):
    sections = [part for part in output.split("\n\n") if part.startswith(heading)]
    return [re.split(r"  +", line.strip()) for part in sections for line in part.splitlines()[skip:]]


def read_pieces(job, output):
    items = {item["name"]: item for item in job["items"]}
    pieces = []
    for number, name, stop, *corner, size, way_up, rests_on in rows(output, "LOADING ORDER", 4):
        item, way_up = items[name], way_up.replace(" ", "_")
        low, size = list(map(Fraction, corner)), list(map(Fraction, size.split(" x ")))
        assert int(number) == len(pieces) + 1 and stop == item["stop"]
        assert way_up in item["orientations"] and size[2] == item[UP[way_up]]
        assert sorted(size) == sorted(item[measure] for measure in MEASURES)
        high = [start + side for start, side in zip(low, size)]
        assert all(0 <= low[a] and high[a] <= job["truck"][MEASURES[a]] for a in range(3))
        pieces.append(Piece(int(number), item, job["stops"].index(stop), low, high, rests_on))
    return pieces


def shared(a, b, axis):
    return max(0, min(a.high[axis], b.high[axis]) - max(a.low[axis], b.low[axis]))


def audit_access(pieces):
    for piece in pieces:
        for other in pieces:
            if (other.number < piece.number or other.stop > piece.stop) and shared(piece, other, 1):
                assert not (shared(piece, other, 0) and other.high[2] > piece.low[2]), "on top"
                assert not (shared(piece, other, 2) and other.high[0] > piece.low[0]), "in front"


def audit_pressure(pieces):
    weights = {piece.number: Fraction(piece.item["weight_kg"]) for piece in pieces}
    for piece in sorted(pieces, key=lambda piece: -piece.low[2]):
        level = [lower for lower in pieces if lower.high[2] == piece.low[2]]
        contacts = [(lower, shared(piece, lower, 0) * shared(piece, lower, 1)) for lower in level]
        contacts = [(lower, area) for lower, area in contacts if area > 0]
        assert piece.rests_on == (", ".join(f"#{lower.number}" for lower, _ in contacts) or "floor")
        whole = sum(area for _, area in contacts)
        base = shared(piece, piece, 0) * shared(piece, piece, 1)
        assert piece.low[2] == 0 or whole * 4 >= base * 3, "not supported"
        for lower, area in contacts:
            per_cm2 = weights[piece.number] / whole
            assert per_cm2 * 10_000 <= lower.item["max_pressure_kg_m2"], "crushed"
            weights[lower.number] += per_cm2 * area


def audit_unloading(job, pieces, output):
    for stop, name in enumerate(job["stops"]):
        ends = re.findall(r"#(\d+)", re.search(rf"^{stop + 1}\. {name}: (.*)", output, re.M)[1])
        listed = list(range(int(ends[-1]), int(ends[0]) + 1)) if ends else []
        assert listed == [piece.number for piece in pieces if piece.stop == stop]


def audit(job, run):
    assert run.returncode in (0, 1) and not run.stderr, run.stderr
    pieces = read_pieces(job, run.stdout)
    left_out = rows(run.stdout, "NOT LOADED", 2)
    counts = collections.Counter(piece.item["name"] for piece in pieces)
    counts.update({name: int(count.split()[0]) for count, name, _stop, _reason in left_out})
    assert counts == {item["name"]: item["count"] for item in job["items"]}
    assert (run.returncode, run.stdout.split()[0]) == ((1, "PARTIAL") if left_out else (0, "COMPLETE"))
    assert sum(piece.item["weight_kg"] for piece in pieces) <= job["truck"]["max_load_kg"]
    audit_access(pieces)
    audit_pressure(pieces)
    audit_unloading(job, pieces, run.stdout)


for seed in range(int(sys.argv[1]) if len(sys.argv) > 1 else 20):
    print("seed", seed, flush=True)
    source = json.dumps(make_job(random.Random(seed)))
    command = [os.environ["PROGRAM"], "-", "--effort", str(seed % 2)]
    run = subprocess.run(command, input=source, capture_output=True, text=True)
    audit(json.loads(source, parse_float=Fraction), run)
