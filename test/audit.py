#!/usr/bin/env python3
"""Plans household moves of a real size with the built program, $PROGRAM, and audits what it prints.

This reads only the printed plan, as the crew does, and works out pressures in exact fractions.
"""
import collections
import itertools
import json
import math
import os
import random
import re
import subprocess
import sys
from fractions import Fraction

# name, size in cm, kg, pressure limit, orientations
FURNITURE = [
    ("sofa", (210, 90, 85), 55, 80, ["upright", "on_end"]),
    ("fridge", (75, 70, 175), 85, 250, ["upright"]),
    ("dresser", (120, 50, 85), 45, 350, ["upright"]),
    ("mattress", (200, 150, 25), 30, 60, ["upright", "on_side", "on_end"]),
    ("table", (150, 90, 75), 35, 200, ["upright", "on_side"]),
    ("mirror", (120, 8, 80), 10, 0, ["upright", "on_end"]),
]
CARTONS = [
    ("books", (40, 30, 30), 16.5, 600, ["upright"]),
    ("linen", (60, 45.5, 45.5), 11, 200, ["upright", "on_side"]),
    ("dishes", (45.5, 45.5, 70), 20, 120, ["upright"]),
]
MEASURES = ("length_cm", "width_cm", "height_cm")
UP = {"upright": "height_cm", "on_side": "width_cm", "on_end": "length_cm"}

# Corners are in millimeters.
Piece = collections.namedtuple("Piece", "number item stop low high rests_on")
Rectangle = collections.namedtuple("Rectangle", "low high")

# How often the plans had each thing that's audited. A check that meets none shows nothing.
seen = collections.Counter()


def make_households(rng, stops, furniture, cartons):
    """Gives each stop some furniture and some of each carton, in these ranges of counts."""
    items = []
    for stop in stops:
        for kind in rng.choices(FURNITURE, k=rng.randint(*furniture)) + CARTONS:
            name, size, weight, limit, orientations = kind
            if kind in FURNITURE:
                size = [round(side * rng.uniform(0.9, 1.1), 1) for side in size]
            items.append(dict(
                zip(MEASURES, size), name=f"{name} {len(items)}", stop=stop, weight_kg=weight,
                max_pressure_kg_m2=limit, orientations=orientations,
                count=rng.randint(*cartons) if kind in CARTONS else 1))
    return items


def make_job(rng):
    stops = [f"Stop {n}" for n in range(rng.randint(1, 5))]
    items = make_households(rng, stops, furniture=(0, 6), cartons=(1, 20))
    size = (rng.randint(300, 800), 235, 220)
    truck = dict(zip(MEASURES, size), max_load_kg=rng.randint(1000, 5000))
    return {"truck": truck, "stops": stops, "items": items}


def make_odd_job(rng):
    """A small truck and coarse sizes, so that tops are often level and every reason comes up."""
    stops = ["Ames", "Boone", "Colo"]
    items = [dict(
        zip(MEASURES, rng.choices([10, 20, 30, 40, 50, 80], k=3)), name=f"item {number}",
        stop=rng.choice(stops), weight_kg=rng.choice([0, 0.125, 1, 2, 5, 5, 70]),
        max_pressure_kg_m2=rng.choice([0, 50, 200, 5000]), count=rng.randint(1, 4),
        orientations=rng.sample(sorted(UP), rng.randint(1, 3)))
        for number in range(rng.randint(1, 12))]
    size = (rng.randrange(60, 160, 10), rng.randrange(40, 100, 10), rng.randrange(40, 110, 10))
    truck = dict(zip(MEASURES, size), max_load_kg=rng.choice([60, 500]))
    return {"truck": truck, "stops": stops, "items": items}


def make_decked_job(rng):
    """Layers of level cartons, weak and strong, with a board across each, and weights on top."""
    length, width = 20, rng.randrange(120, 260, 20)
    goods, height = [], 20
    for _ in range(rng.randint(1, 3)):
        left = width
        while left > 0:
            across = min(rng.choice([20, 40, 60]), left)
            is_low = across == 20 and rng.random() < 0.5  # That leaves a gap under the board.
            goods.append(((length, across, 25 - is_low), 2, rng.choice([300, 600, 1200, 5000]), 1))
            left -= across
        boards = rng.choice([1, 1, 2])
        goods.append(((length, width, 3), rng.choice([0, 4, 7]), 5000, boards))
        height += 25 + 3 * boards
    for _ in range(rng.randint(1, 4)):
        size = (rng.choice([15, 20]), rng.choice([20, 30, 70]), 20)
        goods.append((size, rng.choice([10, 25, 60, 120]), 0, rng.randint(1, 2)))
    items = [dict(zip(MEASURES, size), name=f"item {number}", stop=f"Stop {number}", count=count,
                  weight_kg=weight, max_pressure_kg_m2=limit, orientations=["upright"])
             for number, (size, weight, limit, count) in enumerate(goods)]
    truck = dict(zip(MEASURES, (length, width, height)), max_load_kg=2000)
    return {"truck": truck, "stops": [item["stop"] for item in reversed(items)], "items": items}


def section(output, heading):
    parts = [part for part in output.split("\n\n") if part.startswith(heading)]
    return [line for part in parts for line in part.splitlines()]


def rows(output, heading, skip):
    return [re.split(r"  +", line.strip()) for line in section(output, heading)[skip:]]


def millimeters(centimeters):
    exact = Fraction(centimeters) * 10
    assert exact.denominator == 1
    return int(exact)


def sides(box):
    return [millimeters(box[measure]) for measure in MEASURES]


def read_pieces(job, output):
    items = {item["name"]: item for item in job["items"]}
    pieces = []
    for number, name, stop, *corner, size, way_up, rests_on in rows(output, "LOADING ORDER", 4):
        item, way_up = items[name], way_up.replace(" ", "_")
        low, size = list(map(millimeters, corner)), list(map(millimeters, size.split(" x ")))
        assert int(number) == len(pieces) + 1 and stop == item["stop"]
        assert way_up in item["orientations"] and size[2] == millimeters(item[UP[way_up]])
        assert sorted(size) == sorted(sides(item))
        high = [start + side for start, side in zip(low, size)]
        assert all(0 <= low[a] and high[a] <= sides(job["truck"])[a] for a in range(3))
        pieces.append(Piece(int(number), item, job["stops"].index(stop), low, high, rests_on))
    return pieces


def shared(a, b, axis):
    return max(0, min(a.high[axis], b.high[axis]) - max(a.low[axis], b.low[axis]))


def is_in_way(other, piece):
    on_top = shared(piece, other, 0) and other.high[2] > piece.low[2]
    in_front = shared(piece, other, 2) and other.high[0] > piece.low[0]
    return shared(piece, other, 1) and (on_top or in_front)


def audit_access(pieces):
    for piece in pieces:
        for other in pieces:
            if other.number < piece.number or other.stop > piece.stop:
                assert not is_in_way(other, piece), f"#{other.number} blocks #{piece.number}"


def contacts(piece, pieces):
    """The pieces that this one rests on, each with the area in which they touch."""
    level = [lower for lower in pieces if lower.high[2] == piece.low[2]]
    areas = [(lower, shared(piece, lower, 0) * shared(piece, lower, 1)) for lower in level]
    return [(lower, area) for lower, area in areas if area > 0]


def patch(a, b):
    return Rectangle([max(a.low[axis], b.low[axis]) for axis in (0, 1)],
                     [min(a.high[axis], b.high[axis]) for axis in (0, 1)])


def holds(outer, inner):
    return all(outer.low[a] <= inner.low[a] and inner.high[a] <= outer.high[a] for a in (0, 1))


def footing(piece, pieces):
    patches = [patch(piece, lower) for lower, _ in contacts(piece, pieces)] or [piece]
    return Rectangle([min(each.low[axis] for each in patches) for axis in (0, 1)],
                     [max(each.high[axis] for each in patches) for axis in (0, 1)])


def why_unsteady(piece, pieces):
    if piece.low[2] == 0:
        return None
    below = contacts(piece, pieces)
    if sum(area for _, area in below) * 4 < shared(piece, piece, 0) * shared(piece, piece, 1) * 3:
        return "not supported"
    around = footing(piece, pieces)
    for corner in itertools.product(*zip(around.low, around.high)):
        if not any(holds(lower, Rectangle(corner, corner)) for lower, _ in below):
            return "open corner"
    if not all(holds(footing(lower, pieces), patch(piece, lower)) for lower, _ in below):
        return "on an overhang"
    return None


def audit_balance(pieces):
    for piece in pieces:
        problem = why_unsteady(piece, pieces)
        assert not problem, problem
        below = contacts(piece, pieces)
        assert piece.rests_on == (", ".join(f"#{lower.number}" for lower, _ in below) or "floor")
        seen["a bridge"] += len(below) > 1
        seen["a loaded bridge"] += any(len(contacts(lower, pieces)) > 1 for lower, _ in below)
        seen["an overhang"] += not holds(footing(piece, pieces), piece)


def round_up(grams):
    """Rounds a share up as far as NOTES.md says that it may be."""
    return Fraction(math.ceil(grams * 630_000), 630_000)


def crushes(pieces, rounded=lambda grams: grams):
    landed = collections.defaultdict(list)  # the patches on each top, with their areas and grams
    for piece in sorted(pieces, key=lambda piece: -piece.low[2]):
        below = contacts(piece, pieces)
        whole = sum(area for _, area in below)
        by_area = [Fraction(piece.item["weight_kg"]) * 1000]
        direct = collections.Counter()
        for spot, area, grams in landed[piece.number]:
            over_gaps = area
            for lower, _ in below:
                beneath = shared(spot, lower, 0) * shared(spot, lower, 1)
                direct[lower.number] += rounded(Fraction(grams * beneath, area))
                over_gaps -= beneath
            by_area.append(rounded(Fraction(grams * over_gaps, area)))
        for lower, area in below:
            grams = direct[lower.number] + sum(rounded(Fraction(each * area, whole)) for each in by_area)
            if grams * 1000 > lower.item["max_pressure_kg_m2"] * area:
                return True
            landed[lower.number].append((patch(piece, lower), area, grams))
    return False


def has_lower_freight_in_lane(piece, pieces):
    return any(other.stop > piece.stop and shared(piece, other, 1)
               and other.low[0] >= piece.high[0] and other.high[2] <= piece.low[2]
               for other in pieces)


def audit_unloading(job, pieces, output):
    expected = []
    for stop, name in enumerate(job["stops"]):
        run = [piece for piece in pieces if piece.stop == stop]
        assert all(a.number + 1 == b.number for a, b in zip(run, run[1:]))
        ends = dict.fromkeys(f"#{piece.number}" for piece in run[-1:] + run[:1])
        expected.append(f"{stop + 1}. {name}: {' down to '.join(ends) or 'nothing'}")
        lifted = [f"#{piece.number}" for piece in run if has_lower_freight_in_lane(piece, pieces)]
        if lifted:
            expected += [f"   Lift out over lower freight that stays aboard: {', '.join(lifted)}"]
            seen["a lift"] += 1
    printed = section(output, "UNLOADING ORDER")[1:]
    assert printed == (expected if pieces else []), (printed, expected)


def poses(job, item, orientations):
    """The sizes that the item can have in the empty truck."""
    return {size for size in itertools.permutations(sides(item)) for way_up in orientations
            if size[2] == millimeters(item[UP[way_up]])
            and all(side <= room for side, room in zip(size, sides(job["truck"])))}


def empty_spots(job, pieces, item):
    """Yields the item wherever it's flush with a wall, an edge or a footing, even in midair."""
    space, stop = sides(job["truck"]), job["stops"].index(item["stop"])
    footings = collections.defaultdict(list)
    for piece in pieces:
        footings[piece.high[2]].append(footing(piece, pieces))

    def place(size, low, near):
        axis = 2 - len(low)
        if axis < 0:
            if not near:
                yield Piece(0, item, stop, low, [a + b for a, b in zip(low, size)], "")
            return
        edges = {0, space[axis]}
        for piece in pieces if axis == 2 else near + [p for p in pieces if p.high[2] == low[-1]]:
            edges |= {piece.low[axis], piece.high[axis]}
        if axis < 2:
            for firm in footings[low[-1]]:
                edges |= {firm.low[axis], firm.high[axis]}
        for start in sorted(edges | {edge - size[axis] for edge in edges if axis < 2}):
            end = start + size[axis]
            if 0 <= start and end <= space[axis]:
                met = [p for p in near if p.low[axis] < end and start < p.high[axis]]
                yield from place(size, [start] + low, met)

    for size in sorted(poses(job, item, item["orientations"])):
        yield from place(size, [], pieces)


def audit_reason(job, pieces, item, reason):
    """Checks that a printed reason is true of the finished load, and returns a name for it."""
    weight, limit = item["weight_kg"], job["truck"]["max_load_kg"]
    spare = limit - sum(piece.item["weight_kg"] for piece in pieces)
    size = " x ".join(decimal(item[measure]) for measure in MEASURES)
    if reason == f"at {size} cm, it's too large for the truck any way up":
        assert not poses(job, item, UP)
        return "too large"
    if reason == "it only fits the truck in an orientation that isn't allowed":
        assert poses(job, item, UP) and not poses(job, item, item["orientations"])
        return "needs tipping"
    if reason == f"at {decimal(weight)} kg, it's over the truck's weight limit by itself":
        assert weight > limit
        return "too heavy"
    if reason == (f"it weighs {decimal(weight)} kg, "
                  f"and the truck can only take {decimal(spare)} kg more"):
        assert weight > spare
        return "over the limit"
    assert weight <= spare
    return audit_search_reason(pieces, list(empty_spots(job, pieces, item)), reason)


def audit_search_reason(pieces, spots, reason):
    """The planner needn't find every spot, but it must find the floor, and each single firm top."""
    if reason == "no space that's left is large enough":
        assert not spots
        return "no room"

    # The reasons only speak of what's below, so the spot's top is moved clear of any overhang.
    def would_crush(spot):
        return crushes(pieces + [spot._replace(high=spot.high[:2] + [math.inf])], round_up)

    def is_blocked(spot):
        """Only another stop's freight blocks, since a stop's own can be loaded in any order."""
        return any(is_in_way(other, spot) if other.stop > spot.stop else is_in_way(spot, other)
                   for other in pieces if other.stop != spot.stop)

    def is_shut_in(spot):
        """It would touch what's above it, or would have to be loaded both before and after a piece."""
        own = [other for other in pieces if other.stop == spot.stop]
        after = [spot]
        for other in own:
            if any(is_in_way(other, earlier) for earlier in after):
                after.append(other)
        return (any(contacts(other, [spot]) for other in own)
                or any(is_in_way(spot, other) for other in after[1:]))

    firm = [spot for spot in spots if not why_unsteady(spot, pieces)]
    obvious = [spot for spot in firm if spot.low[2] == 0
               or any(holds(lower, spot) for lower, _ in contacts(spot, pieces))]
    if reason == "no spot was found with a firm enough base for it":
        assert spots and not obvious
        return "unsteady"
    if reason == "in each firm spot that was found, it would crush something below":
        assert any(map(would_crush, firm))
        assert all(map(would_crush, obvious))
        return "would crush"
    if reason == "a spot was found under or behind other pieces, but no way to work it into the load":
        assert any(any(is_in_way(other, spot) for other in pieces)
                   and not is_blocked(spot) and not would_crush(spot) for spot in firm)
        assert all(is_blocked(spot) or would_crush(spot) or is_shut_in(spot) for spot in obvious)
        return "shut in"
    assert reason == "in each spot found that could bear it, it would block something or be blocked"
    assert any(is_blocked(spot) and not would_crush(spot) for spot in firm)
    assert all(is_blocked(spot) or would_crush(spot) for spot in obvious)
    return "blocked"


def decimal(number):
    return f"{float(number):.3f}".rstrip("0").rstrip(".")


def percent_full(job, pieces):
    volume = sum(math.prod(sides(piece.item)) for piece in pieces)
    return Fraction(volume * 100, math.prod(sides(job["truck"])))


def audit_summary(job, pieces, output):
    missing = sum(item["count"] for item in job["items"]) - len(pieces)
    loaded = f"{len(pieces):,} piece{'' if len(pieces) == 1 else 's'} loaded"
    verdict = (f"PARTIAL PLAN: {loaded}, {missing:,} NOT LOADED." if missing
               else f"COMPLETE PLAN: {loaded}, none left out.")
    weight = sum(piece.item["weight_kg"] for piece in pieces)
    limit = job["truck"]["max_load_kg"]
    totals = (f"The load weighs {decimal(weight)} kg of the {decimal(limit)} kg allowed, "
              f"and fills {int(percent_full(job, pieces))}% of the space.")
    lines = output.splitlines()
    assert lines[:2] == [verdict, totals]
    assert (lines[-1] == verdict) == bool(missing and pieces)


def audit(job, run):
    assert run.returncode in (0, 1) and not run.stderr, run.stderr
    pieces = read_pieces(job, run.stdout)
    left_out = rows(run.stdout, "NOT LOADED", 2)
    counts = collections.Counter(piece.item["name"] for piece in pieces)
    counts.update({name: int(count.split()[0]) for count, name, _stop, _reason in left_out})
    assert counts == {item["name"]: item["count"] for item in job["items"]}
    assert (run.returncode, run.stdout.split()[0]) == ((1, "PARTIAL") if left_out else (0, "COMPLETE"))
    assert sum(piece.item["weight_kg"] for piece in pieces) <= job["truck"]["max_load_kg"]
    audit_summary(job, pieces, run.stdout)
    audit_access(pieces)
    audit_balance(pieces)
    assert not crushes(pieces)
    audit_unloading(job, pieces, run.stdout)
    items = {item["name"]: item for item in job["items"]}
    for count, name, stop, reason in left_out:
        assert count.endswith(f" of {items[name]['count']}") and stop == items[name]["stop"]
        seen[audit_reason(job, pieces, items[name], reason)] += 1


def plan(job, *options):
    """Runs the program on a job, and returns the job in exact numbers, and the run."""
    source = json.dumps(job)
    command = [os.environ["PROGRAM"], "-", *options]
    run = subprocess.run(command, input=source, capture_output=True, text=True)
    return json.loads(source, parse_float=Fraction), run


def check_the_audit():
    """A program that's right never trips the audit, so this shows that unsteady stacks would."""
    def slab(layer, x, length, width=100):
        return Piece(0, None, 0, [x, 0, layer], [x + length, width, layer + 1], "")

    for problem, stack in [
        ("not supported", [slab(0, 0, 100), slab(2, 0, 100)]),
        ("not supported", [slab(0, 0, 100), slab(1, 26, 100)]),
        ("open corner", [slab(0, 0, 60), slab(0, 60, 40, width=60), slab(1, 0, 100)]),
        ("on an overhang", [slab(0, 0, 100), slab(1, 25, 100), slab(2, 25, 76)]),
        (None, [slab(0, 0, 100), slab(1, 25, 100), slab(2, 25, 75)]),
    ]:
        assert why_unsteady(stack[-1], stack) == problem


if __name__ == "__main__":
    check_the_audit()
    for seed in range(int(sys.argv[1]) if len(sys.argv) > 1 else 20):
        print("seed", seed, flush=True)
        audit(*plan(make_job(random.Random(seed)), "--effort", str(seed % 2)))
        for number in range(seed * 15, seed * 15 + 15):
            print("odd job", number, flush=True)
            audit(*plan(make_odd_job(random.Random(number)), "--effort", "0"))
            print("decked job", number, flush=True)
            audit(*plan(make_decked_job(random.Random(number)), "--effort", "0"))
    assert set(+seen) == {
        "a bridge", "a loaded bridge", "an overhang", "a lift", "too large", "needs tipping",
        "too heavy", "over the limit", "no room", "unsteady", "would crush", "blocked",
        "shut in"}, seen
