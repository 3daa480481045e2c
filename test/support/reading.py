"""Reads a job and its printed plan, in exact numbers."""
import collections
import math
import re
from fractions import Fraction

MEASURES = ("length_cm", "width_cm", "height_cm")
UP = {"upright": "height_cm", "on_side": "width_cm", "on_end": "length_cm"}

# Corners are in millimeters. A fixture is a Piece with a negative number and no stop.
Piece = collections.namedtuple("Piece", "number item stop low high rests_on")


def section(output, heading):
    parts = [part for part in output.split("\n\n") if part.startswith(heading)]
    return [line for part in parts for line in part.splitlines()]


def rows(output, heading, skip):
    return [re.split(r"  +", line.strip()) for line in section(output, heading)[skip:]]


def millimeters(centimeters):
    exact = Fraction(centimeters) * 10
    assert exact.denominator == 1
    return int(exact)


def sides(box):
    return [millimeters(box[measure]) for measure in MEASURES]


def read_pieces(job, output):
    items = {(item["name"], item["stop"]): item for item in job["items"]}
    pieces = []
    for number, name, stop, *corner, size, way_up, rests_on in rows(output, "LOADING ORDER", 4):
        item, way_up = items[name, stop], way_up.replace(" ", "_")
        low, size = list(map(millimeters, corner)), list(map(millimeters, size.split(" x ")))
        assert int(number) == len(pieces) + 1
        assert way_up in item["orientations"] and size[2] == millimeters(item[UP[way_up]])
        assert sorted(size) == sorted(sides(item))
        high = [start + side for start, side in zip(low, size)]
        assert all(0 <= low[a] and high[a] <= sides(job["truck"])[a] for a in range(3))
        pieces.append(Piece(int(number), item, job["stops"].index(stop), low, high, rests_on))
    return pieces


def read_fixtures(job):
    fixtures = []
    for number, each in enumerate(job["truck"].get("fixtures", [])):
        low = [millimeters(each["cab_cm"]), millimeters(each["left_cm"]), 0]
        high = [start + side for start, side in zip(low, sides(each))]
        fixtures.append(Piece(-1 - number, dict(each, weight_kg=0), None, low, high, "floor"))
    return fixtures


def opening(job):
    door = job["truck"].get("door", job["truck"])
    return millimeters(door["width_cm"]), millimeters(door["height_cm"])


def shared(a, b, axis):
    return max(0, min(a.high[axis], b.high[axis]) - max(a.low[axis], b.low[axis]))


def overlap(a, b):
    return all(shared(a, b, axis) for axis in range(3))


def free_volume(job):
    fixtures = job["truck"].get("fixtures", [])
    return math.prod(sides(job["truck"])) - sum(math.prod(sides(each)) for each in fixtures)


def percent_full(job, pieces):
    volume = sum(math.prod(sides(piece.item)) for piece in pieces)
    return Fraction(volume * 100, free_volume(job))
