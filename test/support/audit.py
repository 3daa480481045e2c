"""Checks a printed plan against the rules in README.md.

This reads only the printed plan, as the crew does, and works out pressures in exact fractions. It
restates the rules on purpose, so it shares nothing with the program.
"""
import collections
import itertools
import math
from fractions import Fraction

from .program import Run
from .reading import (MEASURES, UP, Piece, millimeters, opening, overlap, read_fixtures, rows,
                      section, shared, sides)

Rectangle = collections.namedtuple("Rectangle", "low high")

# How often the plans had each thing that's audited. A check that meets none shows nothing.
seen = collections.Counter()


def is_in_way(other, piece):
    on_top = shared(piece, other, 0) and other.high[2] > piece.low[2]
    in_front = shared(piece, other, 2) and other.high[0] > piece.low[0]
    return shared(piece, other, 1) and (on_top or in_front)


def way_out(job, fixtures, piece):
    """The room that the piece sweeps in each of its moves, or None if the truck is in its way."""
    space, (width, height) = sides(job["truck"]), opening(job)
    left = (space[1] - width) // 2
    low, high, swept = list(piece.low), list(piece.high), []

    def move(axis, distance):
        before = low + high
        low[axis] += distance
        high[axis] += distance
        swept.append(Rectangle(list(map(min, low, before[:3])), list(map(max, high, before[3:]))))

    straight = Rectangle(piece.low, [space[0]] + piece.high[1:])
    move(2, max([each.high[2] - low[2] for each in fixtures if overlap(each, straight)], default=0))
    under_roof = high[2] <= space[2]
    move(0, space[0] - high[0])
    move(1, left - low[1] if low[1] < left else min(0, left + width - high[1]))
    move(2, min(0, height - high[2]))
    in_door = left <= low[1] and high[1] <= left + width and low[2] >= 0
    is_clear = not any(overlap(room, each) for room in swept for each in fixtures)
    return swept if under_roof and in_door and is_clear else None


def blocks(other, piece, way):
    return is_in_way(other, piece) or any(overlap(other, room) for room in way)


def is_marked(piece):
    return piece.item.get("last_on", False)


def comes_off(piece):
    """Orders the pieces by stop, with each stop's marked ones first."""
    return piece.stop, not is_marked(piece)


def in_the_crews_way(piece, pieces):
    """The freight that counts against the piece, and ends over a meter nearer the door."""
    return [other for other in pieces
            if comes_off(other) > comes_off(piece) and other.high[0] - piece.high[0] > 1000]


def is_in_reach(job, piece, pieces):
    """If any strip will do, then so will one that's slid left until something stops it."""
    room = sides(job["truck"])[1]
    width, far = min(500, room), in_the_crews_way(piece, pieces)
    return any(0 <= left <= room - width and piece.low[1] - width <= left <= piece.high[1]
               and not any(other.low[1] < left + width and left < other.high[1] for other in far)
               for left in {0, piece.low[1] - width, *(other.high[1] for other in far)})


def audit_access(job, fixtures, pieces):
    for piece in pieces:
        assert is_in_reach(job, piece, pieces), f"#{piece.number} is out of reach"
        seen["a walk past freight"] += bool(in_the_crews_way(piece, pieces))
        way = way_out(job, fixtures, piece)
        assert way, f"#{piece.number} has no way out"
        seen["a raise"] += way[0].high[2] > piece.high[2]
        seen["a move sideways"] += way[2].high[1] - way[2].low[1] > shared(piece, piece, 1)
        seen["a move down"] += way[3].low[2] < way[2].low[2]
        for other in pieces:
            if other.number < piece.number or comes_off(other) > comes_off(piece):
                assert not blocks(other, piece, way), f"#{other.number} blocks #{piece.number}"


def contacts(piece, pieces):
    """The pieces that this one rests on, each with the area in which they touch."""
    level = [lower for lower in pieces if lower.high[2] == piece.low[2]]
    areas = [(lower, shared(piece, lower, 0) * shared(piece, lower, 1)) for lower in level]
    return [(lower, area) for lower, area in areas if area > 0]


def patch(a, b):
    return Rectangle([max(a.low[axis], b.low[axis]) for axis in (0, 1)],
                     [min(a.high[axis], b.high[axis]) for axis in (0, 1)])


def holds(outer, inner):
    return all(outer.low[a] <= inner.low[a] and inner.high[a] <= outer.high[a] for a in (0, 1))


def footing(piece, pieces):
    patches = [patch(piece, lower) for lower, _ in contacts(piece, pieces)] or [piece]
    return Rectangle([min(each.low[axis] for each in patches) for axis in (0, 1)],
                     [max(each.high[axis] for each in patches) for axis in (0, 1)])


def why_unsteady(piece, pieces):
    if piece.low[2] == 0:
        return None
    below = contacts(piece, pieces)
    if sum(area for _, area in below) * 4 < shared(piece, piece, 0) * shared(piece, piece, 1) * 3:
        return "not supported"
    around = footing(piece, pieces)
    for corner in itertools.product(*zip(around.low, around.high)):
        if not any(holds(lower, Rectangle(corner, corner)) for lower, _ in below):
            return "open corner"
    if not all(holds(footing(lower, pieces), patch(piece, lower)) for lower, _ in below):
        return "on an overhang"
    return None


def audit_balance(pieces):
    for piece in pieces:
        problem = why_unsteady(piece, pieces)
        assert not problem, problem
        below = contacts(piece, pieces)
        names = [f"#{lower.number}" if lower.number > 0 else lower.item["name"] for lower, _ in below]
        assert piece.rests_on == (", ".join(names) or "floor")
        seen["a fixture and a piece under one"] += len({lower.number > 0 for lower, _ in below}) > 1
        seen["a bridge"] += len(below) > 1
        seen["a loaded bridge"] += any(len(contacts(lower, pieces)) > 1 for lower, _ in below)
        seen["an overhang"] += not holds(footing(piece, pieces), piece)


def round_up(grams):
    """Rounds a share up as far as NOTES.md says that it may be."""
    return Fraction(math.ceil(grams * 630_000), 630_000)


def crushes(pieces, rounded=lambda grams: grams):
    landed = collections.defaultdict(list)  # the patches on each top, with their areas and grams
    for piece in sorted(pieces, key=lambda piece: -piece.low[2]):
        below = contacts(piece, pieces)
        whole = sum(area for _, area in below)
        by_area = [Fraction(piece.item["weight_kg"]) * 1000]
        direct = collections.Counter()
        for spot, area, grams in landed[piece.number]:
            unsupported = area
            for lower, _ in below:
                beneath = shared(spot, lower, 0) * shared(spot, lower, 1)
                direct[lower.number] += rounded(Fraction(grams * beneath, area))
                unsupported -= beneath
            by_area.append(rounded(Fraction(grams * unsupported, area)))
        for lower, area in below:
            grams = direct[lower.number] + sum(rounded(Fraction(each * area, whole)) for each in by_area)
            if grams * 1000 > lower.item["max_pressure_kg_m2"] * area:
                return True
            landed[lower.number].append((patch(piece, lower), area, grams))
    return False


def has_lower_freight_in_lane(job, piece, pieces):
    carried = way_out(job, read_fixtures(job), piece)[1]
    lower = [other for other in pieces if other.stop > piece.stop and shared(piece, other, 1)
             and other.high[2] <= carried.low[2]]
    is_beyond = any(other.low[0] >= piece.high[0] for other in lower)
    is_beneath = any(shared(piece, other, 0) and other.high[0] - piece.high[0] > 500 for other in lower)
    seen["a lift over what's beneath"] += is_beneath and not is_beyond
    return is_beyond or is_beneath


def audit_unloading(job, pieces, output):
    expected = []
    for stop, name in enumerate(job["stops"]):
        run = [piece for piece in pieces if piece.stop == stop]
        assert all(a.number + 1 == b.number for a, b in zip(run, run[1:]))
        ends = dict.fromkeys(f"#{piece.number}" for piece in run[-1:] + run[:1])
        expected.append(f"{stop + 1}. {name}: {' down to '.join(ends) or 'nothing'}")
        marked = [piece for piece in run if is_marked(piece)]
        assert marked == run[len(run) - len(marked):]
        if marked:
            expected += [f"   First off: {', '.join(f'#{piece.number}' for piece in marked)}"]
            seen["a mark at a later stop"] += marked[-1] != pieces[-1] and marked != run
        lifted = [f"#{piece.number}" for piece in run if has_lower_freight_in_lane(job, piece, pieces)]
        if lifted:
            expected += [f"   Lift out over lower freight that stays aboard: {', '.join(lifted)}"]
            seen["a lift"] += 1
            seen["a mark and a lift"] += bool(marked)
    printed = section(output, "UNLOADING ORDER")[1:]
    assert printed == (expected if pieces else []), (printed, expected)


def poses(job, item, orientations):
    """The sizes that the item can have in the empty truck."""
    return {size for size in itertools.permutations(sides(item)) for way_up in orientations
            if size[2] == millimeters(item[UP[way_up]])
            and all(side <= room for side, room in zip(size, sides(job["truck"])))}


def empty_spots(job, pieces, item):
    """Yields the item wherever it's flush with a wall, an edge or a footing, even in midair."""
    space, stop = sides(job["truck"]), job["stops"].index(item["stop"])
    footings = collections.defaultdict(list)
    for piece in pieces:
        footings[piece.high[2]].append(footing(piece, pieces))

    def place(size, low, near):
        axis = 2 - len(low)
        if axis < 0:
            if not near:
                yield Piece(0, item, stop, low, [a + b for a, b in zip(low, size)], "")
            return
        edges = {0, space[axis]}
        for piece in pieces if axis == 2 else near + [p for p in pieces if p.high[2] == low[-1]]:
            edges |= {piece.low[axis], piece.high[axis]}
        if axis < 2:
            for firm in footings[low[-1]]:
                edges |= {firm.low[axis], firm.high[axis]}
        for start in sorted(edges | {edge - size[axis] for edge in edges if axis < 2}):
            end = start + size[axis]
            if 0 <= start and end <= space[axis]:
                met = [p for p in near if p.low[axis] < end and start < p.high[axis]]
                yield from place(size, [start] + low, met)

    for size in sorted(poses(job, item, item["orientations"])):
        yield from place(size, [], pieces)


def audit_reason(job, pieces, item, reason):
    """Checks that a printed reason is true of the finished load, and returns a name for it."""
    weight, limit = item["weight_kg"], job["truck"]["max_load_kg"]
    spare = limit - sum(piece.item["weight_kg"] for piece in pieces)
    size = " x ".join(decimal(item[measure]) for measure in MEASURES)
    if reason == f"at {size} cm, it's too large for the truck any way up":
        assert not poses(job, item, UP)
        return "too large"
    if reason == "it only fits the truck in an orientation that isn't allowed":
        assert poses(job, item, UP) and not poses(job, item, item["orientations"])
        return "needs tipping"
    if reason == f"at {decimal(weight)} kg, it's over the truck's weight limit by itself":
        assert weight > limit
        return "too heavy"
    width, height = opening(job)
    fits_door = any(size[1] <= width and size[2] <= height
                    for size in poses(job, item, item["orientations"]))
    if reason == "it won't go through the door in any way that it could be placed":
        assert poses(job, item, item["orientations"]) and weight <= limit and not fits_door
        return "too large for the door"
    assert fits_door
    if reason == (f"it weighs {decimal(weight)} kg, "
                  f"and the truck can only take {decimal(spare)} kg more"):
        assert weight > spare
        return "over the limit"
    assert weight <= spare
    spots = list(empty_spots(job, read_fixtures(job) + pieces, item))
    return audit_search_reason(job, pieces, spots, reason)


def audit_search_reason(job, pieces, spots, reason):
    """The planner needn't find every spot, but it must find the floor, and each single firm top."""
    if reason == "no space that's left is large enough":
        assert not spots
        return "no room"

    fixtures = read_fixtures(job)
    everything = fixtures + pieces
    ways = {piece.number: way_out(job, fixtures, piece) for piece in pieces}

    # The reasons only speak of what's below, so the spot's top is moved clear of any overhang.
    def would_crush(spot):
        return crushes(everything + [spot._replace(high=spot.high[:2] + [math.inf])], round_up)

    def is_in_ring(spot, way):
        """It would have to be loaded both before and after a piece in its own batch."""
        after = [(spot, way)]
        for other in pieces:
            if comes_off(other) == comes_off(spot) and any(blocks(other, *each) for each in after):
                after.append((other, ways[other.number]))
        return any(blocks(spot, *later) for later in after[1:])

    def spoils_reach(spot):
        at_risk = [spot] + [other for other in pieces if in_the_crews_way(other, [spot])]
        return not all(is_in_reach(job, each, pieces + [spot]) for each in at_risk)

    def is_blocked_in_any_order(spot):
        """By the truck or another batch's freight. A batch's own can be loaded in any order."""
        way = way_out(job, fixtures, spot)
        return not way or any(blocks(other, spot, way) if comes_off(other) > comes_off(spot)
                              else blocks(spot, other, ways[other.number])
                              for other in pieces if comes_off(other) != comes_off(spot)
                              ) or spoils_reach(spot)

    def is_blocked(spot):
        """That, or it's in a ring, and meets its own batch's freight off its straight path."""
        way = way_out(job, fixtures, spot)
        return is_blocked_in_any_order(spot) or (is_in_ring(spot, way) and any(
            blocks(other, spot, way) and not is_in_way(other, spot)
            for other in pieces if comes_off(other) == comes_off(spot)))

    def is_shut_in(spot):
        """It would touch what's above it, or is in a ring."""
        return (any(contacts(other, [spot]) for other in pieces if other.stop == spot.stop)
                or is_in_ring(spot, way_out(job, fixtures, spot)))

    firm = [spot for spot in spots if not why_unsteady(spot, everything)]
    obvious = [spot for spot in firm if spot.low[2] == 0
               or any(holds(lower, spot) for lower, _ in contacts(spot, everything))]
    if reason == "no spot was found with a firm enough base for it":
        assert spots and not obvious
        return "unsteady"
    if reason == "in each firm spot that was found, it would crush something below":
        assert any(map(would_crush, firm))
        assert all(map(would_crush, obvious))
        return "would crush"
    if reason == "a spot was found under or behind other pieces, but no way to work it into the load":
        assert any(any(is_in_way(other, spot) for other in pieces)
                   and not is_blocked_in_any_order(spot) and not would_crush(spot) for spot in firm)
        assert all(is_blocked(spot) or would_crush(spot) or is_shut_in(spot) for spot in obvious)
        return "shut in"
    assert reason == "in each spot found that could bear it, it would block something or be blocked"
    assert any(is_blocked(spot) and not would_crush(spot) for spot in firm)
    assert all(is_blocked(spot) or would_crush(spot) for spot in obvious)
    return "blocked"


def decimal(number):
    return f"{float(number):.3f}".rstrip("0").rstrip(".")


def audit_summary(run):
    job, pieces = run.job, run.pieces
    missing = sum(item["count"] for item in job["items"]) - len(pieces)
    loaded = f"{len(pieces):,} piece{'' if len(pieces) == 1 else 's'} loaded"
    verdict = (f"PARTIAL PLAN: {loaded}, {missing:,} NOT LOADED." if missing
               else f"COMPLETE PLAN: {loaded}, none left out.")
    weight = sum(piece.item["weight_kg"] for piece in pieces)
    limit = job["truck"]["max_load_kg"]
    totals = (f"The load weighs {decimal(weight)} kg of the {decimal(limit)} kg allowed, "
              f"and fills {int(run.percent_full)}% of the space.")
    lines = run.output.splitlines()
    assert lines[:2] == [verdict, totals]
    assert (lines[-1] == verdict) == bool(missing and pieces)


def audit(run):
    assert run.exit_code in (0, 1) and not run.errors, run.errors
    job, pieces = run.job, run.pieces
    left_out = rows(run.output, "NOT LOADED", 2)
    items = {(item["name"], item["stop"]): item for item in job["items"]}
    counts = collections.Counter((piece.item["name"], piece.item["stop"]) for piece in pieces)
    counts.update({(name, stop): int(count.split()[0]) for count, name, stop, _reason in left_out})
    assert counts == {key: item["count"] for key, item in items.items()}
    assert (run.exit_code, run.output.split()[0]) == ((1, "PARTIAL") if left_out else (0, "COMPLETE"))
    assert sum(piece.item["weight_kg"] for piece in pieces) <= job["truck"]["max_load_kg"]
    audit_summary(run)
    fixtures = read_fixtures(job)
    audit_access(job, fixtures, pieces)
    audit_balance(fixtures + pieces)
    assert not crushes(fixtures + pieces)
    audit_unloading(job, pieces, run.output)
    for count, name, stop, reason in left_out:
        assert count.endswith(f" of {items[name, stop]['count']}")
        seen[audit_reason(job, pieces, items[name, stop], reason)] += 1


def audit_each(cases):
    """Plans and audits each (name, job, effort), and returns the things that the plans had."""
    seen.clear()
    for name, job, effort in cases:
        print(name, flush=True)
        audit(Run(job, effort))
    return set(+seen)
