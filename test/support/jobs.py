"""Makes jobs, in the form of the program's file."""
import json
import pathlib

from .reading import MEASURES, UP, free_volume, overlap, read_fixtures

ANY_WAY = ["upright", "on_side", "on_end"]

# name, size in cm, kg, pressure limit, orientations
FURNITURE = [
    ("sofa", (210, 90, 85), 55, 80, ["upright", "on_end"]),
    ("fridge", (75, 70, 175), 85, 250, ["upright"]),
    ("dresser", (120, 50, 85), 45, 350, ["upright"]),
    ("mattress", (200, 150, 25), 30, 60, ["upright", "on_side", "on_end"]),
    ("table", (150, 90, 75), 35, 200, ["upright", "on_side"]),
    ("mirror", (120, 8, 80), 10, 0, ["upright", "on_end"]),
]
CARTONS = [
    ("books", (40, 30, 30), 16.5, 600, ["upright"]),
    ("linen", (60, 45.5, 45.5), 11, 200, ["upright", "on_side"]),
    ("dishes", (45.5, 45.5, 70), 20, 120, ["upright"]),
]


def item(stop, size, weight, limit, count=1, orientations=("upright",), **fields):
    return dict(zip(MEASURES, size), stop=stop, weight_kg=weight, max_pressure_kg_m2=limit,
                count=count, orientations=orientations, **fields)


def fixture(name, cab, left, size, limit):
    return dict(zip(MEASURES, size), name=name, cab_cm=cab, left_cm=left, max_pressure_kg_m2=limit)


def job_of(space, weight_limit, stops, items):
    """An item with no name is given its number."""
    return {"truck": dict(zip(MEASURES, space), max_load_kg=weight_limit), "stops": stops,
            "items": [{"name": f"item {number}", **each} for number, each in enumerate(items)]}


def example(name):
    return json.loads((pathlib.Path(__file__).parents[2] / "examples" / name).read_text())


def with_truck(job, **fields):
    return dict(job, truck=dict(job["truck"], **fields))


def with_items(job, items):
    return dict(job, items=job["items"] + items)


def with_a_third_marked(job):
    items = [dict(each, last_on=number % 3 == 1) for number, each in enumerate(job["items"])]
    return dict(job, items=items)


def make_households(rng, stops, furniture, cartons):
    """Gives each stop some furniture and some of each carton, in these ranges of counts."""
    items = []
    for stop in stops:
        for kind in rng.choices(FURNITURE, k=rng.randint(*furniture)) + CARTONS:
            name, size, weight, limit, orientations = kind
            if kind in FURNITURE:
                size = [round(side * rng.uniform(0.9, 1.1), 1) for side in size]
            count = rng.randint(*cartons) if kind in CARTONS else 1
            items.append(item(stop, size, weight, limit, count, orientations,
                              name=f"{name} {len(items)}"))
    return items


def make_job(rng):
    stops = [f"Stop {n}" for n in range(rng.randint(1, 5))]
    items = make_households(rng, stops, furniture=(0, 6), cartons=(1, 20))
    return job_of((rng.randint(300, 800), 235, 220), rng.randint(1000, 5000), stops, items)


def make_odd_job(rng):
    """A small truck and coarse sizes, so that tops are often level and every reason comes up."""
    stops = ["Ames", "Boone", "Colo"]
    items = [item(size=rng.choices([10, 20, 30, 40, 50, 80], k=3), stop=rng.choice(stops),
                  weight=rng.choice([0, 0.125, 1, 2, 5, 5, 70]),
                  limit=rng.choice([0, 50, 200, 5000]), count=rng.randint(1, 4),
                  orientations=rng.sample(sorted(UP), rng.randint(1, 3)))
             for _ in range(rng.randint(1, 12))]
    size = (rng.randrange(60, 160, 10), rng.randrange(40, 100, 10), rng.randrange(40, 110, 10))
    return job_of(size, rng.choice([60, 500]), stops, items)


def stretched(job):
    """Makes an odd job three times as long and twice as wide, so that much is out of reach."""
    def grow(box):
        scales = {"length_cm": 3, "cab_cm": 3, "width_cm": 2, "left_cm": 2}
        return {key: value * scales[key] if key in scales else value for key, value in box.items()}

    truck = grow(job["truck"])
    if "door" in truck:
        truck["door"] = grow(truck["door"])
    truck["fixtures"] = list(map(grow, truck.get("fixtures", [])))
    items = [grow(each) if number % 2 == 0 else each for number, each in enumerate(job["items"])]
    return dict(job, truck=truck, items=items)


def with_marks(rng, make):
    """A job of that kind, with a few, half or most of its items marked."""
    job, share = make(rng), rng.choice([0.15, 0.5, 0.85])
    return dict(job, items=[dict(each, last_on=rng.random() < share) for each in job["items"]])


def make_decked_job(rng):
    """Layers of level cartons, weak and strong, with a board across each, and weights on top."""
    length, width = 20, rng.randrange(120, 260, 20)
    goods, height = [], 20
    for _ in range(rng.randint(1, 3)):
        left = width
        while left > 0:
            across = min(rng.choice([20, 40, 60]), left)
            is_low = across == 20 and rng.random() < 0.5  # That leaves a gap under the board.
            goods.append(((length, across, 25 - is_low), 2, rng.choice([300, 600, 1200, 5000]), 1))
            left -= across
        boards = rng.choice([1, 1, 2])
        goods.append(((length, width, 3), rng.choice([0, 4, 7]), 5000, boards))
        height += 25 + 3 * boards
    for _ in range(rng.randint(1, 4)):
        size = (rng.choice([15, 20]), rng.choice([20, 30, 70]), 20)
        goods.append((size, rng.choice([10, 25, 60, 120]), 0, rng.randint(1, 2)))
    items = [item(f"Stop {number}", *each) for number, each in enumerate(goods)]
    return job_of((length, width, height), 2000, [each["stop"] for each in reversed(items)], items)


def fit_out(job):
    """Gives the truck a typical door frame, attic and wheel wells."""
    length, width, height = (job["truck"][measure] for measure in MEASURES)
    door = {"width_cm": width - 13, "height_cm": height - 22}
    fixtures = [fixture("attic", 0, 0, (91, width, height * 2 // 3), 150),
                fixture("left well", length - 200, 0, (100, 25, 15), 1000),
                fixture("right well", length - 200, width - 25, (100, 25, 15), 1000)]
    return with_truck(job, door=door, fixtures=fixtures)


def make_odd_truck_job(rng):
    """An odd job, in a truck that may have a wide frame, and fixtures anywhere."""
    job = make_odd_job(rng)
    truck = job["truck"]
    length, width, height = (truck[measure] for measure in MEASURES)
    if rng.random() < 0.8:
        truck["door"] = {"width_cm": width - rng.choice([0, 0.1, 5, 10, 20, 30]),
                         "height_cm": height - rng.choice([0, 5, 10, 20])}
    truck["fixtures"] = []
    for number in range(rng.randint(0, 4)):
        size = (rng.choice([10, 20, 40]), rng.choice([10, 20, width]), rng.choice([10, 10, 20, 40]))
        truck["fixtures"].append(fixture(
            f"fixture {number}", rng.randrange(0, length - size[0] + 1, 10),
            rng.randrange(0, width - size[1] + 1, 10), size, rng.choice([0, 50, 200, 5000])))
        *others, added = read_fixtures(job)
        if any(overlap(added, other) for other in others) or free_volume(job) == 0:
            truck["fixtures"].pop()
    return job
