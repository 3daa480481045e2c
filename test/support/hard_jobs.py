"""The jobs that the program is timed on, by the scripts in test/ and in slow/."""
import random

from .audit import audit_summary
from .jobs import (ANY_WAY, example, fit_out, fixture, item, job_of, make_households,
                   with_a_third_marked, with_truck)
from .program import Run

STOPS = [f"Stop {n}" for n in range(10)]


def overfull_jobs():
    """Yields jobs that can't be loaded whole, so that each uses all of its effort."""
    rng = random.Random(1)
    first, second, third, fourth, fifth = STOPS[:5]

    def load(space, items, weight_limit=100_000):
        return job_of(space, weight_limit, STOPS, items)

    yield "overfull", example("overfull.json")
    yield "van", load((300, 180, 180), make_households(rng, STOPS[:3], (3, 4), (3, 6)))
    yield "truck", load((600, 235, 220), make_households(rng, STOPS[:3], (8, 8), (15, 30)))
    yield "trailer", load((1600, 250, 270), make_households(rng, STOPS, (8, 8), (20, 40)))
    yield "heavy", load((1600, 200, 200), make_households(rng, STOPS[:3], (2, 6), (5, 20)), 1000)
    yield "tall pile", load((250, 130, 220), [item(first, (244, 122, 0.3), 5, 5000, 900)])
    yield "weak piles", load((300, 200, 270), [item(first, (40, 40, 2), 1, 400, 5000)])
    yield "long rail", load((1600, 250, 15), [
        item(third, (1600, 10, 10), 1, 1000),
        item(second, (20, 20, 10), 1, 20, 900),
        item(first, (20, 20, 5), 1, 20, 900)])
    yield "decks", load((300, 200, 48), [
        item(fifth, (10, 10, 25), 0.1, 300, 600),
        item(fourth, (300, 200, 1), 5, 5000),
        item(third, (10, 10, 13), 0.1, 5000, 600),
        item(second, (300, 200, 1), 5, 5000),
        item(first, (10, 10, 7), 0.1, 5000, 700)])
    for kinds, count, low, high in [(100, 1, 15, 65), (400, 1, 10, 50), (14, 200, 3, 3),
                                    (14, 120, 5, 6), (3, 150, 30, 50), (40, 10, 2, 90)]:
        yield f"{kinds} kinds, {low} to {high} cm high", load((250, 150, 150), [
            item(size=(rng.randint(15, 80), rng.randint(15, 65), rng.randint(low, high)), weight=2,
                 limit=rng.choice([300, 2000]), count=count, stop=rng.choice(STOPS[:3]),
                 orientations=sorted(ANY_WAY) if count == 1 else ["upright"])
            for _ in range(kinds)])
    move = load((600, 235, 220), make_households(rng, STOPS[:3], (8, 8), (15, 30)))
    yield "fitted truck", fit_out(move)
    yield "studded floor", with_truck(move, fixtures=[
        fixture(f"stud {n}", n // 10 * 20, n % 10 * 24, (5, 5, 1 + n % 7), 1000) for n in range(300)])
    cartons = load((300, 200, 150), [
        item(first, (25, 20, 20), 1, 1000, 600), item(first, (30, 15, 25), 1, 500, 600)])
    yield "narrow door", with_truck(cartons, door={"width_cm": 60, "height_cm": 100})
    yield "fitted van", fit_out(cartons)
    yield "marked truck", with_a_third_marked(fit_out(move))
    yield "marked van", with_a_third_marked(cartons)


def trailer(items, space=(1600, 250, 270)):
    return job_of(space, 24_000, ["A", "B", "C"], items)


def parcels(count, space=(1360, 245, 270)):
    """A trailer with this many parcels, of which hardly any two are alike."""
    return trailer([item("ABC"[k % 3], (5 + k % 23, 5 + k % 29, 5 + k % 17), 2,
                         (0, 100, 350, 1000, 3000)[k % 5], 1, ANY_WAY) for k in range(count)], space)


def quickest_plan(name, job):
    """Plans a job that's too large to audit in full, and checks and prints its totals."""
    run = Run(job, effort=0)
    audit_summary(run)
    print(f"{name}: {len(run.pieces)} pieces fill {float(run.percent_full):.1f}%, "
          f"after {run.seconds:.1f} s", flush=True)
    return run
