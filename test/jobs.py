"""Makes jobs of sixteen stops that are each hard in some way. workshop.py makes the usual ones."""
import math
import random

import workshop
from rules import change, return_size
from workshop import STOPS

LARGEST = 10**17


def seeded(kind, count):
    """Yields this many jobs of a kind, each with the seed that made it."""
    for seed in range(count):
        yield kind(random.Random(seed)), seed


def straight_line_times(rng):
    points = [(rng.randrange(900), rng.randrange(900)) for _ in range(STOPS + 1)]
    return [[round(math.dist(a, b)) + rng.randrange(60) for b in points] for a in points]


def random_times(rng, longest):
    return [[rng.randint(0, longest) for _ in range(STOPS + 1)] for _ in range(STOPS + 1)]


def couriered(rng, pairs, largest):
    stops = []
    for n in range(pairs):
        size = rng.randint(largest // 5, largest)
        stops.append({"name": f"p{n}", "pickup": size})
        stops.append({"name": f"d{n}", "delivery": size, "after": [f"p{n}"]})
    return stops


def job_of(capacity, start_load, stops, times):
    return {"capacity": capacity, "start_load": start_load, "stops": stops, "times": times}


def eight_pairs(rng):
    return job_of(100, 0, couriered(rng, 8, 60), straight_line_times(rng))


def workshop_day_in_grams(rng):
    returns = [{"name": f"r{n}", "delivery": rng.randint(3000, 18000)} for n in range(4)]
    collections = [{"name": f"c{n}", "pickup": rng.randint(3000, 15000)} for n in range(4)]
    stops = couriered(rng, 4, 40000) + collections + returns
    return job_of(75000, sum(stop["delivery"] for stop in returns), stops, straight_line_times(rng))


def every_delivery_waits_for_every_pickup(rng):
    names = [f"p{n}" for n in range(8)]
    stops = [{"name": f"d{n}", "delivery": 1, "after": names} for n in range(8)]
    pickups = [{"name": name, "pickup": 1} for name in names]
    return job_of(8, 0, stops + pickups, straight_line_times(rng))


def largest_numbers(rng):
    return job_of(LARGEST, 0, couriered(rng, 8, LARGEST), random_times(rng, LARGEST))


def no_constraints(rng):
    stops = [{"name": f"c{n}", "pickup": 1} for n in range(STOPS)]
    return job_of(STOPS, 0, stops, random_times(rng, 500))


def closed_roads(rng):
    """About half of a workshop's roads are closed, by a time that may be of any size."""
    job = workshop.full_round(rng)
    closed = rng.choice([99_999, 10**9, LARGEST])
    for a in range(STOPS + 1):
        for b in range(a):
            if rng.random() < 0.5:
                job["times"][a][b] = job["times"][b][a] = closed
    return job


def barely_fits(rng):
    """The loads at both ends fit, so only a search can tell whether any round does."""
    while True:
        sizes = [rng.randint(45, 100) for _ in range(STOPS)]
        pickups = [{"name": f"p{n}", "pickup": sizes[n]} for n in range(8)]
        stops = pickups + [
            {"name": f"d{n}", "delivery": sizes[n], "after": [f"p{rng.randrange(8)}"] * (n % 2)}
            for n in range(8, STOPS)
        ]
        job = job_of(rng.randint(100, 115), rng.randint(0, 100), stops, straight_line_times(rng))
        if 0 <= job["start_load"] + sum(map(change, stops)) <= job["capacity"]:
            break
    # What the start load doesn't cover is handed on from a pickup.
    while sum(map(return_size, stops)) > job["start_load"]:
        max(stops, key=return_size)["after"] = [f"p{rng.randrange(8)}"]
    return job


def tangled_pairs(rng):
    """The bike can't run short here, so the builder takes its short cut."""
    stops = couriered(rng, 8, 60)
    for delivery in stops[1::2]:
        delivery["after"] = sorted({*delivery["after"], f"p{rng.randrange(8)}"})
    rng.shuffle(stops)
    return job_of(rng.randint(80, 130), 0, stops, straight_line_times(rng))


def largest_returns(rng):
    stops = [{"name": f"r{n}", "delivery": LARGEST} for n in range(STOPS)]
    return job_of(LARGEST, LARGEST, stops, random_times(rng, LARGEST))


# The rest have a clock.


def four_slots(rng):
    return workshop.with_slots(rng, workshop.full_round(rng))


def a_slot_for_everyone(rng):
    return {**workshop.with_slots(rng, no_constraints(rng), STOPS, (20, 45)), "back_by": "13:30"}


def one_late_customer(rng):
    """Nearly every round is back at the same time, so the travel time decides."""
    job = workshop.with_clock(rng, no_constraints(rng))
    rng.choice(job["stops"])["opens"] = "22:00"
    return job


def longest_stays(rng):
    job = largest_numbers(rng)
    stops = [{**stop, "opens": "23:59", "stay": LARGEST} for stop in job["stops"]]
    return {**job, "leave_at": "23:59", "stops": stops}
