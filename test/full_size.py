#!/usr/bin/env python3
"""Runs the built program on rounds of sixteen stops, and checks what it prints from scratch.

The Stet tests run vector code a lane at a time, so this is what tries the real instructions. Give a
number as the argument to try that many jobs of each kind.
"""
import json
import math
import os
import random
import subprocess
import sys

import workshop

STOPS = 16
LARGEST = 10**17


def street_times(rng):
    points = [(rng.randrange(900), rng.randrange(900)) for _ in range(STOPS + 1)]
    return [[round(math.dist(a, b)) + rng.randrange(60) for b in points] for a in points]


def random_times(rng, longest):
    return [[rng.randint(0, longest) for _ in range(STOPS + 1)] for _ in range(STOPS + 1)]


def couriered(rng, pairs, largest):
    stops = []
    for n in range(pairs):
        size = rng.randint(largest // 5, largest)
        stops.append({"name": f"p{n}", "pickup": size})
        stops.append({"name": f"d{n}", "delivery": size, "after": [f"p{n}"]})
    return stops


def job_of(capacity, start_load, stops, times):
    return {"capacity": capacity, "start_load": start_load, "stops": stops, "times": times}


def eight_pairs(rng):
    return job_of(100, 0, couriered(rng, 8, 60), street_times(rng))


def workshop_day_in_grams(rng):
    returns = [{"name": f"r{n}", "delivery": rng.randint(3000, 18000)} for n in range(4)]
    collections = [{"name": f"c{n}", "pickup": rng.randint(3000, 15000)} for n in range(4)]
    stops = couriered(rng, 4, 40000) + collections + returns
    return job_of(75000, sum(stop["delivery"] for stop in returns), stops, street_times(rng))


def every_delivery_waits_for_every_pickup(rng):
    names = [f"p{n}" for n in range(8)]
    stops = [{"name": f"d{n}", "delivery": 1, "after": names} for n in range(8)]
    return job_of(8, 0, stops + [{"name": name, "pickup": 1} for name in names], street_times(rng))


def largest_numbers(rng):
    return job_of(LARGEST, 0, couriered(rng, 8, LARGEST), random_times(rng, LARGEST))


def no_constraints(rng):
    stops = [{"name": f"c{n}", "pickup": 1} for n in range(STOPS)]
    return job_of(STOPS, 0, stops, random_times(rng, 500))


def barely_fits(rng):
    """The loads at both ends fit, so only a search can tell whether any round does."""
    while True:
        sizes = [rng.randint(45, 100) for _ in range(STOPS)]
        pickups = [{"name": f"p{n}", "pickup": sizes[n]} for n in range(8)]
        stops = pickups + [
            {"name": f"d{n}", "delivery": sizes[n], "after": [f"p{rng.randrange(8)}"] * (n % 2)}
            for n in range(8, STOPS)
        ]
        job = job_of(rng.randint(100, 115), rng.randint(0, 100), stops, street_times(rng))
        if 0 <= job["start_load"] + sum(map(change, stops)) <= job["capacity"]:
            break
    # What the start load doesn't cover is handed on from a pickup.
    while sum(map(return_size, stops)) > job["start_load"]:
        max(stops, key=return_size)["after"] = [f"p{rng.randrange(8)}"]
    return job


def tangled_pairs(rng):
    """The bike can't run short here, so the builder takes its short cut."""
    stops = couriered(rng, 8, 60)
    for delivery in stops[1::2]:
        delivery["after"] = sorted({*delivery["after"], f"p{rng.randrange(8)}"})
    rng.shuffle(stops)
    return job_of(rng.randint(80, 130), 0, stops, street_times(rng))


def change(stop):
    return stop.get("pickup", 0) - stop.get("delivery", 0)


def return_size(stop):
    return 0 if stop.get("after") else stop.get("delivery", 0)


def ride(job, order):
    """Returns the loads and the time of a list of names, or None if it breaks a rule."""
    names = [stop["name"] for stop in job["stops"]]
    if sorted(order) != sorted(names):
        return None
    loads = [job["start_load"]]
    for at, name in enumerate(order):
        stop = job["stops"][names.index(name)]
        loads.append(loads[-1] + change(stop))
        if not set(stop.get("after", [])) <= set(order[:at]):
            return None
    if min(loads) < 0 or max(loads) > job["capacity"]:
        return None
    places = [0] + [names.index(name) + 1 for name in order] + [0]
    return loads, sum(job["times"][a][b] for a, b in zip(places, places[1:]))


def quickest_time(job):
    """Solves the job exactly, by the quickest way to end at each stop of each set of stops.

    Returns None if it has no valid round.
    """
    stops, times = job["stops"], job["times"]
    bits = {stop["name"]: 1 << n for n, stop in enumerate(stops)}
    waits = [sum(bits[name] for name in stop.get("after", [])) for stop in stops]
    changes = [change(stop) for stop in stops]
    layer = {(0, job["start_load"]): {0: 0}} if job["start_load"] <= job["capacity"] else {}
    for _ in stops:
        following = {}
        for (visited, load), ends in layer.items():
            for n in range(STOPS):
                next_load = load + changes[n]
                if visited >> n & 1 or waits[n] & ~visited or not 0 <= next_load <= job["capacity"]:
                    continue
                time = min(time + times[end][n + 1] for end, time in ends.items())
                following.setdefault((visited | 1 << n, next_load), {})[n + 1] = time
        layer = following
    totals = [time + times[end][0] for ends in layer.values() for end, time in ends.items()]
    return min(totals, default=None)


def run(job, *arguments):
    command = [os.environ["PROGRAM"], *arguments]
    return subprocess.check_output(command, input=json.dumps(job), text=True, timeout=60)


def refusals(job, exit_code):
    """Checks that each search exits with this code and prints no round, and yields its error."""
    for arguments in ([], ["--plain"]):
        command = [os.environ["PROGRAM"], *arguments]
        done = subprocess.run(
            command, input=json.dumps(job), capture_output=True, text=True, timeout=60
        )
        assert (done.returncode, done.stdout) == (exit_code, ""), (job, done)
        yield done.stderr


def read_round(job, output):
    """Checks the printed round, and returns its names and its time."""
    lines = output.splitlines()
    rows = [line.split() for line in lines[1 : STOPS + 2]]
    order = [row[1] for row in rows[1:]]
    time = int(lines[-2].removeprefix("Travel time: "))
    assert ride(job, order) == ([int(row[-1]) for row in rows], time), (job, output)

    start = ride(job, job.get("round", [stop["name"] for stop in job["stops"]]))
    said = lines[-1].removeprefix("Starting round: ")
    if start:
        assert said == str(start[1]) and time <= start[1], (job, output)
    else:
        assert said.startswith("not valid, as "), (job, output)
    return order, time


def check(kind, seed):
    job = kind(random.Random(seed))
    for tries in ("0", "1", "3", "100"):
        arguments = ("--seed", str(seed), "--tries", tries)
        output = run(job, *arguments)
        read_round(job, output)
        assert output == run(job, *arguments, "--plain"), (job, arguments)

    order, time = read_round(job, run(job, "--seed", str(seed)))
    assert time == quickest_time(job), (job, seed)
    if kind is not largest_numbers:  # Those are too large for the search to know when to stop.
        assert read_round(job, run(job, "--seed", str(seed), "--tries", str(10**12))) == (order, time)
    again = {**job, "round": order}
    assert read_round(again, run(again, "--seed", "99")) == (order, time), job


def is_refused(job):
    """Checks that both searches refuse the job if it has no valid round, and plan it if it has."""
    if quickest_time(job) is not None:
        output = run(job, "--tries", "40")
        read_round(job, output)
        assert output == run(job, "--tries", "40", "--plain"), job
        return False
    for error in refusals(job, 1):
        assert error.startswith("shuffler: no round is valid."), (job, error)
    return True


def check_uncovered(job):
    total = sum(map(return_size, job["stops"]))
    expected = (
        f"shuffler: `start_load` is {job['start_load']}, "
        f"but the deliveries with no `after` add up to {total}\n"
    )
    for error in refusals(job, 2):
        assert error == expected, (job, error)


count = int(sys.argv[1]) if len(sys.argv) > 1 else 3
for kind in (
    eight_pairs,
    workshop_day_in_grams,
    every_delivery_waits_for_every_pickup,
    largest_numbers,
    no_constraints,
    workshop.full_round,
):
    for seed in range(count):
        check(kind, seed)

for kind in (barely_fits, tangled_pairs):
    outcomes = {is_refused(kind(random.Random(seed))) for seed in range(10 * count)}
    assert outcomes == {True, False}, f"{kind.__name__} should give jobs with and without a round"

# The dispatcher forgets one return.
for seed in range(10 * count):
    day = workshop.full_round(random.Random(seed))
    for size in filter(None, map(return_size, day["stops"])):
        check_uncovered({**day, "start_load": day["start_load"] - size})

largest_returns = [{"name": f"r{n}", "delivery": LARGEST} for n in range(STOPS)]
check_uncovered(job_of(LARGEST, LARGEST, largest_returns, random_times(random.Random(0), LARGEST)))
