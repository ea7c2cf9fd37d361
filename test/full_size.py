#!/usr/bin/env python3
"""Runs the built program on rounds of sixteen stops, and checks what it prints from scratch.

The Stet tests run vector code a lane at a time, so this is what tries the real instructions. Give a
number as the argument to try that many jobs of each kind.
"""
import json
import math
import os
import random
import resource
import subprocess
import sys

import workshop
from workshop import clock_time

STOPS = 16
LARGEST = 10**17


def street_times(rng):
    points = [(rng.randrange(900), rng.randrange(900)) for _ in range(STOPS + 1)]
    return [[round(math.dist(a, b)) + rng.randrange(60) for b in points] for a in points]


def random_times(rng, longest):
    return [[rng.randint(0, longest) for _ in range(STOPS + 1)] for _ in range(STOPS + 1)]


def couriered(rng, pairs, largest):
    stops = []
    for n in range(pairs):
        size = rng.randint(largest // 5, largest)
        stops.append({"name": f"p{n}", "pickup": size})
        stops.append({"name": f"d{n}", "delivery": size, "after": [f"p{n}"]})
    return stops


def job_of(capacity, start_load, stops, times):
    return {"capacity": capacity, "start_load": start_load, "stops": stops, "times": times}


def eight_pairs(rng):
    return job_of(100, 0, couriered(rng, 8, 60), street_times(rng))


def workshop_day_in_grams(rng):
    returns = [{"name": f"r{n}", "delivery": rng.randint(3000, 18000)} for n in range(4)]
    collections = [{"name": f"c{n}", "pickup": rng.randint(3000, 15000)} for n in range(4)]
    stops = couriered(rng, 4, 40000) + collections + returns
    return job_of(75000, sum(stop["delivery"] for stop in returns), stops, street_times(rng))


def every_delivery_waits_for_every_pickup(rng):
    names = [f"p{n}" for n in range(8)]
    stops = [{"name": f"d{n}", "delivery": 1, "after": names} for n in range(8)]
    return job_of(8, 0, stops + [{"name": name, "pickup": 1} for name in names], street_times(rng))


def largest_numbers(rng):
    return job_of(LARGEST, 0, couriered(rng, 8, LARGEST), random_times(rng, LARGEST))


def no_constraints(rng):
    stops = [{"name": f"c{n}", "pickup": 1} for n in range(STOPS)]
    return job_of(STOPS, 0, stops, random_times(rng, 500))


def closed_roads(rng):
    """About half of a workshop's roads are closed, by a time that may be of any size."""
    job = workshop.full_round(rng)
    closed = rng.choice([99_999, 10**9, LARGEST])
    for a in range(STOPS + 1):
        for b in range(a):
            if rng.random() < 0.5:
                job["times"][a][b] = job["times"][b][a] = closed
    return job


def barely_fits(rng):
    """The loads at both ends fit, so only a search can tell whether any round does."""
    while True:
        sizes = [rng.randint(45, 100) for _ in range(STOPS)]
        pickups = [{"name": f"p{n}", "pickup": sizes[n]} for n in range(8)]
        stops = pickups + [
            {"name": f"d{n}", "delivery": sizes[n], "after": [f"p{rng.randrange(8)}"] * (n % 2)}
            for n in range(8, STOPS)
        ]
        job = job_of(rng.randint(100, 115), rng.randint(0, 100), stops, street_times(rng))
        if 0 <= job["start_load"] + sum(map(change, stops)) <= job["capacity"]:
            break
    # What the start load doesn't cover is handed on from a pickup.
    while sum(map(return_size, stops)) > job["start_load"]:
        max(stops, key=return_size)["after"] = [f"p{rng.randrange(8)}"]
    return job


def tangled_pairs(rng):
    """The bike can't run short here, so the builder takes its short cut."""
    stops = couriered(rng, 8, 60)
    for delivery in stops[1::2]:
        delivery["after"] = sorted({*delivery["after"], f"p{rng.randrange(8)}"})
    rng.shuffle(stops)
    return job_of(rng.randint(80, 130), 0, stops, street_times(rng))


def change(stop):
    return stop.get("pickup", 0) - stop.get("delivery", 0)


def return_size(stop):
    return 0 if stop.get("after") else stop.get("delivery", 0)


def ride(job, order):
    """Returns the loads and the time of a list of names, or None if it breaks a rule."""
    names = [stop["name"] for stop in job["stops"]]
    if sorted(order) != sorted(names):
        return None
    loads = [job["start_load"]]
    for at, name in enumerate(order):
        stop = job["stops"][names.index(name)]
        loads.append(loads[-1] + change(stop))
        if not set(stop.get("after", [])) <= set(order[:at]):
            return None
    if min(loads) < 0 or max(loads) > job["capacity"]:
        return None
    places = [0] + [names.index(name) + 1 for name in order] + [0]
    return loads, sum(job["times"][a][b] for a, b in zip(places, places[1:]))


def quickest_time(job):
    """Solves the job exactly, by the quickest way to end at each stop of each set of stops.

    Returns None if it has no valid round.
    """
    stops, times = job["stops"], job["times"]
    bits = {stop["name"]: 1 << n for n, stop in enumerate(stops)}
    waits = [sum(bits[name] for name in stop.get("after", [])) for stop in stops]
    changes = [change(stop) for stop in stops]
    layer = {(0, job["start_load"]): {0: 0}} if job["start_load"] <= job["capacity"] else {}
    for _ in stops:
        following = {}
        for (visited, load), ends in layer.items():
            for n in range(STOPS):
                next_load = load + changes[n]
                if visited >> n & 1 or waits[n] & ~visited or not 0 <= next_load <= job["capacity"]:
                    continue
                time = min(time + times[end][n + 1] for end, time in ends.items())
                following.setdefault((visited | 1 << n, next_load), {})[n + 1] = time
        layer = following
    totals = [time + times[end][0] for ends in layer.values() for end, time in ends.items()]
    return min(totals, default=None)


def run(job, *arguments):
    command = [os.environ["PROGRAM"], *arguments]
    return subprocess.check_output(command, input=json.dumps(job), text=True, timeout=60)


def refusals(job, exit_code):
    """Checks that each search exits with this code and prints no round, and yields its error."""
    for arguments in ([], ["--plain"]):
        command = [os.environ["PROGRAM"], *arguments]
        done = subprocess.run(
            command, input=json.dumps(job), capture_output=True, text=True, timeout=60
        )
        assert (done.returncode, done.stdout) == (exit_code, ""), (job, done)
        yield done.stderr


def read_round(job, output):
    """Checks the printed round, and returns its names and its time."""
    lines = output.splitlines()
    rows = [line.split() for line in lines[1 : STOPS + 2]]
    order = [row[1] for row in rows[1:]]
    time = int(lines[-2].removeprefix("Travel time: "))
    assert ride(job, order) == ([int(row[-1]) for row in rows], time), (job, output)

    start = ride(job, job.get("round", [stop["name"] for stop in job["stops"]]))
    said = lines[-1].removeprefix("Starting round: ")
    if start:
        assert said == str(start[1]) and time <= start[1], (job, output)
    else:
        assert said.startswith("not valid, as "), (job, output)
    return order, time


def check(kind, seed):
    job = kind(random.Random(seed))
    for tries in ("0", "1", "3", "100"):
        arguments = ("--seed", str(seed), "--tries", tries)
        output = run(job, *arguments)
        read_round(job, output)
        assert output == run(job, *arguments, "--plain"), (job, arguments)

    order, time = read_round(job, run(job, "--seed", str(seed)))
    assert time == quickest_time(job), (job, seed)
    if kind is not largest_numbers:  # Those are too large for the search to know when to stop.
        assert read_round(job, run(job, "--seed", str(seed), "--tries", str(10**12))) == (order, time)
    again = {**job, "round": order}
    assert read_round(again, run(again, "--seed", "99")) == (order, time), job


def check_quickest(kind, seed):
    """Checks 32 tries, and returns whether they beat 31. If they don't, the round is the same."""
    job = kind(random.Random(seed))
    arguments = ("--seed", str(seed), "--tries")
    fewer, output = run(job, *arguments, "31"), run(job, *arguments, "32")
    assert output == run(job, *arguments, "32", "--plain"), (job, seed)
    time = read_round(job, output)[1]
    assert time == quickest_time(job), (job, seed)
    assert output == fewer or time < read_round(job, fewer)[1], (job, seed)

    before = resource.getrusage(resource.RUSAGE_CHILDREN).ru_utime
    assert read_round(job, run(job, "--seed", str(seed)))[1] == time, (job, seed)
    assert resource.getrusage(resource.RUSAGE_CHILDREN).ru_utime - before < 1, job
    return output != fewer


def is_refused(job):
    """Checks that both searches refuse the job if it has no valid round, and plan it if it has."""
    if quickest_time(job) is not None:
        output = run(job, "--tries", "40")
        read_round(job, output)
        assert output == run(job, "--tries", "40", "--plain"), job
        return False
    for error in refusals(job, 1):
        assert error.startswith("shuffler: no round is valid."), (job, error)
    return True


def check_uncovered(job):
    total = sum(map(return_size, job["stops"]))
    expected = (
        f"shuffler: `start_load` is {job['start_load']}, "
        f"but the deliveries with no `after` add up to {total}\n"
    )
    for error in refusals(job, 2):
        assert error == expected, (job, error)


def four_slots(rng):
    return workshop.with_slots(rng, workshop.full_round(rng))


def a_slot_for_everyone(rng):
    return {**workshop.with_slots(rng, no_constraints(rng), STOPS, (20, 45)), "back_by": "13:30"}


def one_late_customer(rng):
    """Nearly every round is back at the same time, so the travel time decides."""
    job = workshop.with_clock(rng, no_constraints(rng))
    rng.choice(job["stops"])["opens"] = "22:00"
    return job


def longest_stays(rng):
    job = largest_numbers(rng)
    stops = [{**stop, "opens": "23:59", "stay": LARGEST} for stop in job["stops"]]
    return {**job, "leave_at": "23:59", "stops": stops}


def minutes(fields, name, default=None):
    if name not in fields:
        return default
    hour, minute = fields[name].split(":")
    return 60 * int(hour) + int(minute)


def timetable(job, order):
    """Returns each visit's cells, the time back, and any first lateness in words."""
    places = {stop["name"]: n + 1 for n, stop in enumerate(job["stops"])}
    now, place, cells, late = minutes(job, "leave_at"), 0, [], []
    for name in order:
        stop = job["stops"][places[name] - 1]
        arrive = now + job["times"][place][places[name]]
        start = max(arrive, minutes(stop, "opens", 0))
        now, place = start + stop.get("stay", 0), places[name]
        cells.append([clock_time(arrive), str(start - arrive), clock_time(now)])
        if now > minutes(stop, "closes", now):
            late.append(f'the visit to "{name}" ends at {clock_time(now)}, after {stop["closes"]}')
    now += job["times"][place][0]
    if now > minutes(job, "back_by", now):
        late.append(f"the bike is back at {clock_time(now)}, after {job['back_by']}")
    return cells, now, late[0] if late else None


def pace(job, order):
    """Returns the time back and the travel time, or None if the round isn't valid."""
    ridden = ride(job, order)
    _, back_at, late = timetable(job, order)
    return (back_at, ridden[1]) if ridden and not late else None


def soonest_back(job):
    """Solves a job with a clock exactly, as quickest_time does. Returns None if it has no round."""
    stops, times = job["stops"], job["times"]
    bits = {stop["name"]: 1 << n for n, stop in enumerate(stops)}
    waits = [sum(bits[name] for name in stop.get("after", [])) for stop in stops]
    changes = [change(stop) for stop in stops]
    hours = [(minutes(s, "opens", 0), s["stay"], minutes(s, "closes", math.inf)) for s in stops]
    layer = {(0, job["start_load"]): {0: minutes(job, "leave_at")}}
    for _ in stops:
        following = {}
        for (visited, load), ends in layer.items():
            for n, (opens, stay, closes) in enumerate(hours):
                next_load = load + changes[n]
                if visited >> n & 1 or waits[n] & ~visited or not 0 <= next_load <= job["capacity"]:
                    continue
                leave = max(min(now + times[end][n + 1] for end, now in ends.items()), opens) + stay
                if leave <= closes:
                    following.setdefault((visited | 1 << n, next_load), {})[n + 1] = leave
        layer = following
    totals = [now + times[end][0] for ends in layer.values() for end, now in ends.items()]
    return min((now for now in totals if now <= minutes(job, "back_by", now)), default=None)


def single_moves(order):
    for first in range(STOPS):
        for end in range(first + 2, STOPS + 1):
            yield order[:first] + order[first:end][::-1] + order[end:]
            for middle in range(first + 1, end):
                yield order[:first] + order[middle:end] + order[first:middle] + order[end:]


def read_timed_round(job, output):
    """Checks the printed round of a job with a clock, and returns its names and its pace."""
    lines = output.splitlines()
    rows = [line.split() for line in lines[2 : STOPS + 2]]
    order = [row[1] for row in rows]
    best = pace(job, order)
    assert best and [row[4:] for row in rows] == timetable(job, order)[0], (job, output)
    assert [int(row[3]) for row in rows] == ride(job, order)[0][1:], (job, output)
    assert lines[-3:-1] == [f"Travel time: {best[1]}", f"Back at: {clock_time(best[0])}"], output
    assert all((pace(job, other) or best) >= best for other in single_moves(order)), (job, output)

    start = job.get("round", [stop["name"] for stop in job["stops"]])
    said = lines[-1].removeprefix("Starting round: ")
    if given := pace(job, start):
        assert said == f"{given[1]}, back at {clock_time(given[0])}", (job, output)
        assert order == start or best < given, (job, output)
    elif ride(job, start):
        assert said == f"not valid, as {timetable(job, start)[2]}", (job, output)
    else:
        assert said.startswith("not valid, as ") and ", after " not in said, (job, output)
    return order, best


def check_late_start(job, order, output, *arguments):
    """Checks --leave-late against the output without it, by trying each later start in turn."""
    waiting = sum(int(wait) for _, wait, _ in timetable(job, order)[0])
    starts = [clock_time(minutes(job, "leave_at") + delay) for delay in range(waiting + 1)]
    latest = [start for start in starts if pace({**job, "leave_at": start}, order)][-1]

    late_output = run(job, *arguments, "--leave-late")
    early, late = ([line.split() for line in text.splitlines()] for text in (output, late_output))
    cells = timetable({**job, "leave_at": latest}, order)[0]
    rows = [row[:4] + times for row, times in zip(early[2:], cells)]
    expected = [early[0], early[1][:-1] + [latest], *rows, *early[STOPS + 2 :]]
    assert late == expected, (job, late_output)


def check_timed(kind, seed):
    """Returns whether the job has a round. Each of these would have one without its hours."""
    job = kind(random.Random(seed))
    soonest = soonest_back(job)
    if soonest is None:
        for error in refusals(job, 1):
            assert error.startswith("shuffler: no round keeps the hours. "), (job, error)
        return False

    for tries in ("0", "3", "100"):
        arguments = ("--seed", str(seed), "--tries", tries)
        output = run(job, *arguments)
        order, _ = read_timed_round(job, output)
        assert output == run(job, *arguments, "--plain"), (job, arguments)
        check_late_start(job, order, output, *arguments)

    # This is the processor's time, so that a busy machine doesn't count.
    before = resource.getrusage(resource.RUSAGE_CHILDREN).ru_utime
    output = run(job, "--seed", str(seed))
    assert resource.getrusage(resource.RUSAGE_CHILDREN).ru_utime - before < 1, job
    order, best = read_timed_round(job, output)
    assert best[0] == soonest, (job, seed)
    check_late_start(job, order, output, "--seed", str(seed))

    again = {**job, "round": order}
    read_timed_round(again, run(again, "--seed", "99"))

    # The tightest `back_by` that a round can keep is kept, and a minute less is refused.
    if soonest < 24 * 60:
        tightest = {**job, "back_by": clock_time(soonest)}
        read_timed_round(tightest, run(tightest, "--tries", "0"))
        for error in refusals({**job, "back_by": clock_time(soonest - 1)}, 1):
            assert error.startswith("shuffler: no round keeps the hours. "), (job, error)
    return True


count = int(sys.argv[1]) if len(sys.argv) > 1 else 3
for kind in (
    eight_pairs,
    workshop_day_in_grams,
    every_delivery_waits_for_every_pickup,
    largest_numbers,
    no_constraints,
    workshop.full_round,
):
    for seed in range(count):
        check(kind, seed)

outcomes = {check_quickest(closed_roads, seed) for seed in range(5 * count)}
assert outcomes == {True, False}, "closed_roads should give jobs that 31 tries miss, and others"
for seed in range(count):
    check_quickest(largest_numbers, seed)

for kind in (barely_fits, tangled_pairs):
    outcomes = {is_refused(kind(random.Random(seed))) for seed in range(10 * count)}
    assert outcomes == {True, False}, f"{kind.__name__} should give jobs with and without a round"

assert sum(check_timed(four_slots, seed) for seed in range(3 * count)) > count
outcomes = {check_timed(a_slot_for_everyone, seed) for seed in range(3 * count)}
assert outcomes == {True, False}, "a_slot_for_everyone should give jobs with and without a round"

for kind in (one_late_customer, longest_stays):
    for seed in range(count):
        assert check_timed(kind, seed)

# The dispatcher forgets one return.
for seed in range(10 * count):
    day = workshop.full_round(random.Random(seed))
    for size in filter(None, map(return_size, day["stops"])):
        check_uncovered({**day, "start_load": day["start_load"] - size})

largest_returns = [{"name": f"r{n}", "delivery": LARGEST} for n in range(STOPS)]
check_uncovered(job_of(LARGEST, LARGEST, largest_returns, random_times(random.Random(0), LARGEST)))
