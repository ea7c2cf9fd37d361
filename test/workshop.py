"""A workshop's full rounds, which are the load that the command is tuned on.

`python3 test/workshop.py FOLDER` writes 500 of them, as 0.json to 499.json.
"""
import json
import math
import pathlib
import random
import sys

STOPS = 16


def street_times(rng):
    """Seconds between random places, in one of three kinds of town."""
    seconds = rng.choice([
        lambda a, b: (abs(a[0] - b[0]) + abs(a[1] - b[1])) * 750 * rng.uniform(1, 1.2),
        lambda a, b: math.dist(a, b) * 1150 + rng.randrange(90),
        lambda a, b: 60 + math.dist(a, b) * 850 * rng.uniform(1, 1.5),
    ])
    places = [(rng.random(), rng.random()) for _ in range(STOPS + 1)]
    return [[min(1800, round(seconds(a, b))) if a != b else 0 for b in places] for a in places]


def full_round(rng):
    kilogram = rng.choice([1, 1000])
    returns, pairs, collections = [], [], []
    for n in range(rng.randint(0, 8)):
        size = rng.randint(3 * kilogram, 22 * kilogram)
        pairs.append({"name": f"pickup-{n}", "pickup": size})
        pairs.append({"name": f"drop-{n}", "delivery": size, "after": [f"pickup-{n}"]})
    for n in range(STOPS - len(pairs)):
        size = rng.randint(3 * kilogram, 22 * kilogram)
        if rng.random() < 0.5:
            returns.append({"name": f"return-{n}", "delivery": size})
        else:
            collections.append({"name": f"collect-{n}", "pickup": size})

    # This order needs the least room: it empties the bike, and then takes one pair at a time.
    stops = returns + pairs + collections
    start_load = sum(stop["delivery"] for stop in returns)
    end_load = sum(stop["pickup"] for stop in collections)
    least = max([start_load, end_load] + [stop.get("pickup", 0) for stop in pairs])
    order = [stop["name"] for stop in stops]
    if rng.random() < 0.5:
        rng.shuffle(order)
    rng.shuffle(stops)
    return {
        "capacity": least + rng.randint(0, 20 * kilogram),
        "start_load": start_load,
        "stops": stops,
        "times": street_times(rng),
        "round": order,
    }


def clock_time(minutes):
    return f"{minutes // 60:02}:{minutes % 60:02}"


def with_clock(rng, job):
    """The bike leaves at eight, rides a town's streets, and stays a few minutes at each stop."""
    times = [[round(seconds / 60) for seconds in row] for row in street_times(rng)]
    stops = [{**stop, "stay": rng.randint(0, 10)} for stop in job["stops"]]
    return {**job, "leave_at": "8:00", "stops": stops, "times": times}


def with_slots(rng, job, count=4, lengths=(60, 120)):
    """Some customers are only in for a while."""
    job = with_clock(rng, job)
    for stop in rng.sample(job["stops"], count):
        opens = rng.randrange(8 * 60, 12 * 60)
        stop.update(opens=clock_time(opens), closes=clock_time(opens + rng.choice(lengths)))
    return job


if __name__ == "__main__":
    folder = pathlib.Path(sys.argv[1])
    folder.mkdir(parents=True, exist_ok=True)
    for number in range(500):
        (folder / f"{number}.json").write_text(json.dumps(full_round(random.Random(number))))
