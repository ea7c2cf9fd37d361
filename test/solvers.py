"""Exact solvers, which the program's rounds are compared with."""
import math

from rules import change, minutes
from workshop import STOPS


def quickest_time(job):
    """Solves the job exactly, by the quickest way to end at each stop of each set of stops.

    Returns None if it has no valid round.
    """
    stops, times = job["stops"], job["times"]
    bits = {stop["name"]: 1 << n for n, stop in enumerate(stops)}
    waits = [sum(bits[name] for name in stop.get("after", [])) for stop in stops]
    changes = [change(stop) for stop in stops]
    layer = {(0, job["start_load"]): {0: 0}} if job["start_load"] <= job["capacity"] else {}
    for _ in stops:
        following = {}
        for (visited, load), ends in layer.items():
            for n in range(STOPS):
                next_load = load + changes[n]
                if visited >> n & 1 or waits[n] & ~visited or not 0 <= next_load <= job["capacity"]:
                    continue
                time = min(time + times[end][n + 1] for end, time in ends.items())
                following.setdefault((visited | 1 << n, next_load), {})[n + 1] = time
        layer = following
    totals = [time + times[end][0] for ends in layer.values() for end, time in ends.items()]
    return min(totals, default=None)


def soonest_back(job):
    """Solves a job with a clock exactly, as quickest_time does. Returns None if it has no round."""
    stops, times = job["stops"], job["times"]
    bits = {stop["name"]: 1 << n for n, stop in enumerate(stops)}
    waits = [sum(bits[name] for name in stop.get("after", [])) for stop in stops]
    changes = [change(stop) for stop in stops]
    hours = [(minutes(s, "opens", 0), s["stay"], minutes(s, "closes", math.inf)) for s in stops]
    layer = {(0, job["start_load"]): {0: minutes(job, "leave_at")}}
    for _ in stops:
        following = {}
        for (visited, load), ends in layer.items():
            for n, (opens, stay, closes) in enumerate(hours):
                next_load = load + changes[n]
                if visited >> n & 1 or waits[n] & ~visited or not 0 <= next_load <= job["capacity"]:
                    continue
                leave = max(min(now + times[end][n + 1] for end, now in ends.items()), opens) + stay
                if leave <= closes:
                    following.setdefault((visited | 1 << n, next_load), {})[n + 1] = leave
        layer = following
    totals = [now + times[end][0] for ends in layer.values() for end, now in ends.items()]
    return min((now for now in totals if now <= minutes(job, "back_by", now)), default=None)
