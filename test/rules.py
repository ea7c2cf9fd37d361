"""The rules of a round, worked out from the job's JSON with none of the program's code."""
from workshop import STOPS, clock_time


def change(stop):
    return stop.get("pickup", 0) - stop.get("delivery", 0)


def return_size(stop):
    return 0 if stop.get("after") else stop.get("delivery", 0)


def ride(job, order):
    """Returns the loads and the time of a list of names, or None if it breaks a rule."""
    names = [stop["name"] for stop in job["stops"]]
    if sorted(order) != sorted(names):
        return None
    loads = [job["start_load"]]
    for at, name in enumerate(order):
        stop = job["stops"][names.index(name)]
        loads.append(loads[-1] + change(stop))
        if not set(stop.get("after", [])) <= set(order[:at]):
            return None
    if min(loads) < 0 or max(loads) > job["capacity"]:
        return None
    places = [0] + [names.index(name) + 1 for name in order] + [0]
    return loads, sum(job["times"][a][b] for a, b in zip(places, places[1:]))


def minutes(fields, name, default=None):
    if name not in fields:
        return default
    hour, minute = fields[name].split(":")
    return 60 * int(hour) + int(minute)


def timetable(job, order):
    """Returns each visit's cells, the time back, and any first lateness in words."""
    places = {stop["name"]: n + 1 for n, stop in enumerate(job["stops"])}
    now, place, cells, late = minutes(job, "leave_at"), 0, [], []
    for name in order:
        stop = job["stops"][places[name] - 1]
        arrive = now + job["times"][place][places[name]]
        start = max(arrive, minutes(stop, "opens", 0))
        now, place = start + stop.get("stay", 0), places[name]
        cells.append([clock_time(arrive), str(start - arrive), clock_time(now)])
        if now > minutes(stop, "closes", now):
            late.append(f'the visit to "{name}" ends at {clock_time(now)}, after {stop["closes"]}')
    now += job["times"][place][0]
    if now > minutes(job, "back_by", now):
        late.append(f"the bike is back at {clock_time(now)}, after {job['back_by']}")
    return cells, now, late[0] if late else None


def pace(job, order):
    """Returns the time back and the travel time, or None if the round isn't valid."""
    ridden = ride(job, order)
    _, back_at, late = timetable(job, order)
    return (back_at, ridden[1]) if ridden and not late else None


def single_moves(order):
    for first in range(STOPS):
        for end in range(first + 2, STOPS + 1):
            yield order[:first] + order[first:end][::-1] + order[end:]
            for middle in range(first + 1, end):
                yield order[:first] + order[middle:end] + order[first:middle] + order[end:]
