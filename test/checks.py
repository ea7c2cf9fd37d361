"""Runs the built program, $PROGRAM, on a job, and checks what it prints."""
import json
import os
import subprocess

from rules import minutes, pace, return_size, ride, single_moves, timetable
from solvers import quickest_time, soonest_back
from workshop import STOPS, clock_time


def run(job, *arguments):
    command = [os.environ["PROGRAM"], *arguments]
    return subprocess.check_output(command, input=json.dumps(job), text=True, timeout=60)


def refusals(job, exit_code):
    """Checks that each search exits with this code and prints no round, and yields its error."""
    for arguments in ([], ["--plain"]):
        command = [os.environ["PROGRAM"], *arguments]
        done = subprocess.run(
            command, input=json.dumps(job), capture_output=True, text=True, timeout=60
        )
        assert (done.returncode, done.stdout) == (exit_code, ""), (job, done)
        yield done.stderr


def read_round(job, output):
    """Checks the printed round, and returns its names and its time."""
    lines = output.splitlines()
    rows = [line.split() for line in lines[1 : STOPS + 2]]
    order = [row[1] for row in rows[1:]]
    time = int(lines[-2].removeprefix("Travel time: "))
    assert ride(job, order) == ([int(row[-1]) for row in rows], time), (job, output)

    start = ride(job, job.get("round", [stop["name"] for stop in job["stops"]]))
    said = lines[-1].removeprefix("Starting round: ")
    if start:
        assert said == str(start[1]) and time <= start[1], (job, output)
    else:
        assert said.startswith("not valid, as "), (job, output)
    return order, time


def check_searches_agree(job, seed):
    for tries in ("0", "1", "3", "100"):
        arguments = ("--seed", str(seed), "--tries", tries)
        output = run(job, *arguments)
        read_round(job, output)
        assert output == run(job, *arguments, "--plain"), (job, arguments)


def check_quickest_is_found_and_kept(job, seed):
    order, time = read_round(job, run(job, "--seed", str(seed)))
    assert time == quickest_time(job), (job, seed)
    again = {**job, "round": order}
    assert read_round(again, run(again, "--seed", "99")) == (order, time), job


def check_search_stops_early(job, seed):
    """This many tries could never all be made."""
    endless = run(job, "--seed", str(seed), "--tries", str(10**12))
    assert read_round(job, endless) == read_round(job, run(job, "--seed", str(seed))), (job, seed)


def check_32_tries_are_quickest(job, seed):
    """Returns whether they beat 31 tries. If they don't, the round has to be the same."""
    arguments = ("--seed", str(seed), "--tries")
    fewer, output = run(job, *arguments, "31"), run(job, *arguments, "32")
    assert output == run(job, *arguments, "32", "--plain"), (job, seed)
    time = read_round(job, output)[1]
    assert time == quickest_time(job), (job, seed)
    assert output == fewer or time < read_round(job, fewer)[1], (job, seed)
    assert read_round(job, run(job, "--seed", str(seed)))[1] == time, (job, seed)
    return output != fewer


def check_refused_only_if_no_round(job):
    """Returns whether it's refused. Both searches have to plan a job that has a valid round."""
    if quickest_time(job) is not None:
        output = run(job, "--tries", "40")
        read_round(job, output)
        assert output == run(job, "--tries", "40", "--plain"), job
        return False
    for error in refusals(job, 1):
        assert error.startswith("shuffler: no round is valid."), (job, error)
    return True


def check_uncovered_returns_are_refused(job):
    total = sum(map(return_size, job["stops"]))
    expected = (
        f"shuffler: `start_load` is {job['start_load']}, "
        f"but the deliveries with no `after` add up to {total}\n"
    )
    for error in refusals(job, 2):
        assert error == expected, (job, error)


def read_timed_round(job, output):
    """Checks the printed round of a job with a clock, and returns its names and its pace."""
    lines = output.splitlines()
    rows = [line.split() for line in lines[2 : STOPS + 2]]
    order = [row[1] for row in rows]
    best = pace(job, order)
    assert best and [row[4:] for row in rows] == timetable(job, order)[0], (job, output)
    assert [int(row[3]) for row in rows] == ride(job, order)[0][1:], (job, output)
    assert lines[-3:-1] == [f"Travel time: {best[1]}", f"Back at: {clock_time(best[0])}"], output
    assert all((pace(job, other) or best) >= best for other in single_moves(order)), (job, output)

    start = job.get("round", [stop["name"] for stop in job["stops"]])
    said = lines[-1].removeprefix("Starting round: ")
    if given := pace(job, start):
        assert said == f"{given[1]}, back at {clock_time(given[0])}", (job, output)
        assert order == start or best < given, (job, output)
    elif ride(job, start):
        assert said == f"not valid, as {timetable(job, start)[2]}", (job, output)
    else:
        assert said.startswith("not valid, as ") and ", after " not in said, (job, output)
    return order, best


def check_late_start(job, order, output, *arguments):
    """Checks --leave-late against the output without it, by trying each later start in turn."""
    waiting = sum(int(wait) for _, wait, _ in timetable(job, order)[0])
    starts = [clock_time(minutes(job, "leave_at") + delay) for delay in range(waiting + 1)]
    latest = [start for start in starts if pace({**job, "leave_at": start}, order)][-1]

    late_output = run(job, *arguments, "--leave-late")
    early, late = ([line.split() for line in text.splitlines()] for text in (output, late_output))
    cells = timetable({**job, "leave_at": latest}, order)[0]
    rows = [row[:4] + times for row, times in zip(early[2:], cells)]
    expected = [early[0], early[1][:-1] + [latest], *rows, *early[STOPS + 2 :]]
    assert late == expected, (job, late_output)


def check_back_soonest_or_refused(job, seed):
    """Returns whether the job has a round. It has to be one that would without its hours."""
    soonest = soonest_back(job)
    if soonest is None:
        for error in refusals(job, 1):
            assert error.startswith("shuffler: no round keeps the hours. "), (job, error)
        return False

    for tries in ("0", "3", "100"):
        arguments = ("--seed", str(seed), "--tries", tries)
        output = run(job, *arguments)
        order, _ = read_timed_round(job, output)
        assert output == run(job, *arguments, "--plain"), (job, arguments)
        check_late_start(job, order, output, *arguments)

    output = run(job, "--seed", str(seed))
    order, best = read_timed_round(job, output)
    assert best[0] == soonest, (job, seed)
    check_late_start(job, order, output, "--seed", str(seed))

    again = {**job, "round": order}
    read_timed_round(again, run(again, "--seed", "99"))

    # The tightest `back_by` that a round can keep is kept, and a minute less is refused.
    if soonest < 24 * 60:
        tightest = {**job, "back_by": clock_time(soonest)}
        read_timed_round(tightest, run(tightest, "--tries", "0"))
        for error in refusals({**job, "back_by": clock_time(soonest - 1)}, 1):
            assert error.startswith("shuffler: no round keeps the hours. "), (job, error)
    return True
