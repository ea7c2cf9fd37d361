#!/usr/bin/env python3
"""Runs the built program on rounds of sixteen stops, and checks what it prints from scratch.

The Stet tests run vector code a lane at a time, so this is what tries the real instructions. Give a
number as the argument to try that many jobs of each kind.
"""
import sys

import checks
import jobs
import workshop
from jobs import seeded
from rules import return_size


def try_rounds(count):
    for kind in (
        jobs.eight_pairs,
        jobs.workshop_day_in_grams,
        jobs.every_delivery_waits_for_every_pickup,
        jobs.largest_numbers,
        jobs.no_constraints,
        workshop.full_round,
    ):
        for job, seed in seeded(kind, count):
            checks.check_searches_agree(job, seed)
            checks.check_quickest_is_found_and_kept(job, seed)
            # The largest numbers are too large for the search to know when to stop.
            if kind is not jobs.largest_numbers:
                checks.check_search_stops_early(job, seed)


def try_exact_rounds(count):
    cases = seeded(jobs.closed_roads, 5 * count)
    outcomes = {checks.check_32_tries_are_quickest(job, seed) for job, seed in cases}
    assert outcomes == {True, False}, "closed_roads should give jobs that 31 tries miss, and others"
    for job, seed in seeded(jobs.largest_numbers, count):
        checks.check_32_tries_are_quickest(job, seed)


def try_tight_loads(count):
    for kind in (jobs.barely_fits, jobs.tangled_pairs):
        cases = seeded(kind, 10 * count)
        outcomes = {checks.check_refused_only_if_no_round(job) for job, _ in cases}
        assert outcomes == {True, False}, f"{kind.__name__} should give both outcomes"


def try_hours(count):
    def have_rounds(kind, how_many):
        cases = seeded(kind, how_many)
        return [checks.check_back_soonest_or_refused(job, seed) for job, seed in cases]

    assert sum(have_rounds(jobs.four_slots, 3 * count)) > count
    outcomes = set(have_rounds(jobs.a_slot_for_everyone, 3 * count))
    assert outcomes == {True, False}, "a_slot_for_everyone should give both outcomes"
    assert all(have_rounds(jobs.one_late_customer, count))
    assert all(have_rounds(jobs.longest_stays, count))


def try_uncovered_returns(count):
    # The dispatcher forgets one return.
    for day, _ in seeded(workshop.full_round, 10 * count):
        for size in filter(None, map(return_size, day["stops"])):
            job = {**day, "start_load": day["start_load"] - size}
            checks.check_uncovered_returns_are_refused(job)

    for job, _ in seeded(jobs.largest_returns, 1):
        checks.check_uncovered_returns_are_refused(job)


if __name__ == "__main__":
    count = int(sys.argv[1]) if len(sys.argv) > 1 else 3
    try_rounds(count)
    try_exact_rounds(count)
    try_tight_loads(count)
    try_hours(count)
    try_uncovered_returns(count)
