#!/usr/bin/env python3
"""Checks that the built program answers each of the slowest kinds of job within a second.

It needs an optimized program, so it may fail under `stet test --scripts` without `--thorough`.
full_size.py checks the answers to the same jobs, and takes the same argument.
"""
import json
import os
import resource
import subprocess
import sys

import jobs


def seconds_to_answer(job, seed):
    """This is the processor's time, so that a busy machine doesn't count."""
    command = [os.environ["PROGRAM"], "--seed", str(seed)]
    before = resource.getrusage(resource.RUSAGE_CHILDREN).ru_utime
    done = subprocess.run(
        command, input=json.dumps(job), capture_output=True, text=True, timeout=60
    )
    assert done.returncode == 0 or "no round keeps the hours" in done.stderr, (job, done)
    return resource.getrusage(resource.RUSAGE_CHILDREN).ru_utime - before


if __name__ == "__main__":
    count = int(sys.argv[1]) if len(sys.argv) > 1 else 3
    for kind, how_many in (
        (jobs.closed_roads, 5 * count),
        (jobs.largest_numbers, count),
        (jobs.four_slots, 3 * count),
        (jobs.a_slot_for_everyone, 3 * count),
        (jobs.one_late_customer, count),
        (jobs.longest_stays, count),
    ):
        for job, seed in jobs.seeded(kind, how_many):
            seconds = seconds_to_answer(job, seed)
            assert seconds < 1, (
                f"{kind.__name__} took {seconds:.1f} s with seed {seed}. "
                "If this is a development build, run `stet test --thorough --scripts`."
            )
