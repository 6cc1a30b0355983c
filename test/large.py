#!/usr/bin/env python3
"""Runs the built program on dozens of jobs and on the largest numbers it takes.

The expected answers are worked out here, in other ways than the program's.
"""
import math
import random
import re

from helpers import DAY, WEEK, conflict_second, first_overlap_of_coprime, listed_offsets, run

PERIODS = [60, 300, 420, 900, 3600, 5400, 6 * 3600, DAY, WEEK]
rng = random.Random(1)


def first_collision(jobs):
    code, output = run(jobs, "check")
    if (code, output) == (0, "g: clear forever\n"):
        return None
    assert code == 1, (code, jobs)
    return conflict_second(output)


def coprime_periods(count, highest):
    periods = []
    while len(periods) < count:
        if all(math.gcd(highest, period) == 1 for period in periods):
            periods.append(highest)
        highest -= 1
    return periods


def running_seconds(period, offset, duration):
    """A bit for each second of the first two weeks."""
    bits = (1 << duration) - 1
    while period < 2 * WEEK:
        bits |= bits << period
        period *= 2
    return (bits << offset) & ((1 << 2 * WEEK) - 1)


def all_running(jobs):
    bits = -1
    for job in jobs:
        bits &= running_seconds(*job)
    return bits


def weekly_jobs(count, share):
    return [(p, rng.randrange(p), max(1, int(p * share))) for p in rng.choices(PERIODS, k=count)]


def safe_offsets(jobs, period, duration, *options):
    code, output = run(jobs, "place", "--every", period, "--for", duration, *options)
    assert code == (1 if output.startswith("No offset") else 0), (code, jobs)
    if code == 1:
        return []
    if output == "Every offset is safe.\n":
        return list(range(period))
    return listed_offsets(output, period)


def test_distant_collisions():
    for count, highest, duration in [(36, 10**18, 1), (3, 10**18, 40), (12, 1000, 2), (4, DAY, 20)]:
        jobs = [(p, rng.randrange(p), duration) for p in coprime_periods(count, highest)]
        assert first_collision(jobs) == first_overlap_of_coprime(jobs), jobs


def test_weekly_schedules():
    for count, share in [(2, 0.05), (4, 0.3), (12, 0.7), (60, 0.9)] * 10:
        jobs = weekly_jobs(count, share)
        bits = all_running(jobs)
        assert first_collision(jobs) == ((bits & -bits).bit_length() - 1 if bits else None), jobs


def test_placing():
    def clear_of(busy):
        return [offset for offset in range(900) if not busy & running_seconds(900, offset, 3)]

    for count, share in [(2, 0.1), (4, 0.4), (40, 0.93)] * 2:
        jobs = weekly_jobs(count, share)
        assert safe_offsets(jobs, 900, 3, "--join", "g") == clear_of(all_running(jobs)), jobs

    jobs = weekly_jobs(60, 0)
    busy = 0
    for job in jobs:
        busy |= running_seconds(*job)
    assert safe_offsets(jobs, 900, 3) == clear_of(busy), jobs
    names = ",".join(f"j{i}" for i in range(len(jobs)))
    assert safe_offsets(jobs, 900, 3, "--avoid", names) == clear_of(busy), jobs


def test_largest_numbers():
    most = 10**18
    assert first_collision([(most, most, most), (most, most - 1, 1)]) == 2 * most - 1
    assert safe_offsets([(most, most, 1)], most, most) == []
    code, output = run([(most, most, most - 1)], "place", "--every", most, "--for", 1)
    assert code == 0 and [line.split()[0] for line in output.splitlines()[1:]] == [str(most - 1)]


def test_picking():
    def pick(jobs, period):
        code, output = run(jobs, "place", "--every", period, "--for", 1, "--pick")
        assert code == 0, (code, jobs)
        return int(re.fullmatch(r"Start at second (\d+) \(\w+\)\.\n", output)[1])

    # A year has half a million ranges here, each from 5 to 59 seconds past a minute. The yearly job
    # narrows the first, so the second wins, and its whole minute isn't safe.
    year = 365 * DAY
    assert pick([(60, 0, 5), (year, 10, 1)], year) == 92

    # The only range starts at the last second of the longest cycle, and carries on from 0.
    most = 10**18
    assert pick([(most, most - 2, 1)], most) == (most // 2 - 2) // 60 * 60


test_distant_collisions()
test_weekly_schedules()
test_placing()
test_largest_numbers()
test_picking()
