#!/usr/bin/env python3
"""Has the built program place a yearly job among jobs that run as often as each minute.

The answers have up to a million ranges. They're worked out here with a bit for each second.
"""
import math
import random

from helpers import DAY, blamed_jobs, listed_ranges, run

rng = random.Random(4)


def place(jobs, capacity, period, *options):
    """The new job runs for 5 seconds."""
    return run(jobs, "place", "--every", period, "--for", 5, *options, capacity=capacity)[1]


def repeated(bits, period, cycle):
    while period < cycle:
        bits |= bits << period
        period *= 2
    return bits & ((1 << cycle) - 1)


def ruled_out(jobs, capacity, period):
    """A bit for each offset at which the new job would meet `capacity` of the jobs at once."""
    cycle, at_least = 1, [1] + [0] * capacity
    for every, offset, duration in sorted(jobs) + [(period, 0, 0)]:
        if cycle % every:
            at_least = [repeated(bits, cycle, math.lcm(cycle, every)) for bits in at_least]
            cycle = math.lcm(cycle, every)
        first = ((1 << duration) - 1) << offset
        running = repeated(first | first >> every, every, cycle)
        for count in range(capacity, 0, -1):
            at_least[count] |= at_least[count - 1] & running
    full, offsets, mask = 0, 0, (1 << period) - 1
    for start in range(0, cycle, period):
        full |= at_least[capacity] >> start & mask
    for second in range(5):
        offsets |= (full | full << period) >> second & mask
    return offsets


def check_list(answer, jobs, capacity, period):
    expected = ruled_out(jobs, capacity, period)
    if expected == 0:
        assert answer == "Every offset is safe.\n", (jobs, capacity)
    elif expected == (1 << period) - 1:
        blamed = blamed_jobs(answer, jobs)
        assert ruled_out(blamed, capacity, period) == expected, (jobs, capacity)
    else:
        cycle, ranges = listed_ranges(answer)
        listed = bytearray(b"1" * cycle)
        for safe in ranges:
            listed[safe.start : safe.stop] = b"0" * len(safe)
        assert int(listed[::-1] * (period // cycle), 2) == expected, (jobs, capacity)


def twenty_jobs(year):
    return [
        job
        for i in range(4)
        for job in [
            (60, 15 * i, 10),
            (300, 60 * i, 120),
            (DAY, 6 * 3600 * i, 2 * 3600),
            (30 * DAY, 7 * DAY * i, 4 * 3600),
            (year, 90 * DAY * i, DAY),
        ]
    ]


def test_three_of_twenty():
    for year, start in [(360 * DAY, "93895 (1d2h4m55s)"), (365 * DAY, "101095 (1d4h4m55s)")]:
        answer = place(twenty_jobs(year), 3, year, "--join", "g", "--pick")
        assert answer == f"Start at second {start}.\n", answer


def test_each_kind_of_capacity():
    """From 5 to 15 the pool is swept, and otherwise it's split into groups."""
    for year, capacities in [(360 * DAY, [1, 2, 3, 5, 16]), (365 * DAY, [4, 6])]:
        jobs = twenty_jobs(year)
        for capacity in capacities:
            check_list(place(jobs, capacity, year, "--join", "g"), jobs, capacity, year)


def random_jobs(periods, count):
    return [
        (p, rng.randrange(p), rng.randint(1, min(p // 4, DAY)))
        for p in rng.choices(periods, k=count)
    ]


def test_many_groups_and_many_ranges():
    year = 360 * DAY
    for count, capacity in [(60, 2), (30, 3), (22, 4)]:
        jobs = [(60, 5 * i, 20) for i in range(4)] + random_jobs([120, 300, 3600], 4)
        jobs += random_jobs([year], 2) + random_jobs([DAY, 30 * DAY, 90 * DAY, year], count - 10)
        check_list(place(jobs, capacity, year, "--join", "g"), jobs, capacity, year)


def test_many_avoided_jobs_and_many_ranges():
    year = 360 * DAY
    jobs = [(30, 0, 10)] + [(year, rng.randrange(year), rng.randint(1, 600)) for _ in range(600)]
    check_list(place(jobs, 1, year), jobs, 1, year)


test_three_of_twenty()
test_each_kind_of_capacity()
test_many_groups_and_many_ranges()
test_many_avoided_jobs_and_many_ranges()
