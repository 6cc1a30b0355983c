#!/usr/bin/env python3
"""Has the built program, $PROGRAM, place a yearly job among jobs that run as often as each minute.

The answers have up to a million ranges. They're worked out here with a bit for each second. A job is
(period, offset, duration), and the first is named j0.
"""
import math
import os
import random
import re
import subprocess

DAY = 86_400
PATIENCE = 20  # Each answer is due in a few seconds. The rest is for a busy machine.
rng = random.Random(4)


def place(jobs, capacity, period, *options):
    """The new job runs for 5 seconds, and the others are all in the pool p."""
    lines = [f"job j{i} every {p} from {o} for {d}" for i, (p, o, d) in enumerate(jobs)]
    lines.append(f"pool p holds {capacity}: " + ", ".join(f"j{i}" for i in range(len(jobs))))
    return subprocess.run(
        [os.environ["PROGRAM"], "place", "-", "--every", str(period), "--for", "5", *options],
        input="\n".join(lines) + "\n",
        text=True,
        capture_output=True,
        timeout=PATIENCE,
    ).stdout


def repeated(bits, period, cycle):
    while period < cycle:
        bits |= bits << period
        period *= 2
    return bits & ((1 << cycle) - 1)


def ruled_out(jobs, capacity, period):
    """A bit for each offset at which the new job would meet `capacity` of the jobs at once."""
    cycle, at_least = 1, [1] + [0] * capacity
    for every, offset, duration in sorted(jobs) + [(period, 0, 0)]:
        if cycle % every:
            at_least = [repeated(bits, cycle, math.lcm(cycle, every)) for bits in at_least]
            cycle = math.lcm(cycle, every)
        run = ((1 << duration) - 1) << offset
        running = repeated(run | run >> every, every, cycle)
        for count in range(capacity, 0, -1):
            at_least[count] |= at_least[count - 1] & running
    full, offsets, mask = 0, 0, (1 << period) - 1
    for start in range(0, cycle, period):
        full |= at_least[capacity] >> start & mask
    for second in range(5):
        offsets |= (full | full << period) >> second & mask
    return offsets


def check_list(answer, jobs, capacity, period):
    expected = ruled_out(jobs, capacity, period)
    if expected == 0:
        assert answer == "Every offset is safe.\n", (jobs, capacity)
    elif expected == (1 << period) - 1:
        blamed = [jobs[int(i)] for i in re.findall(r"j(\d+)", answer)]
        assert ruled_out(blamed, capacity, period) == expected, (jobs, capacity)
    else:
        cycle = int(re.search(r"repeating every (\d+)", answer)[1])
        listed = bytearray(b"1" * cycle)
        for first, last in re.findall(r"^  (\d+)(?: to (\d+))? \(", answer, re.M):
            first, end = int(first), int(last or first) + 1
            listed[first:end] = b"0" * (end - first)
        assert int(listed[::-1] * (period // cycle), 2) == expected, (jobs, capacity)


def twenty_jobs(year):
    return [
        job
        for i in range(4)
        for job in [
            (60, 15 * i, 10),
            (300, 60 * i, 120),
            (DAY, 6 * 3600 * i, 2 * 3600),
            (30 * DAY, 7 * DAY * i, 4 * 3600),
            (year, 90 * DAY * i, DAY),
        ]
    ]


def test_three_of_twenty():
    for year, start in [(360 * DAY, "93895 (1d2h4m55s)"), (365 * DAY, "101095 (1d4h4m55s)")]:
        answer = place(twenty_jobs(year), 3, year, "--join", "p", "--pick")
        assert answer == f"Start at second {start}.\n", answer


def test_each_kind_of_capacity():
    """From 5 to 15 the pool is swept, and otherwise it's split into groups."""
    for year, capacities in [(360 * DAY, [1, 2, 3, 5, 16]), (365 * DAY, [4, 6])]:
        jobs = twenty_jobs(year)
        for capacity in capacities:
            check_list(place(jobs, capacity, year, "--join", "p"), jobs, capacity, year)


def random_jobs(periods, count):
    return [
        (p, rng.randrange(p), rng.randint(1, min(p // 4, DAY)))
        for p in rng.choices(periods, k=count)
    ]


def test_many_groups_and_many_ranges():
    year = 360 * DAY
    for count, capacity in [(60, 2), (30, 3), (22, 4)]:
        jobs = [(60, 5 * i, 20) for i in range(4)] + random_jobs([120, 300, 3600], 4)
        jobs += random_jobs([year], 2) + random_jobs([DAY, 30 * DAY, 90 * DAY, year], count - 10)
        check_list(place(jobs, capacity, year, "--join", "p"), jobs, capacity, year)


def test_many_avoided_jobs_and_many_ranges():
    year = 360 * DAY
    jobs = [(30, 0, 10)] + [(year, rng.randrange(year), rng.randint(1, 600)) for _ in range(600)]
    check_list(place(jobs, 1, year), jobs, 1, year)


test_three_of_twenty()
test_each_kind_of_capacity()
test_many_groups_and_many_ranges()
test_many_avoided_jobs_and_many_ranges()
