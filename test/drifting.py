#!/usr/bin/env python3
"""Runs the built program on small groups in which jobs share a drifting period."""
import math
import random

from helpers import DAY, HOUR, run

PLACE = ["place", "--every", "10h", "--for", "10m", "--join", "g"]
rng = random.Random(5)


def pairs(periods, duration):
    return [(period, offset, duration) for period in periods for offset in [0, 600]]


THREE_PAIRS = pairs([DAY + 1, DAY - 1, DAY // 2 + 1], 1800)
TWO_PAIRS = pairs([7 * DAY + 1, 7 * DAY - 1], 4 * HOUR)
MEETING = [(DAY, 0, 2 * HOUR), (15 * HOUR, 0, HOUR)]
NEVER_MEETING = [(DAY, 9000, 3 * HOUR), (15 * HOUR, HOUR, 3 * HOUR), (10 * HOUR, 1800, HOUR)]


def test_placing():
    listed = "Safe offsets in seconds, repeating every 36000 (10h):\n"
    listed += "  3600 to 35400 (1h to 9h50m)\n"
    for jobs in [MEETING + THREE_PAIRS, MEETING + TWO_PAIRS]:
        assert run(jobs, *PLACE) == run(jobs, *PLACE, capacity=len(jobs)) == (0, listed), jobs


def test_checking():
    for jobs in [NEVER_MEETING + THREE_PAIRS, NEVER_MEETING + TWO_PAIRS]:
        for capacity in [None, len(jobs) - 1]:
            assert run(jobs, "check", capacity=capacity) == (0, "g: clear forever\n"), jobs


def test_a_pool_that_is_overloaded_millions_of_years_away():
    """It takes two round jobs and all the pairs. This is the slowest answer, at about 4 seconds."""
    _, answer = run(NEVER_MEETING + THREE_PAIRS, "check", capacity=7, patience=60)
    assert answer.startswith("g: load 8 of 7 at second 210530482835399 "), answer


def drifting_periods(count):
    """They share no factor with each other, or with any round period."""
    periods = []
    while len(periods) < count:
        period = rng.choice([HOUR, DAY // 2, DAY, 7 * DAY]) + rng.randint(-30, 30)
        if math.gcd(period, math.prod(periods) * 210) == 1:
            periods.append(period)
    return periods


def meeting_jobs(drifting):
    """Two or three jobs with this period or multiples of it, which overlap for at least a minute.

    Runs may be long enough to overlap at both ends.
    """
    meeting, jobs = rng.randrange(drifting), []
    for times in rng.choice([[1, 1], [1, 1, 1], [1, 2], [2, 3], [2, 2], [1, 1, 7]]):
        period = times * drifting
        duration = 60 + int(drifting * rng.choice([0.02, 0.05, 0.6]))
        jobs.append((period, (meeting - rng.randint(0, duration - 60)) % period, duration))
    return jobs


def test_drifting_jobs_that_meet_change_no_answer():
    """They meet at every phase of the other jobs in the end, so those alone decide."""
    for _ in range(30):
        extra = [job for period in drifting_periods(3) for job in meeting_jobs(period)]
        jobs = MEETING + extra
        rng.shuffle(jobs)
        capacity = rng.choice([None, len(jobs)])
        assert run(jobs, *PLACE, capacity=capacity) == run(MEETING, *PLACE), jobs

        jobs = NEVER_MEETING + extra
        rng.shuffle(jobs)
        capacity = rng.choice([None, len(jobs) - 1])
        assert run(jobs, "check", capacity=capacity) == (0, "g: clear forever\n"), jobs
        answer = run(jobs, "check", "--within", "1000000000y", capacity=capacity)
        assert answer == (0, "g: clear for the first 1000000000y\n"), jobs


def test_a_pair_collides_like_the_one_job_that_it_amounts_to():
    """Each pair's long runs overlap for half a minute at most, so the collision is far away."""
    for _ in range(10):
        singles = [(p, p + rng.randrange(p), rng.randint(10, 30)) for p in drifting_periods(5)]
        jobs = [(p, o, p // 3) for p, o, _ in singles]
        jobs += [(p, o + d - p // 3, p // 3) for p, o, d in singles]
        expected = run(singles, "check")[1].partition(" at ")[2]
        assert expected and run(jobs, "check")[1].endswith(expected), jobs


test_placing()
test_checking()
test_a_pool_that_is_overloaded_millions_of_years_away()
test_drifting_jobs_that_meet_change_no_answer()
test_a_pair_collides_like_the_one_job_that_it_amounts_to()
