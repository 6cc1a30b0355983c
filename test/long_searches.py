#!/usr/bin/env python3
"""Checks that the built program doesn't leave its user waiting without a word."""
import math
import random
import select
import subprocess
from concurrent.futures import ThreadPoolExecutor

from helpers import PATIENCE, command_line, schedule


def expect_answer_or_note(jobs, capacity=None):
    """The note is due after 3 seconds. The search is stopped once it has said something."""
    with subprocess.Popen(
        command_line("check"),
        stdin=subprocess.PIPE,
        stdout=subprocess.PIPE,
        stderr=subprocess.STDOUT,
        text=True,
    ) as search:
        search.stdin.write(schedule(jobs, capacity))
        search.stdin.close()
        has_spoken = select.select([search.stdout], [], [], PATIENCE)[0]
        said = search.stdout.readline() if has_spoken else "nothing"
        search.kill()
    assert said.startswith(("g: ", "collide: still searching g, ")), f"it said {said} for {jobs}"


def test_deciding_whether_jobs_ever_overlap():
    expect_answer_or_note([
        (251218539678440334, 169620983732061624, 82267339965435),
        (656895, 496757, 44814),
        (248817465060701145, 46834962082917833, 58928013358133),
        (222146811613571130, 144751315410774106, 25171609107861),
    ])


def hard_group(rng):
    """Periods that share large factors, and runs that are just long enough to overlap, perhaps."""
    factors = [rng.randrange(400_000, 1_000_000) for _ in range(6)]
    periods = [math.prod(rng.sample(factors, rng.randint(2, 3))) for _ in range(rng.randint(6, 9))]
    share = math.lcm(*periods) ** (-rng.uniform(0.6, 0.9) / len(periods))
    return [(period, rng.randrange(period), math.ceil(period * share)) for period in periods]


def test_whichever_part_of_the_search_is_slow():
    rng = random.Random(2)
    with ThreadPoolExecutor(3) as pool:
        list(pool.map(expect_answer_or_note, [hard_group(rng) for _ in range(24)]))


def test_pools_of_one_hard_group_or_of_many_or_of_too_many():
    rng = random.Random(3)
    drifting = [(rng.randrange(80_000, 100_000), rng.randrange(80_000), 2) for _ in range(20)]
    hard = hard_group(rng)
    pools = [(hard, len(hard) - 1), (hard, len(hard) - 2), (drifting, 16), (drifting, 10)]
    with ThreadPoolExecutor(2) as threads:
        list(threads.map(lambda pool: expect_answer_or_note(*pool), pools))


test_whichever_part_of_the_search_is_slow()
test_pools_of_one_hard_group_or_of_many_or_of_too_many()
test_deciding_whether_jobs_ever_overlap()
