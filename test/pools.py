#!/usr/bin/env python3
"""Runs the built program on pools of the sizes that it has to answer promptly.

The expected answers are worked out here, in other ways than the program's. A member is
(period, offset, duration, load).
"""
import itertools
import math
import random

from helpers import (
    DAY,
    WEEK,
    blamed_jobs,
    conflict_second,
    first_overlap_of_coprime,
    listed_offsets,
    listed_ranges,
    run,
)

PERIODS = [period for period in range(60, WEEK + 1) if WEEK % period == 0]
rng = random.Random(3)


def first_overload(members, capacity):
    code, output = run(members, "check", capacity=capacity)
    if (code, output) == (0, "g: clear forever\n"):
        return None
    time = conflict_second(output)
    running = [i for i, (p, o, d, _) in enumerate(members) if time >= o and (time - o) % p < d]
    load = sum(members[i][3] for i in running)
    assert code == 1 and output.startswith(f"g: load {load} of {capacity} at "), output
    assert output.endswith(", from " + " + ".join(f"j{i}" for i in running) + "\n"), output
    return time


def two_weeks_of_loads(members):
    changes = [0] * (3 * WEEK)
    for period, offset, duration, load in members:
        for start in range(offset, 2 * WEEK, period):
            changes[start] += load
            changes[start + min(duration, period)] -= load
    return list(itertools.accumulate(changes[: 2 * WEEK]))


def weekly_loads(members):
    """The load at each second of a week, once every member has started."""
    return two_weeks_of_loads(members)[WEEK:]


def clear_offsets(loads, room, period, duration):
    cycle = math.gcd(period, WEEK)
    is_full = [max(loads[phase::cycle]) > room for phase in range(cycle)]
    full_before = [0, *itertools.accumulate(is_full * 2)]
    width = min(duration, cycle)
    return cycle, [at for at in range(cycle) if full_before[at + width] == full_before[at]]


def check_placing(members, room, period, duration):
    """Returns the members that were blamed, if any."""
    options = ["--every", period, "--for", duration, "--join", "g:3"]
    code, output = run(members, "place", *options, capacity=room + 3)
    cycle, expected = clear_offsets(weekly_loads(members), room, period, duration)
    assert code == (0 if expected else 1), (code, members)
    if not expected:
        blamed = blamed_jobs(output, members)
        assert not clear_offsets(weekly_loads(blamed), room, period, duration)[1], members
        return blamed
    if len(expected) == cycle:
        assert output == "Every offset is safe.\n", members
        return []
    repeat, _ = listed_ranges(output)
    assert cycle % repeat == 0, members
    assert listed_offsets(output, cycle) == expected, members
    return []


def forty_members(periods, share, heaviest):
    return [
        (p, rng.randrange(p), rng.randint(1, int(p * share)), rng.randint(1, heaviest))
        for p in rng.choices(periods, k=39) + [WEEK]
    ]


def test_forty_jobs_at_any_capacity():
    for periods, share, heaviest in [(PERIODS, 0.3, 1), (PERIODS[:9], 1.1, 10**7)]:
        members = forty_members(periods, share, heaviest)
        loads = two_weeks_of_loads(members)
        peak = max(loads)
        for capacity in [1, peak // 2, peak - 1, peak]:
            expected = next((time for time, load in enumerate(loads) if load > capacity), None)
            assert first_overload(members, capacity) == expected, (members, capacity)
        check_placing(members, peak - 1, WEEK, 5)
        check_placing(members, peak * 3 // 4, DAY, 9)
        check_placing(members, peak // 2, 61, 1)


def relay():
    """The load is 10 at every second, though some member starts at most of them."""
    members = []
    for lane, width in enumerate([15] * 9 + [20]):
        members += [(60, lane * 7 + start, width, 1) for start in range(0, 60, width)]
    return members


def test_members_that_start_years_apart():
    # The last to start is needed at second 45 of a week, and it misses its first chance.
    members = [(WEEK, 45, 1, 1)] + relay()
    members = [(p, o + i * 1000 * WEEK, d, load) for i, (p, o, d, load) in enumerate(members)]
    assert first_overload(members, 10) == 39 * 1000 * WEEK + WEEK + 45


def test_blaming_all_forty():
    members = relay() + [(WEEK, 0, WEEK - 1, 1)]
    assert check_placing(members, 10, WEEK, 1) == []
    assert check_placing(members, 10, WEEK, 2) == members


def earliest_of_every_combination(members, capacity):
    """Tries each set of members that's too heavy. Their periods have to share no factor."""
    return min(
        first_overlap_of_coprime(chosen)
        for count in range(1, len(members) + 1)
        for chosen in itertools.combinations(members, count)
        if sum(member[3] for member in chosen) > capacity
    )


def test_distant_overloads():
    for count, period, longest in [(5, DAY, 5), (8, DAY, 2), (6, 10**18, 3)]:
        members = []
        while len(members) < count:
            if all(math.gcd(period, member[0]) == 1 for member in members):
                duration, load = rng.randint(1, longest), rng.randint(1, 3)
                members.append((period, rng.randrange(period), duration, load))
            period -= 1
        for capacity in range(1, sum(member[3] for member in members), 2):
            expected = earliest_of_every_combination(members, capacity)
            assert first_overload(members, capacity) == expected, (members, capacity)


test_forty_jobs_at_any_capacity()
test_members_that_start_years_apart()
test_blaming_all_forty()
test_distant_overloads()
