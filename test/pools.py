#!/usr/bin/env python3
"""Runs the built program, $PROGRAM, on pools of the sizes that it has to answer promptly.

The expected answers are worked out here, in other ways than the program's. A member is
(period, offset, duration, load), and the first is named j0.
"""
import itertools
import math
import os
import random
import re
import subprocess

DAY = 86_400
WEEK = 7 * DAY
PERIODS = [period for period in range(60, WEEK + 1) if WEEK % period == 0]
PATIENCE = 20  # Each answer is due in a few seconds. The rest is for a busy machine.
rng = random.Random(3)


def run(members, capacity, command, *options):
    lines = [f"job j{i} every {p} from {o} for {d}" for i, (p, o, d, _) in enumerate(members)]
    loads = ", ".join(f"j{i} {member[3]}" for i, member in enumerate(members))
    done = subprocess.run(
        [os.environ["PROGRAM"], command, "-", *map(str, options)],
        input="\n".join(lines) + f"\npool p holds {capacity}: {loads}\n",
        text=True,
        capture_output=True,
        timeout=PATIENCE,
    )
    return done.returncode, done.stdout


def first_overload(members, capacity):
    code, output = run(members, capacity, "check")
    if (code, output) == (0, "p: clear forever\n"):
        return None
    time = int(re.search(r"at second (\d+)", output)[1])
    running = [i for i, (p, o, d, _) in enumerate(members) if time >= o and (time - o) % p < d]
    load = sum(members[i][3] for i in running)
    assert code == 1 and output.startswith(f"p: load {load} of {capacity} at "), output
    assert output.endswith(", from " + " + ".join(f"j{i}" for i in running) + "\n"), output
    return time


def two_weeks_of_loads(members):
    changes = [0] * (3 * WEEK)
    for period, offset, duration, load in members:
        for start in range(offset, 2 * WEEK, period):
            changes[start] += load
            changes[start + min(duration, period)] -= load
    return list(itertools.accumulate(changes[: 2 * WEEK]))


def weekly_loads(members):
    """The load at each second of a week, once every member has started."""
    return two_weeks_of_loads(members)[WEEK:]


def clear_offsets(loads, room, period, duration):
    cycle = math.gcd(period, WEEK)
    is_full = [max(loads[phase::cycle]) > room for phase in range(cycle)]
    full_before = [0, *itertools.accumulate(is_full * 2)]
    width = min(duration, cycle)
    return cycle, [at for at in range(cycle) if full_before[at + width] == full_before[at]]


def check_placing(members, room, period, duration):
    """Returns the members that were blamed, if any."""
    options = ["--every", period, "--for", duration, "--join", "p:3"]
    code, output = run(members, room + 3, "place", *options)
    cycle, expected = clear_offsets(weekly_loads(members), room, period, duration)
    assert code == (0 if expected else 1), (code, members)
    if not expected:
        blamed = [members[int(i)] for i in re.findall(r"j(\d+)", output)]
        assert not clear_offsets(weekly_loads(blamed), room, period, duration)[1], members
        return blamed
    if len(expected) == cycle:
        assert output == "Every offset is safe.\n", members
        return []
    repeat = int(re.search(r"repeating every (\d+)", output)[1])
    listed = set()
    for first, last in re.findall(r"^  (\d+)(?: to (\d+))? \(", output, re.M):
        listed.update(range(int(first), int(last or first) + 1))
    assert cycle % repeat == 0, members
    assert [at for at in range(cycle) if at % repeat in listed] == expected, members
    return []


def forty_members(periods, share, heaviest):
    return [
        (p, rng.randrange(p), rng.randint(1, int(p * share)), rng.randint(1, heaviest))
        for p in rng.choices(periods, k=39) + [WEEK]
    ]


def test_forty_jobs_at_any_capacity():
    for periods, share, heaviest in [(PERIODS, 0.3, 1), (PERIODS[:9], 1.1, 10**7)]:
        members = forty_members(periods, share, heaviest)
        loads = two_weeks_of_loads(members)
        peak = max(loads)
        for capacity in [1, peak // 2, peak - 1, peak]:
            expected = next((time for time, load in enumerate(loads) if load > capacity), None)
            assert first_overload(members, capacity) == expected, (members, capacity)
        check_placing(members, peak - 1, WEEK, 5)
        check_placing(members, peak * 3 // 4, DAY, 9)
        check_placing(members, peak // 2, 61, 1)


def relay():
    """The load is 10 at every second, though some member starts at most of them."""
    members = []
    for lane, width in enumerate([15] * 9 + [20]):
        members += [(60, lane * 7 + start, width, 1) for start in range(0, 60, width)]
    return members


def test_members_that_start_years_apart():
    # The last to start is needed at second 45 of a week, and it misses its first chance.
    members = [(WEEK, 45, 1, 1)] + relay()
    members = [(p, o + i * 1000 * WEEK, d, load) for i, (p, o, d, load) in enumerate(members)]
    assert first_overload(members, 10) == 39 * 1000 * WEEK + WEEK + 45


def test_blaming_all_forty():
    members = relay() + [(WEEK, 0, WEEK - 1, 1)]
    assert check_placing(members, 10, WEEK, 1) == []
    assert check_placing(members, 10, WEEK, 2) == members


def earliest_of_every_combination(members, capacity):
    """The textbook remainder theorem, for each set of members and each second of their runs."""
    times = []
    for count in range(1, len(members) + 1):
        for chosen in itertools.combinations(members, count):
            if sum(member[3] for member in chosen) > capacity:
                cycle = math.prod(member[0] for member in chosen)
                terms = [
                    [(o + second) * (cycle // p) * pow(cycle // p, -1, p) for second in range(d)]
                    for p, o, d, _ in chosen
                ]
                start = max(member[1] for member in chosen)
                times += [start + (sum(c) - start) % cycle for c in itertools.product(*terms)]
    return min(times)


def test_distant_overloads():
    for count, period, longest in [(5, DAY, 5), (8, DAY, 2), (6, 10**18, 3)]:
        members = []
        while len(members) < count:
            if all(math.gcd(period, member[0]) == 1 for member in members):
                duration, load = rng.randint(1, longest), rng.randint(1, 3)
                members.append((period, rng.randrange(period), duration, load))
            period -= 1
        for capacity in range(1, sum(member[3] for member in members), 2):
            expected = earliest_of_every_combination(members, capacity)
            assert first_overload(members, capacity) == expected, (members, capacity)


test_forty_jobs_at_any_capacity()
test_members_that_start_years_apart()
test_blaming_all_forty()
test_distant_overloads()
