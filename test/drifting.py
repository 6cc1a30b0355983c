#!/usr/bin/env python3
"""Runs the built program, $PROGRAM, on small groups in which jobs share a drifting period.

A job is (period, offset, duration).
"""
import os
import subprocess

HOUR = 3600
DAY = 86_400
PATIENCE = 20  # Each answer is due in a few seconds. The rest is for a busy machine.
PLACE = ["place", "--every", "10h", "--for", "10m", "--join", "g"]


def run(jobs, command, capacity=None):
    """With a capacity, g is a pool and not a group."""
    lines = [f"job j{i} every {p} from {o} for {d}" for i, (p, o, d) in enumerate(jobs)]
    names = [f"j{i}" for i in range(len(jobs))]
    if capacity:
        lines.append(f"pool g holds {capacity}: " + ", ".join(names))
    else:
        lines.append("group g: " + " ".join(names))
    return subprocess.run(
        [os.environ["PROGRAM"], *command, "-"],
        input="\n".join(lines) + "\n",
        text=True,
        capture_output=True,
        timeout=PATIENCE,
    ).stdout


def pairs(periods, duration):
    return [(period, offset, duration) for period in periods for offset in [0, 600]]


THREE_PAIRS = pairs([DAY + 1, DAY - 1, DAY // 2 + 1], 1800)
TWO_PAIRS = pairs([7 * DAY + 1, 7 * DAY - 1], 4 * HOUR)
MEETING = [(DAY, 0, 2 * HOUR), (15 * HOUR, 0, HOUR)]
NEVER_MEETING = [(DAY, 9000, 3 * HOUR), (15 * HOUR, HOUR, 3 * HOUR), (10 * HOUR, 1800, HOUR)]


def test_placing():
    listed = "Safe offsets in seconds, repeating every 36000 (10h):\n  3600 to 35400 (1h to 9h50m)\n"
    for jobs in [MEETING + THREE_PAIRS, MEETING + TWO_PAIRS]:
        assert run(jobs, PLACE) == run(jobs, PLACE, len(jobs)) == listed, jobs


def test_checking():
    for jobs in [NEVER_MEETING + THREE_PAIRS, NEVER_MEETING + TWO_PAIRS]:
        assert run(jobs, ["check"]) == run(jobs, ["check"], len(jobs) - 1) == "g: clear forever\n"


test_placing()
test_checking()
