#!/usr/bin/env python3
"""Has the built program, $PROGRAM, place a yearly job among jobs that run as often as each minute.

The answers have up to a million ranges. A job is (period, offset, duration), and the first is j0.
"""
import os
import subprocess

DAY = 86_400
PATIENCE = 20  # Each answer is due in a few seconds. The rest is for a busy machine.


def place(jobs, capacity, period, *options):
    """The new job runs for 5 seconds, and the others are all in the pool p."""
    lines = [f"job j{i} every {p} from {o} for {d}" for i, (p, o, d) in enumerate(jobs)]
    lines.append(f"pool p holds {capacity}: " + ", ".join(f"j{i}" for i in range(len(jobs))))
    return subprocess.run(
        [os.environ["PROGRAM"], "place", "-", "--every", str(period), "--for", "5", *options],
        input="\n".join(lines) + "\n",
        text=True,
        capture_output=True,
        timeout=PATIENCE,
    ).stdout


def twenty_jobs(year):
    return [
        job
        for i in range(4)
        for job in [
            (60, 15 * i, 10),
            (300, 60 * i, 120),
            (DAY, 6 * 3600 * i, 2 * 3600),
            (30 * DAY, 7 * DAY * i, 4 * 3600),
            (year, 90 * DAY * i, DAY),
        ]
    ]


def test_three_of_twenty():
    for year, start in [(360 * DAY, "93895 (1d2h4m55s)"), (365 * DAY, "101095 (1d4h4m55s)")]:
        answer = place(twenty_jobs(year), 3, year, "--join", "p", "--pick")
        assert answer == f"Start at second {start}.\n", answer


test_three_of_twenty()
