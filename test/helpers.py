"""What the scripts share. The built program is $PROGRAM.

A job is (period, offset, duration), and in a pool it may have a load after that. The first job is
named j0, and they're all in one group or pool named g.
"""
import itertools
import math
import os
import re
import subprocess

HOUR = 3600
DAY = 24 * HOUR
WEEK = 7 * DAY
PATIENCE = 20  # Each answer or note is due in a few seconds. The rest is for a busy machine.


def schedule(jobs, capacity=None):
    """With a capacity, g is a pool and not a group."""
    lines = [f"job j{i} every {p} from {o} for {d}" for i, (p, o, d, *_) in enumerate(jobs)]
    members = [" ".join(map(str, [f"j{i}", *job[3:]])) for i, job in enumerate(jobs)]
    if capacity:
        lines.append(f"pool g holds {capacity}: " + ", ".join(members))
    else:
        lines.append("group g: " + " ".join(members))
    return "\n".join(lines) + "\n"


def command_line(command, *options):
    """The schedule is read from standard input."""
    return [os.environ["PROGRAM"], command, "-", *map(str, options)]


def run(jobs, command, *options, capacity=None, patience=PATIENCE):
    """Returns the exit code and the output."""
    done = subprocess.run(
        command_line(command, *options),
        input=schedule(jobs, capacity),
        text=True,
        capture_output=True,
        timeout=patience,
    )
    return done.returncode, done.stdout


def conflict_second(output):
    return int(re.search(r"at second (\d+)", output)[1])


def blamed_jobs(output, jobs):
    return [jobs[int(i)] for i in re.findall(r"j(\d+)", output)]


def listed_ranges(output):
    """Returns the cycle in the heading of a list of safe offsets, and a range for each line."""
    cycle = int(re.search(r"repeating every (\d+)", output)[1])
    ends = re.findall(r"^  (\d+)(?: to (\d+))? \(", output, re.M)
    return cycle, [range(int(first), int(last or first) + 1) for first, last in ends]


def listed_offsets(output, end):
    """Returns the offsets below `end` that a list calls safe, with their repeats."""
    cycle, ranges = listed_ranges(output)
    listed = set(itertools.chain(*ranges))
    return [offset for offset in range(end) if offset % cycle in listed]


def first_overlap_of_coprime(jobs):
    """The textbook remainder theorem, once for each choice of a second from every job's run."""
    cycle = math.prod(job[0] for job in jobs)
    terms = [
        [(o + second) * (cycle // p) * pow(cycle // p, -1, p) for second in range(d)]
        for p, o, d, *_ in jobs
    ]
    start = max(job[1] for job in jobs)
    return start + min((sum(choice) - start) % cycle for choice in itertools.product(*terms))
