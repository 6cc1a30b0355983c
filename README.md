# collide

Finds when a group of repeating jobs first all run at once, however far away that is, or shows that
they never will. For a new job, it lists the start offsets that stay clear forever, or names the
jobs that leave none.

`stet release -o out/collide` builds it. The examples take `out/` to be on your PATH.

## The schedule

    job backup   every 1d   from 2h  for 45m    # period, first start, duration
    job compact  every 6h   from 3h  for 1h
    group disk: backup compact                  # these must never all run at once

A time is whole seconds, up to 10^18, written as `5400`, `90m` or `1h30m`. The units are `y` (365
days), `d`, `h`, `m` and `s`. Offsets and answers count from a time zero of your choice. A job that
ends just as another starts doesn't collide with it. The file is only ever read, and `-` stands for
standard input.

## Checking the groups

    $ collide check examples/ops.txt
    disk: clear forever
    database: backup + sync + report collide at second 93600 (1d2h), for 1m30s
    keys: rotate + renew collide at second 7464960000 (236y260d), for 1s

With `--within 100y`, only collisions in the first hundred years count.

## Placing a new job

    $ collide place examples/ops.txt --every 1h --for 10m --avoid backup --avoid sync
    Safe offsets in seconds, repeating every 3600 (1h):
      2790 to 3000 (46m30s to 50m)

    $ collide place examples/ops.txt --every 1h --for 10m
    No offset is safe. They're all ruled out by:
      compact

Both ends of a range are safe. These options can be repeated and mixed:

| Option | The new job must never run |
|-|-|
| `--avoid backup` | while backup does |
| `--avoid backup,sync` | while both of them do |
| `--join database` | while all of that group's jobs do |
| none | while any job does |

The exit code is 0 if every group is clear or some offset is safe, 1 if not, and 2 for a mistake in
the schedule or the command.

## How long it takes

Dozens of jobs with periods in round minutes, hours or days take about a second or less. But the
general problem is NP-hard, and the program never guesses or gives up. A group of eight or more jobs
with unrelated periods, whose first overlap is millions of years away, may take longer than you can
wait. In such a search `check` soon says how much time it has found clear, and `--within` stops it
where you stop caring. `place` takes time and memory in proportion to the number of separate
overlaps that a group has within the new job's period.

## What's proved

For any jobs and any distance in time, whenever the search gives an answer:

- At a reported collision every job in the group is running, and at no earlier second are they all.
- A group that's clear forever, or for the time that you asked about, really is.
- Two jobs with one period that hand over to each other without a gap don't collide.
- Every listed offset, repeats included, stays clear forever with the other jobs where they are, and
  no safe offset is left out.
- When no offset is safe, the groups that are named are among those you asked about, and they rule
  out every offset by themselves.

## What's only tested

- That the search ends without a crash. Overflow and indexes are checked as it runs.
- Reading the schedule and the options, matching names to jobs, and printing the answers, including
  how long a collision lasts.
- That none of the groups named for ruling out every offset could be left off that list.

The tests compare the answers with a model that watches the clock a second at a time, and
test/large.py compares the built program with other methods on up to 60 jobs.

## The code

src/timing.stet says what "running" means. src/collision.stet finds a first overlap, by turns of
src/sweep.stet and src/sieve.stet. src/folding.stet and src/existence.stet decide whether there's one
at all, and src/pattern.stet and src/placement.stet use that to place a job. Lemmas are in
src/proofs/.
