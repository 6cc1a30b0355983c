# collide

Finds when a group of repeating jobs first all run at once, however far away that is, or shows that
they never will. For a new job, it lists the start offsets that stay clear forever, or names the
jobs that leave none.

`stet release -o out/collide` builds it. The examples take `out/` to be on your PATH.

## The schedule

    job backup   every 1d   from 2h  for 45m    # period, first start, duration
    job compact  every 6h   from 3h  for 1h
    group disk: backup compact                  # these must never all run at once

A time is whole seconds, up to 10^18, written as `5400`, `90m` or `1h30m`. The units are `y` (365
days), `d`, `h`, `m` and `s`. Offsets and answers count from a time zero of your choice. A job that
ends just as another starts doesn't collide with it. The file is only ever read, and `-` stands for
standard input.

## Checking the groups

    $ collide check examples/ops.txt
    disk: clear forever
    database: backup + sync + report collide at second 93600 (1d2h), for 1m30s
    keys: rotate + renew collide at second 7464960000 (236y260d), for 1s

With `--within 100y`, only collisions in the first hundred years count.

## Placing a new job

    $ collide place examples/ops.txt --every 1h --for 10m --avoid backup,sync
    Safe offsets in seconds, repeating every 3600 (1h):
      2790 to 3000 (46m30s to 50m)

    $ collide place examples/ops.txt --every 1h --for 10m
    No offset is safe. They're all ruled out by:
      compact

Both ends of a range are safe. These options can be repeated and mixed:

| Option | The new job must never run |
|-|-|
| `--avoid backup` | while backup does |
| `--avoid backup,sync` | while either of them does, just as with `--avoid backup --avoid sync` |
| `--avoid-together backup,sync` | while both of them do, though it may overlap one alone |
| `--join database` | while all of that group's jobs do |
| none | while any job does |

When no offset is safe, a job from `--avoid` is blamed on a line of its own. The jobs of one
`--avoid-together` or `--join` share a line, as in `backup + sync`.

The exit code is 0 if every group is clear or some offset is safe, 1 if not, and 2 for a mistake in
the schedule or the command. It's 101 if the answer couldn't be written.

## How long it takes

Dozens of jobs with periods in round minutes, hours or days usually take a second or less. But the
general problem is NP-hard, and the program never guesses or gives up. A group of eight or more jobs
with unrelated periods, whose first overlap is millions of years away, may take longer than you can
wait. So may three, if their periods are billions of years and their runs last decades. In such a
search `check` soon says how much time it has found clear, and `--within` stops it where you stop
caring.

`place` has no such note or limit. It takes time and memory in proportion to the number of separate
overlaps that a group has within the new job's period, even if the answer is short. Placing a yearly
job can take several seconds if the group has a job that runs every few seconds. It can take over a
minute if the group has dozens of jobs that run most of the time, even with round periods.

## What's proved

The proofs start from the schedule and the options once they've been read, and end at the printed
lines and the exit code. They hold for any jobs and any distance in time, whenever the command gives
an answer.

For `check`:

- Each group gets one line, under its own name.
- At the second printed for a collision, every job that the line names is running, and at no earlier
  second are they all.
- A group that's called clear forever really is. One that's called clear for a while is clear for
  all of `--within`.
- The exit code is 1 if any group collides in the time that you asked about, and otherwise 0.

For `place`:

- The answer takes in every `--avoid`, `--avoid-together` and `--join`, and nothing else. With none
  of them, it takes in every job.
- At a printed offset, the new job never runs at the same time as any job that's named after
  `--avoid`, however the names are split between commas and options.
- Every printed offset stays clear forever, with the other jobs where they are. That includes both
  ends of a range, and its repeats after the time in the heading, up to the largest offset that a
  schedule takes. No safe offset is left out.
- "Every offset is safe." is printed only when that's so.
- When no offset is safe, the groups that are printed are among those you asked about, they rule out
  every offset by themselves, and none of them could be left off the list.
- The exit code is 0 if some offset is safe, and otherwise 1.

For both:

- The names in a group stand for the schedule's jobs of those names.
- No group collides at the second at which one of its jobs stops running. Two jobs whose runs at most
  touch keep any group that they're both in clear, whatever their periods. Two whose runs do more
  than touch collide with each other.
- If the schedule, a time or a name is refused, no answer is printed, and the exit code is 2.

## What's only tested

- Reading the schedule, the command line and times such as `1h30m`. That includes taking in every
  line of the file, and accepting every valid request.
- Times that are printed in units, such as `(1d2h)`, `for 1m30s` or `for the first 100y`, and the
  words "and never stop". The proofs read only the numbers that are in plain seconds.
- That ranges come in order and are as long as they can be, that the time in their heading divides
  the new job's period, and that "Every offset is safe." is printed whenever it could be.
- The note that `check` prints during a long search, and that `--within` cuts such a search short.
- That the search ends without a crash.
- That the exit code isn't 0 if the output couldn't be written.

The tests compare the searches, and both commands' whole output on random schedules, with a model
that watches the clock a second at a time. test/large.py compares the built program with other
methods on up to 60 jobs, and test/long_searches.py waits for its note on hard groups.

## What's checked as it runs

- Overflow and indexes. A slip there stops the program.
- That no file is changed, since the limits in package.stet only allow reading.

## The code

src/timing.stet says what "running" means. src/collision.stet finds a first overlap, by turns of
src/sweep.stet and src/sieve.stet. src/folding.stet and src/existence.stet decide whether there's one
at all, and src/pattern.stet and src/placement.stet use that to place a job. src/report.stet words
the answers, and src/reading.stet says what they mean to a reader, for the claims in src/main.stet.
Lemmas are in src/proofs/.
