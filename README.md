# collide

Finds when a group of repeating jobs first all run at once, or first overload a resource that they
share, however far away that is, or shows that they never will. For a new job, it lists the start
offsets that stay clear forever, or picks one of them, or names the jobs that leave none.

`stet release -o out/collide` builds it. The examples take `out/` to be on your PATH.

## The schedule

    job backup   every 1d   from 2h  for 45m    # period, first start, duration
    job compact  every 6h   from 3h  for 1h
    group disk: backup compact                  # these must never all run at once
    pool db holds 10: backup 6, compact         # these share a resource, such as 10 connections

A time is whole seconds, up to 10^18, written as `5400`, `90m` or `1h30m`. The units are `y` (365
days), `d`, `h`, `m` and `s`. Offsets and answers count from a time zero of your choice, which all
the jobs share. A job never runs before its offset, which may be longer than its period. A job that
ends just as another starts doesn't collide with it. The file is only ever read, and `-` stands for
standard input.

A `#` starts a comment at the start of a line or after white space. Outside a comment, any other `#`
is refused.

Every line has to end in LF or CR LF, even the last. A schedule that stops in the middle of a line
is refused, since it may have been cut short. A cut exactly between two lines can't be noticed.

A pool lists its members with commas between them. Each is a job and its load, which is 1 if it's
left out. The pool is overloaded at any second when its running members' loads add up to more than
it holds. Exactly full is fine, and a job that never stops counts once. Capacities and loads are
whole numbers from 1 to 1000000000, and a member may be heavier than its pool. A job may be in
several groups and pools, but no two groups or pools may have the same name.

## Checking the groups and pools

    $ collide check examples/ops.txt
    disk: clear forever
    database: backup + sync + report collide at second 93600 (1d2h), for 1m30s
    keys: rotate + renew collide at second 7464960000 (236y260d), for 1s

    $ collide check examples/pools.txt
    db: load 11 of 10 at second 93600 (1d2h), for at least 1m30s, from backup + sync + report
    disk: clear forever
    net: clear forever

A pool's line gives its earliest overloaded second, and names every member that's running then. "For
at least" is how long those runs keep it overloaded by themselves, counting no later start. If the
ones that never stop are enough, the line says `forever`.

With `--within 100y`, only collisions and overloads in the first hundred years count.

## Placing a new job

    $ collide place examples/ops.txt --every 1h --for 10m --avoid backup,sync
    Safe offsets in seconds, repeating every 3600 (1h):
      2790 to 3000 (46m30s to 50m)

    $ collide place examples/ops.txt --every 1h --for 10m
    No offset is safe. They're all ruled out by:
      compact

Both ends of a range are safe. These options can be repeated and mixed:

| Option | The new job must never run |
|-|-|
| `--avoid backup` | while backup does |
| `--avoid backup,sync` | while either of them does, just as with `--avoid backup --avoid sync` |
| `--avoid-together backup,sync` | while both of them do, though it may overlap one alone |
| `--join database` | while all of that group's jobs do |
| `--join db:3` | while that pool is overloaded, counting a load of 3 for the new job |
| `--join db` | the same, with a load of 1 |
| none | while any job does |

A pool's overloads at other times don't matter. A pool can be joined only once, with a load that it
could hold, and a group takes no load.

When no offset is safe, a job from `--avoid` is blamed on a line of its own. The jobs of one
`--avoid-together`, or of a joined group, share a line, as in `backup + sync`. Pools come last, in
the order joined, each with only the members that it takes:

    $ collide place examples/pools.txt --every 1h --for 45m --join db
    No offset is safe. They're all ruled out by:
      db: backup, report

The exit code is 0 if every group and pool is clear or some offset is safe, 1 if not, and 2 for a
mistake in the schedule or the command. It's 101 if the answer couldn't be written.

## Picking one offset

With `--pick`, `place` prints one line in place of the heading and the list. It works with any of
the options above, or with none.

    $ collide place examples/ops.txt --every 1h --for 10m --avoid backup,sync --pick
    Start at second 2880 (48m).

That's the middle of the widest range, so that the new job has slack on both sides, and it's usually
rounded down to a whole minute. The offsets repeat, so a range that reaches the last second before
the time in the heading counts as one with a range that starts at 0. A middle at or past that time
has it taken off. If ranges are equally wide, the earliest middle wins.

The middle is rounded only if that minute is in the range, and is no further from the middle than
from the range's first offset. Otherwise it's printed to the second. So `110 to 150` gives 120, and
`111 to 149` gives 130. A range that's four minutes wide always gets a whole minute.

If every offset is safe, the line is `Start at second 0 (0s).` If none is, `--pick` changes nothing.
It goes through the same ranges as the list does, and takes no longer.

## How long it takes

Dozens of jobs with periods in round minutes, hours or days usually take a second or less. But the
general problem is NP-hard, and the program never guesses or gives up. A group of eight or more jobs
with unrelated periods, whose first overlap is millions of years away, may take longer than you can
wait. So may three, if their periods are billions of years and their runs last decades. In such a
search `check` soon says how much time it has found clear, and `--within` stops it where you stop
caring.

Jobs that share a drifting period, such as two that run every `1d1s`, take about as long as one such
job would. So do jobs on multiples of that period, if they repeat together within 1,000 runs. For a
small group of them, `place` answers in a fraction of a second, and so does `check` if it's clear.
But two or more different drifting periods, in pairs or not, can put the first collision very far
away. `check` takes a few seconds to find one that's ten million years off, and may take many
minutes at billions of years. It can take longer still if jobs overlap at both ends of their runs,
or their periods are multiples.

`place` has no such note or limit. It takes time and memory in proportion to the number of separate
overlaps that a group has within the new job's period, even if the answer is short. Placing a yearly
job can take several seconds if the group has a job that runs every few seconds. It can take over a
minute if the group has dozens of jobs that run most of the time, even with round periods.

Going through the ranges takes about a second for each million, with or without `--pick`, however
many jobs or groups have a say in them.

Three kinds of pool are quick, with either command:

- Forty jobs whose periods divide a week, none under a minute, take a few seconds at most, whatever
  the capacity. Most such pools take a tenth of a second.
- A handful of jobs take about as long as the groups that the pool stands for would, even if the
  first overload is centuries away. So does a pool such as "two of these twenty at a time".
- Twenty jobs, with four each on `1m`, `5m`, `1d`, `30d` and `1y`, take a few seconds at any
  capacity, even for a yearly new job. That's with runs of a day at most. Longer ones make more
  overlaps, so "three of twenty" can take half a minute if the yearly members run for a month.

Harder pools may be slow, but never get a guess. If a pool stands for more than 10,000 groups, or
has more than 100 members, it's followed through every start and end until its jobs repeat together.
For forty jobs with periods from a minute up to a month and a year, that can take half a minute, and
with unrelated periods longer than you can wait. `check` has the same note and `--within` as for a
group. To blame a pool, `place` does its work again for each member.

## What's proved

Apart from two refusals below, the proofs start from the schedule and the options once they've been
read, and end at the printed lines and the exit code. They hold for any jobs and any distance in
time, whenever the command gives an answer. Of the times in a line, only those in plain seconds are
proved: in `2880 (48m)`, that's the 2880.

A job that runs for its whole period or longer is taken never to stop. It counts once in a pool, and
doesn't collide with itself. That goes for the new job too.

For `check`:

- Each group and each pool gets one line, under its own name.
- The second printed for a collision is the first at which all the jobs on its line are running.
- The second printed for an overload is the first at which the pool is overloaded. The line names
  just the members that are running then, in the pool's order, and gives their total.
- A group or a pool that's called clear forever really is. One that's called clear for a while is
  clear for all of `--within`.
- The exit code is 1 if any group collides or any pool is overloaded in the time that you asked
  about, and otherwise 0.

For `place`:

- The answer takes in every `--avoid`, `--avoid-together` and `--join`, and nothing else. With none
  of them, it takes in every job.
- At a printed offset, the new job never runs at the same time as any job that's named after
  `--avoid`, however the names are split between commas and options.
- At a printed offset, no joined pool is ever overloaded while the new job runs, counting its load.
- Every printed offset stays clear forever, with the other jobs where they are. That includes both
  ends of a range, and its repeats after the time in the heading, up to 10^18 seconds. No safe
  offset is left out of the list.
- With `--pick`, if any offset is safe, there's one line, and its offset stays clear forever too.
  It's 0 if every offset is safe. Otherwise it's the middle of the widest range, and the earliest
  middle wins a tie. It's rounded down to a whole minute just when the rule above allows.
- A picked offset lies in the widest range, and keeps at least half of the middle's slack on each
  side.
- "Every offset is safe." is printed only when that's so.
- When no offset is safe, only jobs, groups and pools that you asked about are blamed. A pool's line
  has only its own members, in its order.
- What's blamed rules out every offset by itself, counting only the members that each pool's line
  names. It wouldn't if any line, or any of those members, were left off.
- The exit code is 0 if some offset is safe, and otherwise 1, with or without `--pick`.

For both:

- The names in a group or a pool stand for the schedule's jobs of those names.
- No group collides at the second at which one of its jobs stops running. Two jobs whose runs at most
  touch keep any group that they're both in clear, whatever their periods. If two jobs' runs
  ever share a second, a group of just those two collides.
- A schedule whose last line has no line end gets no answer.
- Nor does one with a `#` inside a word, outside a comment.
- If the schedule, a time or a name is refused, no answer is printed, and the exit code is 2.

## What's only tested

- Reading the schedule, the command line and times such as `1h30m`. That includes taking in every
  line of the file, reading capacities and loads, accepting every valid request, and refusing bad
  ones, such as an unknown option or a pool that's joined twice.
- Times that are printed in units, such as `(1d2h)`, `for 1m30s` or `for the first 100y`, and the
  words "and never stop".
- How long an overload lasts, and whether that's forever.
- The order of the blamed lines, that a pool has only one of them, and that they're the same lines
  with `--pick` as without.
- That ranges come in order and are as long as they can be, that the time in their heading divides
  the new job's period, and that "Every offset is safe." is printed whenever it could be.
- The note that `check` prints during a long search, and that `--within` cuts such a search short.
- That the search ends without a crash, and how long it takes.
- That the exit code isn't 0 if the output couldn't be written.

The tests compare the searches, and both commands' whole output on random schedules, with a model
that watches the clock a second at a time. test/large.py compares the built program with other
methods on up to 60 jobs, test/pools.py and test/rare_jobs.py do so for the quick pools, and
test/long_searches.py waits for its note on hard groups and pools. test/drifting.py times groups
whose jobs share drifting periods.

## What's checked as it runs

- Overflow and indexes. A slip there stops the program.
- That no file is changed, since the limits in package.stet only allow reading.

## The code

src/timing.stet says what "running" means. src/collision.stet finds a first overlap, by turns of
src/sweep.stet and src/sieve.stet. src/folding.stet and src/existence.stet decide whether there's
one at all, and src/pattern.stet and src/placement.stet use that to place a job. src/layers.stet
merges the patterns, and src/pick.stet chooses one of the safe offsets. src/report.stet words the
answers, and src/reading.stet says what they mean to a reader, for the claims in src/main.stet.
src/families.stet does for jobs that share a period what src/folding.stet does for one. Lemmas are
in src/proofs/.

src/loads.stet says what "overloaded" means. src/overload.stet finds a first overload, either by
following the load in src/pool_sweep.stet, or by splitting the pool into groups in
src/pool_groups.stet. src/pool_folding.stet shortens a pool's cycle, src/pool_survey.stet turns a
sweep into offsets, and src/pool_placement.stet picks the members to blame.
