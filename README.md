# collide

collide is a command for people who run many repeating jobs, some of which mustn't run together. It
finds when a group of jobs will first all run at once, or first overload a resource that they share,
however far away that is, or it shows that they never will. For a new job, it lists the start
offsets that stay clear forever, or picks one of them, or names the jobs that leave none.

## A first example

Build the program in this folder. That proves its claims and runs its tests, so it takes a few
minutes the first time.

    $ stet release -o out/collide

A schedule lists the jobs, and the groups of them that must never all run at once:

    $ cat examples/ops.txt
    job backup   every 1d    from 2h   for 45m
    job compact  every 6h    from 3h   for 1h
    job sync     every 15m   from 0    for 90
    job report   every 7d    from 26h  for 20m
    job rotate   every 1d    from 0    for 1
    job renew    every 1d1s  from 1    for 1

    group disk: backup compact
    group database: backup sync report
    group keys: rotate renew

`check` says when each group first collides:

    $ out/collide check examples/ops.txt
    disk: clear forever
    database: backup + sync + report collide at second 93600 (1d2h), for 1m30s
    keys: rotate + renew collide at second 7464960000 (236y260d), for 1s

`place` finds room for a new job. This one runs for ten minutes every hour, and has to stay clear of
`backup` and `sync`:

    $ out/collide place examples/ops.txt --every 1h --for 10m --avoid backup,sync
    Safe offsets in seconds, repeating every 3600 (1h):
      2790 to 3000 (46m30s to 50m)

So it can start at any time from 46m30s to 50m past the hour, and will never meet either of them.

## The schedule

    job backup   every 1d   from 2h  for 45m    # period, first start, duration
    job compact  every 6h   from 3h  for 1h
    group disk: backup compact                  # these must never all run at once
    pool db holds 10: backup 6, compact         # these share a resource, such as 10 connections

A time is whole seconds, up to 10^18, written as `5400`, `90m` or `1h30m`. The units are `y` (365
days), `d`, `h`, `m` and `s`. Offsets and answers count from a time zero of your choice, which all
the jobs share. A job never runs before its offset, which may be longer than its period. A job that
ends just as another starts doesn't collide with it. The file is only ever read, and `-` stands for
standard input.

A `#` starts a comment at the start of a line or after white space. Outside a comment, any other `#`
is refused.

Every line has to end in LF or CR LF, even the last. A schedule that stops in the middle of a line
is refused, since it may have been cut short. A cut exactly between two lines can't be noticed.

A pool lists its members with commas between them. Each is a job and its load, which is 1 if it's
left out. The pool is overloaded at any second when its running members' loads add up to more than
it holds. Exactly full is fine, and a job that never stops counts once. Capacities and loads are
whole numbers from 1 to 1000000000, and a member may be heavier than its pool. A job may be in
several groups and pools, but no two groups or pools may have the same name.

## Checking the groups and pools

`check` prints a line for each group and pool, in the file's order. A group's line gives the first
second at which all its jobs are running, and how long that lasts.

    $ out/collide check examples/pools.txt
    db: load 11 of 10 at second 93600 (1d2h), for at least 1m30s, from backup + sync + report
    disk: clear forever
    net: clear forever

A pool's line gives its earliest overloaded second, and names every member that's running then. "For
at least" is how long those runs keep it overloaded by themselves, counting no later start. If the
ones that never stop are enough, the line says `forever`.

With `--within 100y`, only collisions and overloads in the first hundred years count.

## Placing a new job

`place` takes the new job's period after `--every` and its duration after `--for`. It lists the safe
offsets as ranges, and both ends of a range are safe. These options say what the job has to stay
clear of, and can be repeated and mixed:

| Option | The new job must never run |
|-|-|
| `--avoid backup` | while backup does |
| `--avoid backup,sync` | while either of them does, just as with `--avoid backup --avoid sync` |
| `--avoid-together backup,sync` | while both of them do, though it may overlap one alone |
| `--join database` | while all of that group's jobs do |
| `--join db:3` | while that pool is overloaded, counting a load of 3 for the new job |
| `--join db` | the same, with a load of 1 |
| none | while any job does |

A pool's overloads at other times don't matter. A pool can be joined only once, with a load that it
could hold, and a group takes no load.

When no offset is safe, a job from `--avoid` is blamed on a line of its own. The jobs of one
`--avoid-together`, or of a joined group, share a line, as in `backup + sync`. Pools come last, in
the order joined, each with only the members that it takes:

    $ out/collide place examples/ops.txt --every 1h --for 10m
    No offset is safe. They're all ruled out by:
      compact

    $ out/collide place examples/pools.txt --every 1h --for 45m --join db
    No offset is safe. They're all ruled out by:
      db: backup, report

The exit code is 0 if every group and pool is clear or some offset is safe, 1 if not, and 2 for a
mistake in the schedule or the command. It's 101 if the answer couldn't be written.

## Picking one offset

With `--pick`, `place` prints one line in place of the heading and the list. It works with any of
the options above, or with none.

    $ out/collide place examples/ops.txt --every 1h --for 10m --avoid backup,sync --pick
    Start at second 2880 (48m).

That's the middle of the widest range, so that the new job has slack on both sides, and it's usually
rounded down to a whole minute. The offsets repeat, so a range that reaches the last second before
the time in the heading counts as one with a range that starts at 0. A middle at or past that time
has it taken off. If ranges are equally wide, the earliest middle wins.

The middle is rounded only if that minute is in the range, and is no further from the middle than
from the range's first offset. Otherwise it's printed to the second. So `110 to 150` gives 120, and
`111 to 149` gives 130. A range that's four minutes wide always gets a whole minute.

If every offset is safe, the line is `Start at second 0 (0s).` If none is, `--pick` changes nothing.

## How long it takes

The program never guesses or gives up, so a hard schedule gets a late answer and not a wrong one.

**These are quick,** and usually take from a moment to a few seconds:

- Groups of dozens of jobs whose periods are round minutes, hours or days.
- Small groups with a drifting period, such as `1d1s`, even if they won't collide for centuries.
- Pools of forty jobs whose periods divide a week and are at least a minute, whatever they hold.
- Pools with other periods that have at most 15 members, or at most this many with a load of 1 each.
  For `place`, take the new job's load off what the pool holds.

  | The pool holds | 1 | 2 | 3 | 4 | 5 |
  |-|-|-|-|-|-|
  | Its members | 100 | 40 | 23 | 18 | 16 |

**These may take minutes, or longer than you can wait:**

- A larger pool whose jobs take years to repeat together. The change is sudden: with two drifting
  jobs in it, "two of 40" takes 0.04 seconds, and "two of 41" takes minutes. Forty jobs with periods
  up to `30d` and `1y` can take half a minute, and many minutes if `31d` is among them too.
- A group or a pool with several unrelated or drifting periods, whose first collision is millions of
  years away.
- Placing a rare job, such as a yearly one, beside jobs that overlap millions of times in its
  period. They do if one runs every few seconds, or many run most of the time. `--pick` is no
  quicker than the list.

**If `check` is slow,** it says after three seconds how much time it has found clear. Run it again
with `--within` and the time that you care about, such as `--within 1y`. `place` has no such note or
limit. With either command, it helps to give jobs periods that divide a week, or to ask about fewer
of them.

## What's proved

Apart from two refusals below, the proofs start from the schedule and the options once they've been
read, and end at the printed lines and the exit code. They hold for any jobs and any distance in
time, whenever the command gives an answer. Of the times in a line, only those in plain seconds are
proved: in `2880 (48m)`, that's the 2880.

A job that runs for its whole period or longer is taken never to stop. It counts once in a pool, and
doesn't collide with itself. That goes for the new job too.

For `check`:

- Each group and each pool gets one line, under its own name.
- The second printed for a collision is the first at which all the jobs on its line are running.
- The second printed for an overload is the first at which the pool is overloaded. The line names
  just the members that are running then, in the pool's order, and gives their total.
- A group or a pool that's called clear forever really is. One that's called clear for a while is
  clear for all of `--within`.
- The exit code is 1 if any group collides or any pool is overloaded in the time that you asked
  about, and otherwise 0.

For `place`:

- The answer takes in every `--avoid`, `--avoid-together` and `--join`, and nothing else. With none
  of them, it takes in every job.
- At a printed offset, the new job never runs at the same time as any job that's named after
  `--avoid`, however the names are split between commas and options.
- At a printed offset, no joined pool is ever overloaded while the new job runs, counting its load.
- Every printed offset stays clear forever, with the other jobs where they are. That includes both
  ends of a range, and its repeats after the time in the heading, up to 10^18 seconds. No safe
  offset is left out of the list.
- With `--pick`, if any offset is safe, there's one line, and its offset stays clear forever too.
  It's 0 if every offset is safe. Otherwise it's the middle of the widest range, and the earliest
  middle wins a tie. It's rounded down to a whole minute just when the rule above allows.
- A picked offset lies in the widest range, and keeps at least half of the middle's slack on each
  side.
- "Every offset is safe." is printed only when that's so.
- When no offset is safe, only jobs, groups and pools that you asked about are blamed. A pool's line
  has only its own members, in its order.
- What's blamed rules out every offset by itself, counting only the members that each pool's line
  names. It wouldn't if any line, or any of those members, were left off.
- The exit code is 0 if some offset is safe, and otherwise 1, with or without `--pick`.

For both:

- The names in a group or a pool stand for the schedule's jobs of those names.
- No group collides at the second at which one of its jobs stops running. Two jobs whose runs at
  most touch keep any group that they're both in clear, whatever their periods. If two jobs' runs
  ever share a second, a group of just those two collides.
- A schedule whose last line has no line end gets no answer.
- Nor does one with a `#` inside a word, outside a comment.
- If the schedule, a time or a name is refused, no answer is printed, and the exit code is 2.

## What's only tested

No proof covers these, so they rest on the tests:

- Reading the schedule, the command line and times such as `1h30m`. That includes taking in every
  line of the file, reading capacities and loads, accepting every valid request, and refusing bad
  ones, such as an unknown option or a pool that's joined twice.
- Times that are printed in units, such as `(1d2h)`, `for 1m30s` or `for the first 100y`, and the
  words "and never stop".
- How long an overload lasts, and whether that's forever.
- The order of the blamed lines, that a pool has only one of them, and that they're the same lines
  with `--pick` as without.
- That ranges come in order and are as long as they can be, that the time in their heading divides
  the new job's period, and that "Every offset is safe." is printed whenever it could be.
- The note that `check` prints during a long search, and that `--within` cuts such a search short.
- That the search ends without a crash, and how long it takes.
- That the exit code isn't 0 if the output couldn't be written.

The tests compare the searches, and both commands' whole output on random schedules, with a model
that watches the clock a second at a time. test/large.py compares the built program with other
methods on up to 60 jobs, test/pools.py and test/rare_jobs.py do so for the quick pools, and
test/long_searches.py waits for its note on hard groups and pools. test/drifting.py times groups
whose jobs share drifting periods.

## What's checked as it runs

An overflow or a bad index would stop the program, and not give a wrong answer. No file can be
changed, since the limits in package.stet only allow reading.

## The code

The code is in src/. To follow a command, start at main.stet, which reads the command line and the
file, and go on to check_command.stet or place_command.stet.

| Job | Modules |
|-|-|
| Reading the input | `schedule` reads the file and `seconds` reads times. `avoid` and `joining` turn the options of `place` into the groups and pools of `constraint`. |
| Saying what the words mean | `timing` defines "running", `loads` "overloaded" and `new_job` "safe". `reading` says what the printed lines mean to a reader. |
| Checking a group | `collision` finds the first one, by turns of `sweep` and `sieve`. `clearing` shows that there's none, with `existence`, once `folding` and `families` have shrunk the group. |
| Checking a pool | `overload` finds the first one, by following the load in `pool_sweep`, or by splitting the pool in `pool_groups`. `pool_folding` shortens its cycle. |
| Placing a job | `placement` makes an `obstacle` of each group or pool. That holds each `pattern` of ruled-out offsets that `group_survey` or `pool_survey` finds. `layers` walks through what's left, `pick` chooses one offset, and `blame` names the culprits if there's none. |
| Answering | `verdict` is what a check found, `report` words the answers, and `outcome` gives the exit code. |
| Arithmetic | `modular` works with remainders, and `spans` with runs of offsets. |

src/specs/ says what the two commands and `--pick` have to give, and src/proofs/ has the lemmas.

A module's tests are beside it, and the commands' tests are worked examples. src/whole_output.tests
compares both commands with the model in src/model.tests. The scripts in test/ run the built
program, and share test/helpers.py. To check a change, run `stet prove --thorough` and then
`stet test --thorough --scripts`.

The spec functions, the model and the answers that the scripts work out may look like copies of the
code. They're what checks it, so keep them independent of it.
