# Reviews

## 2027-01-06, at 5a0bbdc

I found no wrong answer and no panic. There's one bug, and it's about speed. The times are from a
release build, with up to four runs at once on four cores.

### What I tried
- 12,000 random schedules, through `check`, `place` and `place --pick` with every kind of option,
  against a model of my own that goes a second at a time. Every answer and exit code agreed,
  including the times in units, how long an overload lasts, and the same blame with `--pick`.
- Times and loads at and past their limits, odd names, line ends and encodings, misused options, a
  schedule given twice over, a link, a folder, the program's own output as input, and a full disk.
- 700 timed runs on schedules of 3 to 40 jobs, with periods from a minute to a year. None took over
  4 seconds. Then I built harder ones, which gave the slow cases below.

### Bug: placing a yearly job in a "three of twenty" pool takes a minute and a half

    { for i in 0 1 2 3; do
        echo "job poll$i every 1m from $((i*15)) for 10"
        echo "job sync$i every 5m from ${i}m for 2m"
        echo "job day$i every 1d from $((i*6))h for 2h"
        echo "job month$i every 30d from $((i*7))d for 4h"
        echo "job year$i every 1y from $((i*90))d for 1d"
      done
      echo "pool p holds 3: $(echo {poll,sync,day,month,year}{0..3} | tr ' ' ,)"
    } | collide place - --every 1y --for 5 --join p --pick

- **Right:** `Start at second 101040 (1d4h4m).`, within seconds. The new job leaves room for "two of
  these twenty at a time", which README.md calls quick with either command. Seconds are enough: the
  program answers the same question in 4.4 s if it's made bigger. (Give each member a load of 100,
  add 81 that never stop with a load of 1, let the pool hold 381, and use `--join p:100`.)
- **Seen:** that answer after 89 to 95 s of silence. The list, without `--pick`, takes as long. With
  `holds 2` it takes 12 s, with `holds 4` 106 s, and with `holds 5` just 1 s.

The same request as 1,140 `--avoid-together` options takes 100 s. So the README's comparison with
groups is true, but neither is quick.

### For the owner to decide
The tickets, README.md or NOTES.md allow each of these, but they could hurt a user.

1. **A clear pool with round periods can take over seven minutes.** The ticket lets harder pools be
   slow, but README.md says "half a minute" for forty jobs with periods up to a month and a year.
   That holds for a month of `30d` (26 s), and not once there's one of `31d` too. Let job i, from 0
   to 39, start at second 7i and run for 10, with the periods `1m 5m 1h 1d 7d 30d 31d 1y` in turn,
   in a pool that holds 8. `check` says `clear forever` after 440 s. I stopped
   `place --every 1d --for 10m --join p` after 100 s of silence.
2. **`place` never says that it's still working.** With `a` every 2 for 1 and `b` every 1y for 364d,
   both from 0, joining their group with `--every 1y --for 1m` takes 42 s to print one range. `check`
   does better: on twelve unrelated periods it gave its note, and `--within 1000y` answered at once.
3. **`--pick` can leave no slack at all.** With the ranges `60` and `80 to 155`, it picks 60, where
   the new job touches another at each end. With `60 to 178` it also picks 60. Both are safe, and are
   what the ticket's rounding gives, but the ticket's aim was slack on both sides.
4. **Runs of one job that overlap count once.** A job `every 1h from 0 for 90m` with a load of 6 is
   `clear forever` in a pool that holds 10, though two real copies would take 12. Likewise `place`
   takes `--every 1h --for 3h` without a word.

## 2027-01-06, a second review, at 596e513

I found no wrong answer and no panic. There's one more bug, also about speed. The times are from a
release build, with up to four runs at once on four cores.

### What I tried
- 4,000 small schedules that I solved a second at a time, and then stretched and shifted to times of
  up to 10^18, with loads of up to 10^9. `check`'s whole output agreed, as did `place` at the edges
  of its ranges, and every pick was safe.
- 1,260 timed runs with an overlap planted at a known second: groups of 8 to 36 jobs with periods in
  whole minutes, and pools of 3 to 7 with periods from 10 seconds to a year. None took over 3
  seconds, and `check` never missed the overlap or named a later one.
- Pools of up to 100 that hold nearly all their members, which took 5 s at most. Blaming 288 jobs
  that fill a day took 0.2 s, and 1,440 took 22 s.
- `--within` at the very second of a collision or an overload, names that look like keywords,
  options or loads, and files cut short.
- 1,200 placements in groups where pairs of jobs share an odd period. Four took over 3 seconds, and
  I built the bug's inputs from those. So it's rare, even among such groups.

### Bug: a small group can take minutes when pairs of its jobs share a drifting period

    pairs() {  # two jobs for each period, ten minutes apart
      length=$1; shift
      for period; do
        echo "job x$period every $period from 0 for $length"
        echo "job y$period every $period from 10m for $length"
      done
    }
    grouped() { awk '{ print; names = names " " $2 } END { print "group g:" names }'; }

    { echo "job a every 1d from 0 for 2h"
      echo "job b every 15h from 0 for 1h"
      pairs 30m 1d1s 23h59m59s 12h1s
    } | grouped | collide place - --every 10h --for 10m --join g

- **Right:** the one range `3600 to 35400`, repeating every 36000, within seconds. The three odd
  periods share no factor with each other or the rest, so the answer is the same as for `a` and `b`
  alone. The program gives it in 0.003 s if each pair is written as the one job that it amounts to,
  `from 10m for 20m`. None of README.md's slow cases fits: this group first overlaps at second 600,
  and all its overlaps fall in one hour of the new job's period.
- **Seen:** nothing in 420 s, when I stopped it. With six jobs, by `pairs 4h 7d1s 6d23h59m59s`, that
  same answer comes after 58 s of silence. It takes as long if those six are a pool that holds 6.

`check` does the same on a clear group:

    { echo "job a every 1d from 2h30m for 3h"
      echo "job b every 15h from 1h for 3h"
      echo "job c every 10h from 30m for 1h"
      pairs 30m 1d1s 23h59m59s 12h1s
    } | grouped | collide check -

- **Right:** `g: clear forever`, within seconds. `a`, `b` and `c` repeat every five days and never
  all run at once, as the program says in 0.003 s of those three alone.
- **Seen:** the note that it's still searching, and no answer in 540 s, when I stopped it. With
  seven jobs, by `pairs 4h 7d1s 6d23h59m59s`, the right answer takes 25 s.

### For the owner to decide
The tickets, README.md or NOTES.md allow each of these, but they could hurt a user.

1. **A damaged pool line can be called clear, with no warning.** Let `a` and `b` overlap.
   `pool p holds 10: a 6, b 5` is overloaded, but if the file is cut just after `b`, with no line
   end, it's `clear forever` and the exit code is 0. So is `pool p holds 1: a#1, b`, where a comment
   starts in the middle of a word. So is `pool p holds 1: 2 1`, with the comma forgotten between two
   overlapping jobs named `2` and `1`.
2. **A time that's cut short is read as seconds.** If `job a every 1h from 0 for 45m` ends the file
   and loses its `m`, then `place --every 1h --for 10m --pick` suggests 25m, in the middle of the
   real run. Nothing remarks on the missing line end.
3. **One more member can take a pool from 0.04 s to 389 s.** In a pool that holds 2, put `rotate` and
   `renew` from examples/ops.txt, and for each i from 0 to 37, a job `every 1m from i for 1`. `check`
   finds the overload at 236y260d at once. Add i = 38, and the same answer takes 389 s. README.md
   gives the limit as 10,000 groups, but a user can't easily tell that "two of these 41" is past it.
