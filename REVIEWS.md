# Reviews

## 2027-01-06, at 5a0bbdc

I found no wrong answer and no panic. There's one bug, and it's about speed. The times are from a
release build, with up to four runs at once on four cores.

### What I tried
- 12,000 random schedules, through `check`, `place` and `place --pick` with every kind of option,
  against a model of my own that goes a second at a time. Every answer and exit code agreed,
  including the times in units, how long an overload lasts, and the same blame with `--pick`.
- Times and loads at and past their limits, odd names, line ends and encodings, misused options, a
  schedule given twice over, a link, a folder, the program's own output as input, and a full disk.
- 700 timed runs on schedules of 3 to 40 jobs, with periods from a minute to a year. None took over
  4 seconds. Then I built harder ones, which gave the slow cases below.

### Bug: placing a yearly job in a "three of twenty" pool takes a minute and a half

    { for i in 0 1 2 3; do
        echo "job poll$i every 1m from $((i*15)) for 10"
        echo "job sync$i every 5m from ${i}m for 2m"
        echo "job day$i every 1d from $((i*6))h for 2h"
        echo "job month$i every 30d from $((i*7))d for 4h"
        echo "job year$i every 1y from $((i*90))d for 1d"
      done
      echo "pool p holds 3: $(echo {poll,sync,day,month,year}{0..3} | tr ' ' ,)"
    } | collide place - --every 1y --for 5 --join p --pick

- **Right:** `Start at second 101040 (1d4h4m).`, within seconds. The new job leaves room for "two of
  these twenty at a time", which README.md calls quick with either command. Seconds are enough: the
  program answers the same question in 4.4 s if it's made bigger. (Give each member a load of 100,
  add 81 that never stop with a load of 1, let the pool hold 381, and use `--join p:100`.)
- **Seen:** that answer after 89 to 95 s of silence. The list, without `--pick`, takes as long. With
  `holds 2` it takes 12 s, with `holds 4` 106 s, and with `holds 5` just 1 s.

The same request as 1,140 `--avoid-together` options takes 100 s. So the README's comparison with
groups is true, but neither is quick.

### For the owner to decide
The tickets, README.md or NOTES.md allow each of these, but they could hurt a user.

1. **A clear pool with round periods can take over seven minutes.** The ticket lets harder pools be
   slow, but README.md says "half a minute" for forty jobs with periods up to a month and a year.
   That holds for a month of `30d` (26 s), and not once there's one of `31d` too. Let job i, from 0
   to 39, start at second 7i and run for 10, with the periods `1m 5m 1h 1d 7d 30d 31d 1y` in turn,
   in a pool that holds 8. `check` says `clear forever` after 440 s. I stopped
   `place --every 1d --for 10m --join p` after 100 s of silence.
2. **`place` never says that it's still working.** With `a` every 2 for 1 and `b` every 1y for 364d,
   both from 0, joining their group with `--every 1y --for 1m` takes 42 s to print one range. `check`
   does better: on twelve unrelated periods it gave its note, and `--within 1000y` answered at once.
3. **`--pick` can leave no slack at all.** With the ranges `60` and `80 to 155`, it picks 60, where
   the new job touches another at each end. With `60 to 178` it also picks 60. Both are safe, and are
   what the ticket's rounding gives, but the ticket's aim was slack on both sides.
4. **Runs of one job that overlap count once.** A job `every 1h from 0 for 90m` with a load of 6 is
   `clear forever` in a pool that holds 10, though two real copies would take 12. Likewise `place`
   takes `--every 1h --for 3h` without a word.
