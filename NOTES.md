# Notes

## Rules that must always hold
1. A reported collision or overload is the earliest one, however far away it is. A collision names
   only jobs that are really running then, and an overload names just the members that are.
2. In the time that was asked about, a group that's called clear never has all its jobs running at
   once, and a pool that's called clear is never overloaded. Exactly full isn't overloaded, and a
   job that never stops counts once.
3. A job that ends just as another starts doesn't collide with it.
4. A suggested offset, whether it's listed or picked, stays clear forever, with the existing jobs
   left where they are. However the options are mixed, the new job never runs:
   - while any job that's named after `--avoid` does, alone or in a list
   - while all the jobs of an `--avoid-together`, or of a joined group, do
   - while a joined pool is overloaded, counting the new job's load.
5. Nothing else rules an offset out, not even an overload at another time, and no safe offset is
   left out of the list.
6. A picked offset lies in the widest range, and keeps at least half of the middle's slack on each
   side.
7. When no offset is safe, the jobs that are named rule them all out by themselves, with each pool
   cut down to the members on its line. No line, and no member of a pool, could be left off. The
   same jobs are named with `--pick` as without.
8. `check` exits with 1 if any group collides or any pool is overloaded, wherever it's listed.
   `place` exits with 1 just when no offset is safe, with or without `--pick`.
9. A schedule with no final line end, or with a `#` inside a word outside a comment, never gets an
   answer.

## Other rules

### The schedule
- A duration of 0 is refused, since it would quietly make all of the job's groups clear.
- A group may name jobs from further down the file, but not the same job twice. A group of one job
  collides when that job first starts.
- A line break other than LF or CR LF in the middle of a line, such as a lone CR, is refused, even
  in a comment.
- A missing final line end is reported before any other mistake in the schedule. Only a file of no
  bytes is empty, so one with just spaces or a byte-order mark needs a line end too.
- A space or a tab separates words, and may come before a comment. A no-break space, a comma or a
  colon before a `#` doesn't make it a comment.
- A name is one word with no `#`. A job's has no comma, and a group's or a pool's no colon. Case
  matters. A group or a pool may have the same name as a job.
- A capacity or a load is written in digits alone, with no sign or unit. A comma with no member
  before or after it is refused.

### The command line
- `check` refuses a schedule with no groups or pools, and `place` one with no jobs, in place of
  calling it clear.
- If `--within`, `--every` or `--for` is given twice, the last one counts.
- Joining a group twice is the same as joining it once.
- `--avoid` and `--avoid-together` refuse an unknown or empty name. `--avoid-together` takes one
  name or more, and refuses a job that's named twice in one list. `--avoid` accepts a repeated name.

### The answers
- With `--within`, a group or a pool is called clear forever only if the first, quickest test shows
  that. "Clear for the first …" doesn't mean that it collides or is overloaded later.
- `place` doesn't report collisions or overloads among the existing jobs.
- The safe offsets repeat after the time in their heading, and may repeat sooner.
- When several sets of jobs each rule out every offset, the one that `place` names may not be the
  smallest. A pool is only blamed if the jobs and groups that were asked about leave an offset by
  themselves.
- Jobs and groups that are blamed come in order of how soon the offsets that they rule out repeat.
  In a tie, `--avoid` and `--avoid-together` come as they were typed, and then `--join`.
- For `--pick`, a middle that falls between two seconds is the earlier one. The time in the heading
  is taken off a middle before ties are settled, and ties are settled before it's rounded.
- `--pick` only ever rounds to an earlier place in the range. If `30 to 59` joins `0 to 2` in a
  cycle of 60, it picks 46, since 0 comes after the middle there.
