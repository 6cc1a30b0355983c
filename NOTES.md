# Notes

## Open questions about the spec
- **Does a job run before its offset?** Taken as no: the offset is its first start, counted from a
  time zero that all jobs share, and it may be longer than the period.
- **Which groups is a new job in?** The spec doesn't say, so the command line does. If it names
  none, the new job is kept clear of every job, which is the safest reading.

## Rules that must always hold
1. When a collision is reported, every job that it names is really running then.
2. A reported collision is the earliest one, however far away it is.
3. A group that's reported clear never has all its jobs running at once.
4. A job that ends just as another starts doesn't collide with it.
5. A suggested offset, whether it's listed or picked, stays clear forever, with the existing jobs
   left where they are.
6. No safe offset is left out of the list.
7. When no offset is safe, the jobs that are named rule them all out by themselves, with each pool
   cut down to the members on its line. No line, and no member of a pool, could be left off.
8. A new job is kept clear of all that was asked for and nothing else, however `--avoid`,
   `--avoid-together` and `--join` are mixed. `--avoid-together a,b` asks only that it never runs
   while all of those jobs do.
9. At a suggested offset, the new job never runs at the same time as any job that's named after
   `--avoid`. `--avoid a,b` gives just what `--avoid a --avoid b` does.
10. `check` exits with 1 if any group collides or any pool is overloaded, wherever it's listed.
11. A pool that's called clear is never overloaded in the time that was asked about. Exactly full
    isn't overloaded, and a job that never stops counts once.
12. A reported overload is the earliest, and names just the members that are running then.
13. At a suggested offset, no joined pool is ever overloaded while the new job runs, counting the
    new job's load. An overload at any other time rules no offset out.
14. `--pick` never changes `place`'s exit code, or who is blamed.
15. A schedule with no final line end, or with a `#` inside a word outside a comment, never gets an
    answer.
16. A picked offset lies in the widest range, and keeps at least half of the middle's slack on each
    side.

## Other rules
- A job whose duration is at least its period never stops once it starts. It doesn't collide with
  itself.
- A duration of 0 is refused, since it would quietly make all of the job's groups clear.
- `check` refuses a schedule with no groups or pools, and `place` one with no jobs, in place of
  calling it clear.
- With `--within`, a group or a pool is called clear forever only if the first, quickest test shows
  that. "Clear for the first …" doesn't mean that it collides or is overloaded later.
- If `--within`, `--every` or `--for` is given twice, the last one counts.
- A group may name jobs from further down the file, but not the same job twice. A group of one job
  collides when that job first starts.
- Lines end in LF or CR LF. Any other line break in the middle of a line, such as a lone CR, is
  refused, even in a comment.
- A missing final line end is reported before any other mistake in the schedule. Only a file of no
  bytes is empty, so one with just spaces or a byte-order mark needs a line end too.
- A space or a tab separates words, and may come before a comment. A no-break space, a comma or a
  colon before a `#` doesn't make it a comment.
- A name is one word with no `#`. A job's has no comma, and a group's or a pool's no colon. Case
  matters. A group or a pool may have the same name as a job.
- A capacity or a load is written in digits alone, with no sign or unit. A comma with no member
  before or after it is refused.
- Joining a group twice changes nothing, though joining a pool twice is refused.
- `--avoid` and `--avoid-together` refuse an unknown or empty name. `--avoid-together` takes one
  name or more, and refuses a job that's named twice in one list. After `--avoid`, a repeated name
  changes nothing.
- Jobs and groups that are blamed come in order of how soon the offsets that they rule out repeat.
  In a tie, `--avoid` and `--avoid-together` come as they were typed, and then `--join`.
- `place` doesn't report collisions or overloads among the existing jobs.
- When several sets of jobs each rule out every offset, `place` names one of them. It has none to
  spare, but may not be the smallest. A pool is only blamed if the jobs and groups that were asked
  about leave an offset by themselves.
- The safe offsets repeat after the time in their heading, and may repeat sooner.
- For `--pick`, a middle that falls between two seconds is the earlier one. The time in the heading
  is taken off a middle before ties are settled, and ties are settled before it's rounded.
- `--pick` only ever rounds to an earlier place in the range. If `30 to 59` joins `0 to 2` in a
  cycle of 60, it picks 46, since 0 comes after the middle there.
