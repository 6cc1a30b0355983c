part of folding

pub proof fn overlap_repeats(jobs: [Timing], cycle: Int, time: Int, times: Int) {
  require all_repeat_after(jobs, cycle), all_cover(jobs, time)
  claim all_cover(jobs, time + times * cycle)

  prove every job in jobs { job.covers(time + times * cycle) } by {
    modular.add_multiple_of_multiple(time - job.offset, cycle, times, job.period)
  }
}

// How many cycles to wait until a phase has dropped to its remainder by `divisor`.
pub spec fn cycles_to_align(phase: Int, cycle: Int, period: Int, divisor: Int) -> Int {
  -div(phase, divisor) * modular.bezout(cycle, period).0
}

// The heart of the Chinese remainder theorem.
pub proof fn cycles_align(phase: Int, cycle: Int, period: Int, divisor: Int) {
  require period > 0, modular.is_gcd(divisor, cycle, period)
  claim mod(phase + cycles_to_align(phase, cycle, period, divisor) * cycle, period)
    == mod(phase, divisor)

  spec (x, y) = modular.bezout(cycle, period)
  modular.add_multiple(mod(phase, divisor), div(phase, divisor) * y, period)
}

proof fn fold_one(
  jobs: [Timing],
  at: Int,
  shorter: Timing,
  next: [Timing],
  cycle: Int,
  other_period: Int,
) {
  require 0 <= at < jobs.size

  spec others = jobs.without(at)

  require all_repeat_after(others, cycle)
  require other_period > 0, mod(cycle, other_period) == 0

  spec job = jobs[at]

  require modular.is_gcd(shorter.period, cycle, job.period)
  require shorter.offset == job.offset, shorter.duration == job.duration
  require next == if job.duration < shorter.period { others + [shorter] } else { others }

  claim is_fold_of(next, jobs, other_period)

  prove every second: Second {
    if all_cover(jobs, second.time) { all_cover(next, second.time) }
  } by {
    modular.mod_by_divisor(second.time - job.offset, job.period, shorter.period)
  }

  prove every second: Second {
    if all_cover(next, second.time) { overlap_in_step(jobs, second.time, other_period) }
  } by {
    spec times = cycles_to_align(second.time - job.offset, cycle, job.period, shorter.period)
    cycles_align(second.time - job.offset, cycle, job.period, shorter.period)
    overlap_repeats(others, cycle, second.time, times)
    modular.add_multiple_of_multiple(second.time, cycle, times, other_period)
  }
}
