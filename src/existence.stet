// Decides whether jobs ever overlap, without asking when they first do.
import big { Integer }
import ./folding
import ./modular { div, gcd, max_modulus }
import ./sieve { Search, Sieve }
import ./sweep
import ./timing { Period, Second, Timing, all_cover, is_clear_between }

part proofs/existence

pub spec fn never_overlap(jobs: [Timing]) -> Bool {
  every second: Second { not all_cover(jobs, second.time) }
}

// Returns some second at which the jobs overlap. It's far quicker on jobs that have been folded.
// In a long search it calls `on_tick` now and then.
pub fn any_overlap(jobs: [Timing], on_tick: fn()) -> Integer? {
  claim if result is some(time) { all_cover(jobs, time.value()) } else { never_overlap(jobs) }

  if are_plainly_apart(jobs, max_modulus, on_tick) { none } else { search_one_cycle(jobs, on_tick) }
}

// A test that settles most clear groups: wrap every job around one job's period, and see
// whether they miss each other even there. It catches any two jobs that never meet, however many
// others are in the group. It's only quick on short periods, so it skips any above `longest`.
pub fn are_plainly_apart(jobs: [Timing], longest: Period, on_tick: fn()) -> Bool {
  claim if result { never_overlap(jobs) }

  for at, job in jobs {
    if job.period > longest or jobs[..at].any(earlier => earlier.period == job.period) { continue }
    if search_one_cycle(wrap_around(jobs, job.period), on_tick) is none { return true }
  }

  false
}

fn wrap_around(jobs: [Timing], period: Period) -> List<Timing> {
  claim every second: Second {
    if all_cover(jobs, second.time) { all_cover(result, second.time) }
  }

  circle = Integer.from_int(period)
  jobs.map(job => wrap_job(job, circle))
}

fn wrap_job(job: Timing, circle: Integer) -> Timing {
  claim every second: Second {
    if job.covers(second.time) { result.covers(second.time) }
  } by {
    modular.mod_by_divisor(second.time - job.offset, job.period, result.period)
  }

  Timing { ..job, period: gcd(circle, job.period) }
}

fn search_one_cycle(jobs: [Timing], on_tick: fn()) -> Integer? {
  claim if result is some(time) { all_cover(jobs, time.value()) } else { never_overlap(jobs) }

  zero = Integer.from_int(0)
  cycle = folding.common_cycle(jobs, 1)

  // A short sweep often settles it, and costs about as much as setting the sieves up would.
  reach = min(cycle.to_int() else max_modulus, max_modulus)
  swept = sweep.skip_clear_time(jobs, zero, 8 * jobs.size * jobs.size, reach)
  if timing.overlap_at(jobs, swept) { return swept }
  if swept.compare(cycle) >= 0 {
    proof one_cycle_is_enough(jobs, cycle.value())
    return none
  }

  for at in 0..jobs.size {
    invariant every index in 0..at {
      is_clear_between(timing.starting(jobs, index), 0, cycle.value())
    }

    var search = Search { goal: :any_overlap, limit: cycle }
    if Sieve.for_starts(jobs, at).run(zero, edit search, on_tick) { return search.limit }
  }

  proof timing.no_start_no_overlap(jobs, 0, cycle.value())
  none
}
