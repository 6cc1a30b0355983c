part of collision

spec fn are_sieves_for_starts(sieves: [Sieve], jobs: [Timing]) -> Bool {
  sieves.size == jobs.size
    and every at, solver in sieves { is_permutation(solver.jobs, starting(jobs, at)) }
}

proof fn overlaps_are_collisions(jobs: [Timing], start: Int, end: Int) {
  require start <= end, is_clear_between(jobs, start, end)
  require every job in jobs { job.offset <= start }
  require start == 0 or any job in jobs { job.offset == start }
  claim no_collision_before(jobs, end) and all_running(jobs, end) == all_cover(jobs, end)

  timing.all_running_is_covering(jobs, end)
}

pub spec fn product_of_periods(jobs: [Timing]) -> Int {
  if jobs.size == 0 { 1 } else { product_of_periods(jobs[1..]) * jobs[0].period }
}

pub proof fn product_is_a_cycle(jobs: [Timing]) {
  claim product_of_periods(jobs) >= 1 and folding.all_repeat_after(jobs, product_of_periods(jobs))

  if jobs.size == 0 { return }
  product_is_a_cycle(jobs[1..])
}

// An overlap comes round again after every job has started.
pub proof fn colliding_is_overlapping(jobs: [Timing]) {
  claim never_collide(jobs) == never_overlap(jobs)

  spec cycle = product_of_periods(jobs)
  product_is_a_cycle(jobs)

  prove every second: Second {
    if all_cover(jobs, second.time) { not never_collide(jobs) }
  } by {
    spec times = max(modular.max_modulus - second.time, 0)
    spec later = Second { time: second.time + times * cycle }
    folding.overlap_repeats(jobs, cycle, second.time, times)
    timing.all_running_is_covering(jobs, later.time)
  }
}

// Runs that aren't apart are both under way as the later one starts.
proof fn shared_second_is_a_collision(first: Timing, first_run: Run, next: Timing, next_run: Run) {
  require first_run.number >= 0, next_run.number >= 0
  claim are_runs_apart(first, first_run, next, next_run) or not never_collide([first, next])

  if are_runs_apart(first, first_run, next, next_run) { return }
  spec first_start = first.offset + first_run.number * first.period
  spec shared = Second { time: max(first_start, next.offset + next_run.number * next.period) }
  prove first.is_in_run(first_run, shared.time) and next.is_in_run(next_run, shared.time)
  prove all_running([first, next], shared.time)
}
