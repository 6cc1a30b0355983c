part of collision

spec fn are_sieves_for_starts(sieves: [Sieve], jobs: [Timing]) -> Bool {
  sieves.size == jobs.size
    and every at, solver in sieves { is_permutation(solver.jobs, starting(jobs, at)) }
}

proof fn overlaps_are_collisions(jobs: [Timing], start: Int, end: Int) {
  require start <= end, is_clear_between(jobs, start, end)
  require every job in jobs { job.offset <= start }
  require start == 0 or any job in jobs { job.offset == start }
  claim no_collision_before(jobs, end) and all_running(jobs, end) == all_cover(jobs, end)

  timing.all_running_is_covering(jobs, end)
  prove every time in 0..end { not all_running(jobs, time) } by {
    timing.all_running_is_covering(jobs, time)
  }
}

proof fn clear_core_is_enough(core: [Timing], jobs: [Timing]) {
  require folding.is_fold_of(core, jobs, 1)
  claim if never_overlap(core) { never_collide(jobs) }

  prove every second: Second {
    if all_running(jobs, second.time) { all_cover(jobs, second.time) }
  } by {
    timing.all_running_is_covering(jobs, second.time)
  }
}
