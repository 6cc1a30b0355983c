part of collision

spec fn starting(jobs: [Timing], at: Int) -> [Timing] {
  if 0 <= at < jobs.size { jobs.with_item_at(at, Timing { ..jobs[at], duration: 1 }) } else { jobs }
}

spec fn are_sieves_for_starts(sieves: [Sieve], jobs: [Timing]) -> Bool {
  sieves.size == jobs.size
    and every at, solver in sieves { is_permutation(solver.jobs, starting(jobs, at)) }
}

proof fn no_start_no_overlap(jobs: [Timing], sieves: [Sieve], from: Int, to: Int) {
  require are_sieves_for_starts(sieves, jobs), not all_cover(jobs, from)
  require every solver in sieves { is_clear_between(solver.jobs, from, to) }
  decreases max(to - from, 0)
  claim is_clear_between(jobs, from, to)

  spec last = to - 1
  if last <= from { return }
  no_start_no_overlap(jobs, sieves, from, last)
  prove not all_cover(jobs, last - 1)
  if all_cover(jobs, last) and jobs.find_where(job => not job.covers(last - 1)) is some(at) {
    if modular.mod(last - jobs[at].offset, jobs[at].period) > 0 {
      timing.phase_advances(jobs[at], last, -1)
    }

    prove all_cover(starting(jobs, at), last)
    prove all_cover(sieves[at].jobs, last)
  }
}

proof fn overlaps_are_collisions(jobs: [Timing], start: Int, end: Int) {
  require start <= end, is_clear_between(jobs, start, end)
  require every job in jobs { job.offset <= start }
  require start == 0 or any job in jobs { job.offset == start }
  claim no_collision_before(jobs, end) and all_running(jobs, end) == all_cover(jobs, end)

  timing.all_running_is_covering(jobs, end)
  prove every time in 0..end { not all_running(jobs, time) } by {
    timing.all_running_is_covering(jobs, time)
  }
}

proof fn clear_core_is_enough(core: [Timing], jobs: [Timing]) {
  require folding.is_fold_of(core, jobs, 1)
  claim if never_overlap(core) { never_collide(jobs) }

  prove every second: Second {
    if all_running(jobs, second.time) { all_cover(jobs, second.time) }
  } by {
    timing.all_running_is_covering(jobs, second.time)
  }
}
