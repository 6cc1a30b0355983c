part of existence

proof fn one_cycle_is_enough(jobs: [Timing], cycle: Int) {
  require cycle > 0, folding.all_repeat_after(jobs, cycle), is_clear_between(jobs, 0, cycle)
  claim never_overlap(jobs)

  prove every second: Second { not all_cover(jobs, second.time) } by {
    folding.overlap_repeats(jobs, cycle, second.time, -div(second.time, cycle))
  }
}
