part of group_survey

// The spans have just the offsets below `end` at which the new job would meet all the jobs.
spec fn are_meeting_offsets(spans: [Span], end: Int, jobs: [Timing], new: NewJob) -> Bool {
  lie_before(spans, end)
    and every offset in 0..end { is_in(spans, offset) == new.meets(jobs, offset) }
}

proof fn overlap_rules_out(jobs: [Timing], new: NewJob, start: Int, time: Int, length: Int) {
  spec phase = mod(time - start, new.period)

  require phase < new.duration, length >= 1
  require every later in time..time + length { all_cover(jobs, later) }

  claim every offset in start..start + phase + length { new.meets(jobs, offset) }
}

proof fn folding_the_group(core: [Timing], jobs: [Timing], new: NewJob, offset: Int) {
  require folding.is_fold_of(core, jobs, new.period)
  claim new.meets(core, offset) == new.meets(jobs, offset)

  unfold new.meets(core, offset)
  prove every second: Second {
    mod(second.time - offset, new.period) == mod(mod(second.time, new.period) - offset, new.period)
  } by {
    modular.add_multiple(second.time - offset, -modular.div(second.time, new.period), new.period)
  }
}

proof fn folding_the_new_job(
  core: [Timing],
  core_cycle: Int,
  cycle: Period,
  new: NewJob,
  offset: Int,
) {
  require folding.all_repeat_after(core, core_cycle), modular.is_gcd(cycle, core_cycle, new.period)

  spec folded = NewJob { ..new, period: cycle }
  claim new.meets(core, offset) == folded.meets(core, mod(offset, cycle))

  prove every second: Second {
    mod(second.time - mod(offset, cycle), cycle) == mod(second.time - offset, cycle)
      and mod(second.time - offset, cycle) <= mod(second.time - offset, new.period)
  } by {
    modular.add_multiple(second.time - offset, modular.div(offset, cycle), cycle)
    modular.mod_by_divisor(second.time - offset, new.period, cycle)
  }

  prove every second: Second {
    if all_cover(core, second.time) and mod(second.time - offset, cycle) < new.duration {
      new.meets(core, offset)
    }
  } by {
    spec times = folding.cycles_to_align(second.time - offset, core_cycle, new.period, cycle)
    folding.cycles_align(second.time - offset, core_cycle, new.period, cycle)
    folding.overlap_repeats(core, core_cycle, second.time, times)
  }
}

proof fn fold_carries_over(
  core: [Timing],
  core_cycle: Int,
  cycle: Period,
  jobs: [Timing],
  new: NewJob,
) {
  spec folded = NewJob { ..new, period: cycle }

  require folding.is_fold_of(core, jobs, new.period)
  require folding.all_repeat_after(core, core_cycle), modular.is_gcd(cycle, core_cycle, new.period)

  claim every offset: Offset {
    new.meets(jobs, offset) == folded.meets(core, mod(offset, cycle))
  } by {
    folding_the_group(core, jobs, new, offset)
    folding_the_new_job(core, core_cycle, cycle, new, offset)
  }
}
