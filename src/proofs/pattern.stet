part of pattern

// The stretches follow one another from 0 to `end`.
pub spec fn follow_on(stretches: [Stretch], end: Int) -> Bool {
  end == (stretches.last()?.end else 0) and every at, stretch in stretches {
    stretch.start < stretch.end <= end
      and stretch.start == if at == 0 { 0 } else { stretches[at - 1].end }
  }
}

spec fn describe(stretches: [Stretch], end: Int, limit: Limit, new: NewJob) -> Bool {
  follow_on(stretches, end) and every stretch in stretches { stretch.is_right_for(limit, new) }
}

pub spec fn repeats(limit: Limit, new: NewJob, cycle: Int) -> Bool {
  every offset: Offset {
    new.breaks(limit, offset) == new.breaks(limit, mod(offset, cycle))
  }
}

pub proof fn safe_is_not_breaking(limit: Limit, new: NewJob, offset: Offset) {
  claim new.is_safe(limit, offset) != new.breaks(limit, offset)

  if limit is :group(group) {
    collision.colliding_is_overlapping(group.jobs + [new.placed_at(offset)])
  }
}

proof fn overlap_rules_out(jobs: [Timing], new: NewJob, start: Int, time: Int, length: Int) {
  spec phase = mod(time - start, new.period)

  require phase < new.duration, length >= 1
  require every later in time..time + length { all_cover(jobs, later) }

  claim every offset in start..start + phase + length { new.meets(jobs, offset) }
}

proof fn folding_the_group(core: [Timing], jobs: [Timing], new: NewJob, offset: Int) {
  require folding.is_fold_of(core, jobs, new.period)
  claim new.meets(core, offset) == new.meets(jobs, offset)

  unfold new.meets(core, offset)
  prove every second: Second {
    mod(second.time - offset, new.period) == mod(mod(second.time, new.period) - offset, new.period)
  } by {
    modular.add_multiple(second.time - offset, -modular.div(second.time, new.period), new.period)
  }
}

proof fn folding_the_new_job(
  core: [Timing],
  core_cycle: Int,
  cycle: Period,
  new: NewJob,
  offset: Int,
) {
  require folding.all_repeat_after(core, core_cycle), modular.is_gcd(cycle, core_cycle, new.period)

  spec folded = NewJob { ..new, period: cycle }
  claim new.meets(core, offset) == folded.meets(core, mod(offset, cycle))

  prove every second: Second {
    mod(second.time - mod(offset, cycle), cycle) == mod(second.time - offset, cycle)
      and mod(second.time - offset, cycle) <= mod(second.time - offset, new.period)
  } by {
    modular.add_multiple(second.time - offset, modular.div(offset, cycle), cycle)
    modular.mod_by_divisor(second.time - offset, new.period, cycle)
  }

  prove every second: Second {
    if all_cover(core, second.time) and mod(second.time - offset, cycle) < new.duration {
      new.meets(core, offset)
    }
  } by {
    spec times = folding.cycles_to_align(second.time - offset, core_cycle, new.period, cycle)
    folding.cycles_align(second.time - offset, core_cycle, new.period, cycle)
    folding.overlap_repeats(core, core_cycle, second.time, times)
  }
}

proof fn fold_carries_over(
  core: [Timing],
  core_cycle: Int,
  cycle: Period,
  jobs: [Timing],
  new: NewJob,
) {
  spec folded = NewJob { ..new, period: cycle }

  require folding.is_fold_of(core, jobs, new.period)
  require folding.all_repeat_after(core, core_cycle), modular.is_gcd(cycle, core_cycle, new.period)

  claim every offset: Offset {
    new.meets(jobs, offset) == folded.meets(core, mod(offset, cycle))
  } by {
    folding_the_group(core, jobs, new, offset)
    folding_the_new_job(core, core_cycle, cycle, new, offset)
  }
}

proof fn stretch_repeats(
  stretch: Stretch,
  cycle: Period,
  limit: Limit,
  new: NewJob,
  start: Offset,
  end: Offset,
) {
  spec phase = start % cycle

  require stretch.is_right_for(limit, new), repeats(limit, new, cycle)
  require stretch.start <= phase < stretch.end, cycle == 1 or end <= start + stretch.end - phase
  require stretch.end <= cycle

  claim every offset in start..end { new.breaks(limit, offset) != stretch.is_safe }
}
