part of pattern

// The stretches follow one another from 0 to `end`.
pub spec fn follow_on(stretches: [Stretch], end: Int) -> Bool {
  end == (stretches.last()?.end else 0) and every at, stretch in stretches {
    stretch.start < stretch.end <= end
      and stretch.start == if at == 0 { 0 } else { stretches[at - 1].end }
  }
}

pub proof fn some_stretch_has(stretches: [Stretch], end: Int, point: Int) {
  require follow_on(stretches, end), 0 <= point < end
  claim any stretch in stretches { stretch.start <= point < stretch.end }

  spec last = stretches[stretches.size - 1]
  if point < last.start {
    some_stretch_has(stretches[..stretches.size - 1], last.start, point)
  }
}

spec fn describe(stretches: [Stretch], end: Int, limit: Limit, new: NewJob) -> Bool {
  follow_on(stretches, end) and every stretch in stretches { stretch.is_right_for(limit, new) }
}

pub spec fn repeats(limit: Limit, new: NewJob, cycle: Int) -> Bool {
  every offset: Offset {
    new.breaks(limit, offset) == new.breaks(limit, mod(offset, cycle))
  }
}

proof fn overlap_rules_out(jobs: [Timing], new: NewJob, start: Int, time: Int, length: Int) {
  spec phase = mod(time - start, new.period)

  require phase < new.duration, length >= 1
  require every later in time..time + length { all_cover(jobs, later) }

  claim every offset in start..start + phase + length { new.meets(jobs, offset) }
}

proof fn folding_the_group(core: [Timing], jobs: [Timing], new: NewJob, offset: Int) {
  require folding.is_fold_of(core, jobs, new.period)
  claim new.meets(core, offset) == new.meets(jobs, offset)

  unfold new.meets(core, offset)
  prove every second: Second {
    mod(second.time - offset, new.period) == mod(mod(second.time, new.period) - offset, new.period)
  } by {
    modular.add_multiple(second.time - offset, -modular.div(second.time, new.period), new.period)
  }
}

proof fn folding_the_new_job(
  core: [Timing],
  core_cycle: Int,
  cycle: Period,
  new: NewJob,
  offset: Int,
) {
  require folding.all_repeat_after(core, core_cycle), modular.is_gcd(cycle, core_cycle, new.period)

  spec folded = NewJob { ..new, period: cycle }
  claim new.meets(core, offset) == folded.meets(core, mod(offset, cycle))

  prove every second: Second {
    mod(second.time - mod(offset, cycle), cycle) == mod(second.time - offset, cycle)
      and mod(second.time - offset, cycle) <= mod(second.time - offset, new.period)
  } by {
    modular.add_multiple(second.time - offset, modular.div(offset, cycle), cycle)
    modular.mod_by_divisor(second.time - offset, new.period, cycle)
  }

  prove every second: Second {
    if all_cover(core, second.time) and mod(second.time - offset, cycle) < new.duration {
      new.meets(core, offset)
    }
  } by {
    spec times = folding.cycles_to_align(second.time - offset, core_cycle, new.period, cycle)
    folding.cycles_align(second.time - offset, core_cycle, new.period, cycle)
    folding.overlap_repeats(core, core_cycle, second.time, times)
  }
}

proof fn fold_carries_over(
  core: [Timing],
  core_cycle: Int,
  cycle: Period,
  jobs: [Timing],
  new: NewJob,
) {
  spec folded = NewJob { ..new, period: cycle }

  require folding.is_fold_of(core, jobs, new.period)
  require folding.all_repeat_after(core, core_cycle), modular.is_gcd(cycle, core_cycle, new.period)

  claim every offset: Offset {
    new.meets(jobs, offset) == folded.meets(core, mod(offset, cycle))
  } by {
    folding_the_group(core, jobs, new, offset)
    folding_the_new_job(core, core_cycle, cycle, new, offset)
  }
}

proof fn folding_the_pool(core: [Member], members: [Member], room: Int, new: NewJob, offset: Int) {
  require pool_folding.is_fold_of(core, members, new.period)
  claim new.overloads(core, room, offset) == new.overloads(members, room, offset)

  unfold new.overloads(core, room, offset)
  prove every second: Second {
    mod(second.time - offset, new.period) == mod(mod(second.time, new.period) - offset, new.period)
  } by {
    modular.add_multiple(second.time - offset, -modular.div(second.time, new.period), new.period)
  }
}

proof fn folding_the_new_job_in_a_pool(
  core: [Member],
  room: Int,
  core_cycle: Int,
  cycle: Period,
  new: NewJob,
  offset: Int,
) {
  require loads.all_repeat_after(core, core_cycle), modular.is_gcd(cycle, core_cycle, new.period)

  spec folded = NewJob { ..new, period: cycle }
  claim new.overloads(core, room, offset) == folded.overloads(core, room, mod(offset, cycle))

  prove every second: Second {
    mod(second.time - mod(offset, cycle), cycle) == mod(second.time - offset, cycle)
      and mod(second.time - offset, cycle) <= mod(second.time - offset, new.period)
  } by {
    modular.add_multiple(second.time - offset, modular.div(offset, cycle), cycle)
    modular.mod_by_divisor(second.time - offset, new.period, cycle)
  }

  prove every second: Second {
    if steady_load(core, second.time) > room and mod(second.time - offset, cycle) < new.duration {
      new.overloads(core, room, offset)
    }
  } by {
    spec times = folding.cycles_to_align(second.time - offset, core_cycle, new.period, cycle)
    folding.cycles_align(second.time - offset, core_cycle, new.period, cycle)
    loads.load_repeats(core, core_cycle, second.time, times)
  }
}
