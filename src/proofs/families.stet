part of families

spec fn is_ruled_out(stretches: [Stretch], point: Int) -> Bool {
  any stretch in stretches { not stretch.is_safe and stretch.start <= point < stretch.end }
}

proof fn stretches_are_in_order(stretches: [Stretch], end: Int) {
  require follow_on(stretches, end)
  claim every at, stretch in stretches {
    every earlier in 0..at { stretches[earlier].end <= stretch.start }
  }

  if stretches.size == 0 { return }
  stretches_are_in_order(stretches[..stretches.size - 1], stretches[stretches.size - 1].start)
}

// A group is a pool that holds all its jobs but one.
proof fn overlaps_are_overloads(jobs: [Timing], members: [Member], probe: NewJob, time: Int) {
  require members.size == jobs.size, probe.duration == 1
  require every at, member in members { member.load == 1 and member.job == jobs[at] }

  spec offset = mod(time, probe.period)
  claim overlap_in_step(jobs, time, probe.period) == probe.overloads(members, jobs.size - 1, offset)

  prove every second: Second {
    (steady_load(members, second.time) > jobs.size - 1) == all_cover(jobs, second.time)
      and (mod(second.time - offset, probe.period) < 1)
        == (mod(second.time, probe.period) == offset)
  }
}

proof fn whole_cycles_change_nothing(jobs: [Timing], cycle: Int) {
  require cycle > 0, all_repeat_after(jobs, cycle)
  claim every second: Second {
    overlap_in_step(jobs, second.time, cycle) == all_cover(jobs, second.time)
  } by {
    prove every other: Second {
      if all_cover(jobs, other.time) and mod(other.time, cycle) == mod(second.time, cycle) {
        all_cover(jobs, second.time)
      }
    } by {
      spec times = modular.div(second.time, cycle) - modular.div(other.time, cycle)
      folding.overlap_repeats(jobs, cycle, other.time, times)
    }
  }
}

// Whole cycles of the other jobs bring the family to any second that's in step with this one.
proof fn families_align(
  family: [Timing],
  cycle: Int,
  others: [Timing],
  other_cycle: Int,
  shared: Int,
  other_period: Int,
) {
  require cycle > 0, all_repeat_after(family, cycle), all_repeat_after(others, other_cycle)
  require other_period > 0, mod(other_cycle, other_period) == 0
  require modular.is_gcd(shared, other_cycle, cycle)
  claim every second: Second {
    if all_cover(others, second.time) and overlap_in_step(family, second.time, shared) {
      overlap_in_step(others + family, second.time, other_period)
    }
  } by {
    prove every met: Second {
      if all_cover(family, met.time) and mod(met.time, shared) == mod(second.time, shared) {
        overlap_in_step(others + family, second.time, other_period)
      }
    } by {
      spec apart = second.time - met.time
      modular.add_multiple(
        0,
        modular.div(second.time, shared) - modular.div(met.time, shared),
        shared,
      )

      spec times = folding.cycles_to_align(apart, other_cycle, cycle, shared)
      spec both = Second { time: second.time + times * other_cycle }
      folding.cycles_align(apart, other_cycle, cycle, shared)
      folding.overlap_repeats(family, cycle, met.time, modular.div(both.time - met.time, cycle))
      folding.overlap_repeats(others, other_cycle, second.time, times)
      modular.add_multiple_of_multiple(second.time, other_cycle, times, other_period)
      prove all_cover(others + family, both.time)  // This is the overlap that the claim asks for.
    }
  }
}
