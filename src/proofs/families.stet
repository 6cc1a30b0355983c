part of families

proof fn one_cycle_has_every_overlap(
  jobs: [Timing],
  cycle: Period,
  overlaps: [Span],
  period: Period,
  time: Int,
) {
  require all_repeat_after(jobs, cycle), mod(cycle, period) == 0, lie_before(overlaps, cycle)
  require every point in 0..cycle { is_in(overlaps, point) == all_cover(jobs, point) }
  claim overlap_in_step(jobs, time, period) == spans.wraps_to(overlaps, period, mod(time, period))

  prove every other: Second {
    if all_cover(jobs, other.time) { spans.wraps_to(overlaps, period, mod(other.time, period)) }
  } by {
    spec (point, times) = (mod(other.time, cycle), modular.div(other.time, cycle))
    folding.overlap_repeats(jobs, cycle, other.time, -times)
    modular.add_multiple_of_multiple(point, cycle, times, period)
  }
}

proof fn whole_cycles_change_nothing(jobs: [Timing], cycle: Int) {
  require cycle > 0, all_repeat_after(jobs, cycle)
  claim every second: Second {
    overlap_in_step(jobs, second.time, cycle) == all_cover(jobs, second.time)
  } by {
    prove every other: Second {
      if all_cover(jobs, other.time) and mod(other.time, cycle) == mod(second.time, cycle) {
        all_cover(jobs, second.time)
      }
    } by {
      spec times = modular.div(second.time, cycle) - modular.div(other.time, cycle)
      folding.overlap_repeats(jobs, cycle, other.time, times)
    }
  }
}

// Whole cycles of the other jobs bring the family to any second that's in step with this one.
proof fn families_align(
  family: [Timing],
  cycle: Int,
  others: [Timing],
  other_cycle: Int,
  shared: Int,
  other_period: Int,
) {
  require cycle > 0, all_repeat_after(family, cycle), all_repeat_after(others, other_cycle)
  require other_period > 0, mod(other_cycle, other_period) == 0
  require modular.is_gcd(shared, other_cycle, cycle)
  claim every second: Second {
    if all_cover(others, second.time) and overlap_in_step(family, second.time, shared) {
      overlap_in_step(others + family, second.time, other_period)
    }
  } by {
    prove every met: Second {
      if all_cover(family, met.time) and mod(met.time, shared) == mod(second.time, shared) {
        overlap_in_step(others + family, second.time, other_period)
      }
    } by {
      spec apart = second.time - met.time
      modular.add_multiple(
        0,
        modular.div(second.time, shared) - modular.div(met.time, shared),
        shared,
      )

      spec times = folding.cycles_to_align(apart, other_cycle, cycle, shared)
      spec both = Second { time: second.time + times * other_cycle }
      folding.cycles_align(apart, other_cycle, cycle, shared)
      folding.overlap_repeats(family, cycle, met.time, modular.div(both.time - met.time, cycle))
      folding.overlap_repeats(others, other_cycle, second.time, times)
      modular.add_multiple_of_multiple(second.time, other_cycle, times, other_period)
      prove all_cover(others + family, both.time)  // This is the overlap that the claim asks for.
    }
  }
}
