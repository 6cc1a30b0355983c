part of placement

pub spec fn all_allow(patterns: [Pattern], offset: Int) -> Bool {
  every one in patterns { not one.new.breaks(one.limit, offset) }
}

pub spec fn allow_none(patterns: [Pattern]) -> Bool {
  every offset: Offset { not all_allow(patterns, offset) }
}

spec fn are_needed_from(patterns: [Pattern], first: Int) -> Bool {
  every at in max(first, 0)..patterns.size { not allow_none(patterns.without(at)) }
}

// Dropping a pattern only frees offsets, so it can't make another one spare.
proof fn later_ones_stay_needed(patterns: [Pattern], dropped: Int) {
  require 0 <= dropped < patterns.size, are_needed_from(patterns, dropped + 1)
  claim are_needed_from(patterns.without(dropped), dropped)

  spec others = patterns.without(dropped)
  prove every at in dropped..others.size { not allow_none(others.without(at)) } by {
    prove not allow_none(patterns.without(at + 1))
  }
}

proof fn patterns_stand_for_limits(patterns: [Pattern], new: NewJob, limits: [Limit]) {
  require patterns.size == limits.size
  require every at, one in patterns { one.limit == limits[at] and one.new == new }
  claim every offset: Offset { is_safe(new, limits, offset) == all_allow(patterns, offset) } by {
    prove every at, limit in limits {
      new.is_safe(limit, offset) != patterns[at].new.breaks(patterns[at].limit, offset)
    } by {
      pattern.safe_is_not_breaking(limit, new, offset)
    }
  }
}

proof fn patterns_repeat(patterns: [Pattern], cycle: Int) {
  require cycle >= 1, every one in patterns { mod(cycle, one.cycle) == 0 }
  claim every offset: Offset {
    all_allow(patterns, offset) == all_allow(patterns, mod(offset, cycle))
  } by {
    prove every one in patterns {
      mod(offset, one.cycle) == mod(mod(offset, cycle), one.cycle)
    } by {
      modular.add_multiple_of_multiple(
        mod(offset, cycle),
        cycle,
        modular.div(offset, cycle),
        one.cycle,
      )
    }
  }
}
