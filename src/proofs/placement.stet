part of placement

pub spec fn all_allow(patterns: [Pattern], offset: Int) -> Bool {
  every one in patterns { not one.new.breaks(one.limit, offset) }
}

pub spec fn allow_none(patterns: [Pattern]) -> Bool {
  every offset: Offset { not all_allow(patterns, offset) }
}

spec fn are_needed_from(patterns: [Pattern], first: Int) -> Bool {
  every at in max(first, 0)..patterns.size { not allow_none(patterns.without(at)) }
}

// Dropping a pattern only frees offsets, so it can't make another one spare.
proof fn later_ones_stay_needed(patterns: [Pattern], dropped: Int) {
  require 0 <= dropped < patterns.size, are_needed_from(patterns, dropped + 1)
  claim are_needed_from(patterns.without(dropped), dropped)

  spec others = patterns.without(dropped)
  prove every at in dropped..others.size { not allow_none(others.without(at)) } by {
    prove not allow_none(patterns.without(at + 1))
  }
}

spec fn come_from(
  of_groups: [Pattern],
  pools: [PoolPatterns],
  new: NewJob,
  limits: [Limit],
) -> Bool {
  (every one in of_groups {
    one.new == new and one.limit is :group(_) and limits.has(one.limit)
  })
    and every one in pools {
      one.new == new and any limit in limits { limit is :pool(pool) and pool == one.pool }
    }
}

// The limits are the patterns' groups, and then the pools.
spec fn stand_for(
  of_groups: [Pattern],
  pools: [PoolPatterns],
  new: NewJob,
  limits: [Limit],
) -> Bool {
  limits.size == of_groups.size + pools.size
    and (every at, one in of_groups {
      one.new == new and one.limit is :group(_) and limits[at] == one.limit
    })
    and every at, one in pools {
      one.new == new and limits[of_groups.size + at] is :pool(pool) and pool == one.pool
    }
}

proof fn safe_in_other_words(limit: Limit, new: NewJob) {
  claim every offset: Offset {
    new.is_safe(limit, offset) != new.breaks(limit, offset)
      and if limit is :pool(pool) {
        new.is_safe(limit, offset) == new.fits_beside(pool.members, pool.capacity, offset)
      }
  } by {
    pattern.safe_is_not_breaking(limit, new, offset)
  }
}

proof fn leave_the_same(of_groups: [Pattern], pools: [PoolPatterns], new: NewJob, limits: [Limit]) {
  require stand_for(of_groups, pools, new, limits)
  claim every offset: Offset {
    is_safe(new, limits, offset) == is_left(of_groups, pools, offset)
  } by {
    prove every at, one in of_groups {
      new.is_safe(limits[at], offset) != one.new.breaks(one.limit, offset)
    } by {
      safe_in_other_words(limits[at], new)
    }
  }
}

proof fn groups_are_needed(
  of_groups: [Pattern],
  pools: [PoolPatterns],
  kept: [Pattern],
  new: NewJob,
  limits: [Limit],
) {
  require stand_for(of_groups, pools, new, limits), are_needed_from(kept + of_groups, kept.size)
  require every offset: Offset { all_allow(kept, offset) == all_fit(pools, offset) }
  claim every at in 0..of_groups.size {
    any offset: Offset { is_safe(new, limits.without(at), offset) }
  } by {
    prove (kept + of_groups).without(kept.size + at) == kept + of_groups.without(at)
    prove not allow_none(kept + of_groups.without(at))
    leave_the_same(of_groups.without(at), pools, new, limits.without(at))
  }
}

proof fn pools_are_needed(
  of_groups: [Pattern],
  more: [Pattern],
  pools: [PoolPatterns],
  new: NewJob,
  limits: [Limit],
) {
  require stand_for(of_groups, pools, new, limits), pool_placement.are_needed_from(more, pools, 0)
  require every one in of_groups { more.has(one) }
  claim every at in of_groups.size..limits.size {
    (any offset: Offset { is_safe(new, limits.without(at), offset) })
      and limits[at] is :pool(pool)
      and needs_each_member(new, pool, limits.without(at))
  } by {
    spec one = pools[at - of_groups.size]
    spec rest = pools.without(at - of_groups.size)
    pool_placement.stays_needed(one, more, rest, of_groups, rest)
    leave_the_same(of_groups, rest, new, limits.without(at))
  }
}
