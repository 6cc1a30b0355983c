part of pool_placement

pub spec fn PoolPatterns.allows(self, offset: Offset) -> Bool {
  @new.fits_beside(@pool.members, @pool.capacity, offset)
}

pub spec fn all_fit(pools: [PoolPatterns], offset: Offset) -> Bool {
  every one in pools { one.allows(offset) }
}

// These patterns and pools all leave the offset.
pub spec fn is_left(others: [Pattern], pools: [PoolPatterns], offset: Offset) -> Bool {
  all_allow(others, offset) and all_fit(pools, offset)
}

pub spec fn PoolPatterns.is_part_of(self, whole: PoolPatterns) -> Bool {
  @new == whole.new and @pool.is_part_of(whole.pool)
}

// The pool would allow the offset without the member at this position.
pub spec fn PoolPatterns.allows_without(self, at: Int, offset: Offset) -> Bool {
  0 <= at < @pool.members.size
    and @new.fits_beside(@pool.members.without(at), @pool.capacity, offset)
}

// Leaving off the pool, or any one of its members, would free an offset.
pub spec fn PoolPatterns.is_needed(self, others: [Pattern], pools: [PoolPatterns]) -> Bool {
  opaque
  (any offset: Offset { is_left(others, pools, offset) }) and every at in 0..@pool.members.size {
    any offset: Offset {
      is_left(others, pools, offset) and @allows_without(at, offset)
    }
  }
}

pub spec fn are_needed_from(others: [Pattern], pools: [PoolPatterns], first: Int) -> Bool {
  every at in max(first, 0)..pools.size { pools[at].is_needed(others, pools.without(at)) }
}

spec fn PoolPatterns.needs_members_from(self, others: [Pattern], first: Int) -> Bool {
  every at in max(first, 0)..@pool.members.size {
    any offset: Offset { all_allow(others, offset) and @allows_without(at, offset) }
  }
}

proof fn groups_stand_for_pool(
  patterns: [Pattern],
  groups: [List<Timing>],
  pool: Pool,
  new: NewJob,
  offset: Offset,
) {
  require pool_groups.are_groups_for(groups, pool.members, pool.capacity),
    patterns.size == groups.size
  require every at, one in patterns {
    one.new == new and one.limit is :group(group) and group.jobs == groups[at]
  }

  claim all_allow(patterns, offset) == new.fits_beside(pool.members, pool.capacity, offset)

  spec placed = new.placed_at(offset)
  prove every at, one in patterns {
    new.breaks(one.limit, offset) != collision.never_collide(groups[at] + [placed])
  } by {
    pattern.safe_is_not_breaking(one.limit, new, offset)
  }
}

proof fn fewer_members_fit(new: NewJob, fewer: [Member], members: [Member], room: Int) {
  require loads.are_some_of(fewer, members)
  claim every offset: Offset {
    if new.fits_beside(members, room, offset) { new.fits_beside(fewer, room, offset) }
  } by {
    prove every second: Second {
      loads.load_at(fewer, second.time) <= loads.load_at(members, second.time)
    } by {
      loads.fewer_members_less_load(fewer, members, second.time)
    }
  }
}

// Dropping a member only frees offsets, so it can't make another one spare.
proof fn later_members_stay_needed(
  one: PoolPatterns,
  smaller: PoolPatterns,
  dropped: Int,
  others: [Pattern],
) {
  spec members = one.pool.members

  require 0 <= dropped < members.size, one.needs_members_from(others, dropped + 1)
  require smaller.new == one.new,
    smaller.pool.capacity == one.pool.capacity,
    smaller.pool.members == members.without(dropped)

  claim smaller.needs_members_from(others, dropped)

  prove every at in dropped..members.size - 1 {
    any offset: Offset {
      all_allow(others, offset) and smaller.allows_without(at, offset)
    }
  } by {
    prove any offset: Offset {
      all_allow(others, offset) and one.allows_without(at + 1, offset)
    }
  }
}

pub proof fn stays_needed(
  one: PoolPatterns,
  others: [Pattern],
  pools: [PoolPatterns],
  fewer_others: [Pattern],
  fewer_pools: [PoolPatterns],
) {
  require one.is_needed(others, pools)
  require every offset: Offset {
    if is_left(others, pools, offset) { is_left(fewer_others, fewer_pools, offset) }
  }

  claim one.is_needed(fewer_others, fewer_pools)
}

proof fn dropping_keeps_later_ones_needed(others: [Pattern], pools: [PoolPatterns], dropped: Int) {
  require 0 <= dropped < pools.size, are_needed_from(others, pools, dropped + 1)
  claim are_needed_from(others, pools.without(dropped), dropped)

  spec fewer = pools.without(dropped)
  prove every at in dropped..fewer.size { fewer[at].is_needed(others, fewer.without(at)) } by {
    stays_needed(pools[at + 1], others, pools.without(at + 1), others, fewer.without(at))
  }
}

proof fn cutting_keeps_later_ones_needed(
  others: [Pattern],
  pools: [PoolPatterns],
  cut: Int,
  next: [PoolPatterns],
) {
  require 0 <= cut < pools.size, are_needed_from(others, pools, cut + 1)
  require next == pools.with_item_at(cut, next.get(cut) else pools[cut]),
    next[cut].is_part_of(pools[cut])
  require next[cut].is_needed(others, pools.without(cut))
  claim are_needed_from(others, next, cut)

  fewer_members_fit(
    pools[cut].new,
    next[cut].pool.members,
    pools[cut].pool.members,
    pools[cut].pool.capacity,
  )
  prove every at in cut + 1..next.size { next[at].is_needed(others, next.without(at)) } by {
    stays_needed(pools[at], others, pools.without(at), others, next.without(at))
  }
}
