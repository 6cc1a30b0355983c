part of blame

// These patterns and suspects all leave the offset.
spec fn is_left(others: [Pattern], suspects: [Obstacle], offset: Offset) -> Bool {
  all_allow(others, offset) and all_leave(suspects, offset)
}

spec fn is_part_of(one: Obstacle, whole: Obstacle) -> Bool {
  one.new == whole.new and one.constraint.is_part_of(whole.constraint)
}

// The members that could be left off one by one. A group is only ever blamed whole.
spec fn members_of(one: Obstacle) -> [Member] {
  if one.constraint is :pool(joined) { joined.pool.members } else { [] }
}

// It's a pool that would allow the offset without the member at this position.
spec fn allows_without(one: Obstacle, at: Int, offset: Offset) -> Bool {
  one.constraint is :pool(joined)
    and 0 <= at < joined.pool.members.size
    and one.new.fits_beside(joined.pool.members.without(at), joined.room(), offset)
}

// Leaving it off, or any one of its members, would free an offset.
spec fn is_needed(one: Obstacle, others: [Pattern], suspects: [Obstacle]) -> Bool {
  opaque
  (any offset: Offset { is_left(others, suspects, offset) })
    and every at in 0..members_of(one).size {
      any offset: Offset {
        is_left(others, suspects, offset) and allows_without(one, at, offset)
      }
    }
}

spec fn are_needed_from(others: [Pattern], suspects: [Obstacle], first: Int) -> Bool {
  every at in max(first, 0)..suspects.size { is_needed(suspects[at], others, suspects.without(at)) }
}

spec fn needs_members_from(one: Obstacle, others: [Pattern], first: Int) -> Bool {
  every at in max(first, 0)..members_of(one).size {
    any offset: Offset {
      all_allow(others, offset) and allows_without(one, at, offset)
    }
  }
}

proof fn fewer_members_fit(new: NewJob, fewer: [Member], members: [Member], room: Int) {
  require loads.are_some_of(fewer, members)
  claim every offset: Offset {
    if new.fits_beside(members, room, offset) { new.fits_beside(fewer, room, offset) }
  } by {
    prove every second: Second {
      loads.load_at(fewer, second.time) <= loads.load_at(members, second.time)
    } by {
      loads.fewer_members_less_load(fewer, members, second.time)
    }
  }
}

proof fn part_allows_more(part: Obstacle, whole: Obstacle) {
  require is_part_of(part, whole)
  claim every offset: Offset {
    if whole.allows(offset) { part.allows(offset) }
  }

  if part.constraint is :pool(fewer) and whole.constraint is :pool(joined) {
    fewer_members_fit(whole.new, fewer.pool.members, joined.pool.members, joined.room())
  }
}

// Dropping a member only frees offsets, so it can't make another one spare.
proof fn later_members_stay_needed(
  one: Obstacle,
  smaller: Obstacle,
  dropped: Int,
  others: [Pattern],
) {
  spec members = members_of(one)

  require 0 <= dropped < members.size, needs_members_from(one, others, dropped + 1)
  require smaller.new == one.new, members_of(smaller) == members.without(dropped)
  require one.constraint is :pool(joined)
    and smaller.constraint is :pool(fewer)
    and fewer.room() == joined.room()

  claim needs_members_from(smaller, others, dropped)

  prove every at in dropped..members.size - 1 {
    any offset: Offset {
      all_allow(others, offset) and allows_without(smaller, at, offset)
    }
  } by {
    prove any offset: Offset {
      all_allow(others, offset) and allows_without(one, at + 1, offset)
    }
  }
}

proof fn stays_needed(
  one: Obstacle,
  others: [Pattern],
  suspects: [Obstacle],
  fewer_others: [Pattern],
  fewer_suspects: [Obstacle],
) {
  require is_needed(one, others, suspects)
  require every offset: Offset {
    if is_left(others, suspects, offset) { is_left(fewer_others, fewer_suspects, offset) }
  }

  claim is_needed(one, fewer_others, fewer_suspects)
}

proof fn dropping_keeps_later_ones_needed(others: [Pattern], suspects: [Obstacle], dropped: Int) {
  require 0 <= dropped < suspects.size, are_needed_from(others, suspects, dropped + 1)
  claim are_needed_from(others, suspects.without(dropped), dropped)
}

proof fn cutting_keeps_later_ones_needed(
  others: [Pattern],
  suspects: [Obstacle],
  cut: Int,
  next: [Obstacle],
) {
  require 0 <= cut < suspects.size, are_needed_from(others, suspects, cut + 1)
  require next == suspects.with_item_at(cut, next.get(cut) else suspects[cut]),
    is_part_of(next[cut], suspects[cut])
  require is_needed(next[cut], others, suspects.without(cut))
  claim are_needed_from(others, next, cut)

  part_allows_more(next[cut], suspects[cut])
  prove every at in cut + 1..next.size { is_needed(next[at], others, next.without(at)) } by {
    stays_needed(suspects[at], others, suspects.without(at), others, next.without(at))
  }
}

// The pools were cut down beside all the groups, and then the groups beside what was left of them.
proof fn all_are_needed(
  groups: [Obstacle],
  pools: [Obstacle],
  of_all_groups: [Pattern],
  of_pools: [Pattern],
) {
  spec blamed = groups + pools

  require are_needed_from(of_pools, groups, 0), are_needed_from(of_all_groups, pools, 0)
  require every offset: Offset { all_allow(of_pools, offset) == all_leave(pools, offset) }
  require every offset: Offset {
    if all_allow(of_all_groups, offset) { all_leave(groups, offset) }
  }

  claim are_needed_from([], blamed, 0)

  prove every at in 0..groups.size { is_needed(blamed[at], [], blamed.without(at)) } by {
    stays_needed(groups[at], of_pools, groups.without(at), [], blamed.without(at))
  }
}

spec fn stand_for(obstacles: [Obstacle], new: NewJob, constraints: [Constraint]) -> Bool {
  constraints.size == obstacles.size
    and every at, one in obstacles { one.new == new and one.constraint == constraints[at] }
}

proof fn leave_the_same(obstacles: [Obstacle], new: NewJob, constraints: [Constraint]) {
  require stand_for(obstacles, new, constraints)
  claim every offset: Offset {
    is_safe(new, constraints, offset) == all_leave(obstacles, offset)
  }
}

proof fn needed_ones_are_culprits(
  blamed: [Obstacle],
  new: NewJob,
  constraints: [Constraint],
  culprits: [Constraint],
) {
  require stand_for(blamed, new, culprits), are_needed_from([], blamed, 0)
  require every offset: Offset { not all_leave(blamed, offset) }
  require every culprit in culprits {
    any constraint in constraints { culprit.is_part_of(constraint) }
  }

  claim are_culprits(new, constraints, culprits)

  prove every at, culprit in culprits {
    (any offset: Offset { is_safe(new, culprits.without(at), offset) })
      and if culprit is :pool(joined) { needs_each_member(new, joined, culprits.without(at)) }
  } by {
    leave_the_same(blamed.without(at), new, culprits.without(at))
  }
}
