part of obstacle

proof fn groups_stand_for_pool(
  patterns: [Pattern],
  groups: [List<Timing>],
  members: [Member],
  room: Int,
  new: NewJob,
  offset: Offset,
) {
  require pool_groups.are_groups_for(groups, members, room), patterns.size == groups.size
  require every at, one in patterns {
    one.allows(offset) == collision.never_collide(groups[at] + [new.placed_at(offset)])
  }

  claim all_allow(patterns, offset) == new.fits_beside(members, room, offset)
}
