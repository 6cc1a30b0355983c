part of obstacle

proof fn groups_stand_for_pool(
  patterns: [Pattern],
  groups: [List<Timing>],
  pool: Pool,
  new: NewJob,
  offset: Offset,
) {
  require pool_groups.are_groups_for(groups, pool.members, pool.capacity),
    patterns.size == groups.size
  require every at, one in patterns {
    one.new == new and one.limit is :group(group) and group.jobs == groups[at]
  }

  claim all_allow(patterns, offset) == new.fits_beside(pool.members, pool.capacity, offset)

  spec placed = new.placed_at(offset)
  prove every at, one in patterns {
    new.breaks(one.limit, offset) != collision.never_collide(groups[at] + [placed])
  } by {
    new_job.safe_is_not_breaking(one.limit, new, offset)
  }
}
