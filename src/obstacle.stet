// Which offsets one group or pool leaves for a new job, by whichever search suits it.
import ./collision
import ./constraint { Constraint }
import ./group_survey { group_pattern }
import ./loads { Capacity, Member }
import ./new_job { NewJob }
import ./pattern { Pattern, all_allow }
import ./pool_folding
import ./pool_groups
import ./pool_survey { pool_pattern }
import ./pool_sweep
import ./timing { Offset, Timing }

part proofs/obstacle

// A group has one pattern. A pool's are kept apart, since one may repeat every minute and another
// every century.
pub type Obstacle {
  pub readonly constraint: Constraint,
  pub readonly new: NewJob,
  pub readonly patterns: List<Pattern>,
}
  claim every offset: Offset {
    all_allow(@patterns, offset) == @new.is_safe(@constraint, offset)
  }

pub spec fn Obstacle.allows(self, offset: Offset) -> Bool { @new.is_safe(@constraint, offset) }

pub spec fn all_leave(obstacles: [Obstacle], offset: Offset) -> Bool {
  every one in obstacles { one.allows(offset) }
}

pub fn Obstacle.of(constraint: Constraint, new: NewJob) -> Obstacle {
  claim result.constraint == constraint and result.new == new

  patterns: List<Pattern> = match constraint {
    :group(group) => [group_pattern(group.jobs, new)]
    :pool(joined) => pool_patterns(joined.pool.members, joined.room(), new)
  }

  Obstacle { constraint, new, patterns }
}

fn pool_patterns(members: [Member], room: Capacity, new: NewJob) -> List<Pattern> {
  claim every offset: Offset {
    all_allow(result, offset) == new.fits_beside(members, room, offset)
  }

  if not pool_sweep.has_short_cycle(pool_folding.fold(members, new.period))
      and pool_groups.split(members, room) is some(groups) {
    patterns = groups.map(jobs => group_pattern(jobs, new))
    prove every offset: Offset {
      all_allow(patterns, offset) == new.fits_beside(members, room, offset)
    } by {
      groups_stand_for_pool(patterns, groups, members, room, new, offset)
    }

    return patterns
  }

  [pool_pattern(members, room, new)]
}

pub fn all_patterns(obstacles: [Obstacle]) -> List<Pattern> {
  claim every offset: Offset { all_allow(result, offset) == all_leave(obstacles, offset) }

  obstacles.flat_map(one => one.patterns)
}
