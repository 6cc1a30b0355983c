// Which offsets one group or pool leaves for a new job, by whichever search suits it.
import ./collision
import ./group_survey { group_pattern }
import ./loads { Pool }
import ./new_job { NewJob }
import ./pattern { Pattern, all_allow }
import ./pool_folding
import ./pool_groups
import ./pool_survey { pool_pattern }
import ./pool_sweep
import ./schedule { Limit }
import ./timing { Offset, Timing }

part proofs/obstacle

// A group has one pattern. A pool's are kept apart, since one may repeat every minute and another
// every century.
pub type Obstacle {
  pub readonly limit: Limit,
  pub readonly new: NewJob,
  pub readonly patterns: List<Pattern>,
}
  claim every offset: Offset { all_allow(@patterns, offset) == @new.is_safe(@limit, offset) }

pub spec fn Obstacle.allows(self, offset: Offset) -> Bool { @new.is_safe(@limit, offset) }

pub spec fn all_leave(obstacles: [Obstacle], offset: Offset) -> Bool {
  every one in obstacles { one.allows(offset) }
}

pub fn Obstacle.of(limit: Limit, new: NewJob) -> Obstacle {
  claim result.limit == limit and result.new == new

  patterns: List<Pattern> = match limit {
    :group(group) => [group_pattern(group.jobs, new)]
    :pool(pool) => pool_patterns(pool, new)
  }

  Obstacle { limit, new, patterns }
}

fn pool_patterns(pool: Pool, new: NewJob) -> List<Pattern> {
  claim every offset: Offset {
    all_allow(result, offset) == new.fits_beside(pool.members, pool.capacity, offset)
  }

  if not pool_sweep.has_short_cycle(pool_folding.fold(pool.members, new.period))
      and pool_groups.split(pool) is some(groups) {
    patterns = groups.map(jobs => group_pattern(jobs, new))
    prove every offset: Offset {
      all_allow(patterns, offset) == new.fits_beside(pool.members, pool.capacity, offset)
    } by {
      groups_stand_for_pool(patterns, groups, pool, new, offset)
    }

    return patterns
  }

  [pool_pattern(pool.members, pool.capacity, new)]
}

pub fn all_patterns(obstacles: [Obstacle]) -> List<Pattern> {
  claim every offset: Offset { all_allow(result, offset) == all_leave(obstacles, offset) }

  obstacles.flat_map(one => one.patterns)
}
