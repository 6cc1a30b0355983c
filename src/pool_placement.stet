// Which offsets a pool leaves for a new job, and which of its members are to blame if none is safe.
import ./loads { Member, Pool }
import ./pattern { NewJob, Pattern }
import ./placement { all_allow, allow_none, has_safe_offset }
import ./pool_folding
import ./pool_groups
import ./pool_sweep
import ./schedule { Group }
import ./timing { Offset }

// The patterns are kept apart, since one may repeat every minute and another every century.
pub type PoolPatterns {
  pub readonly pool: Pool,
  pub readonly new: NewJob,
  pub readonly patterns: List<Pattern>,
}
  claim every offset: Offset {
    all_allow(@patterns, offset) == @new.fits_beside(@pool.members, @pool.capacity, offset)
  }

pub fn PoolPatterns.of(pool: Pool, new: NewJob) -> PoolPatterns {
  claim result.pool == pool and result.new == new

  if not pool_sweep.has_short_cycle(pool_folding.fold(pool.members, new.period))
      and pool_groups.split(pool) is some(groups) {
    patterns = groups.map(jobs => Pattern.of(:group(Group { names: [], jobs }), new))
    return PoolPatterns { pool, new, patterns }
  }

  PoolPatterns { pool, new, patterns: [Pattern.of(:pool(pool), new)] }
}

pub fn all_patterns(pools: [PoolPatterns]) -> List<Pattern> { pools.flat_map(one => one.patterns) }

// Drops each pool and each member that isn't needed to rule out what `others` leave.
pub fn cut_down(pools: [PoolPatterns], others: [Pattern]) -> List<PoolPatterns> {
  var blamed = copy pools
  for at in reverse 0..pools.size {
    one = blamed.remove(at)
    rest = others + all_patterns(blamed)
    if has_safe_offset(rest) { blamed.insert(at, one.without_bystanders(rest)) }
  }

  blamed
}

fn PoolPatterns.without_bystanders(self, others: [Pattern]) -> PoolPatterns {
  var blamed = copy self
  for at in reverse 0..@pool.members.size {
    var smaller = copy blamed.pool
    _ = smaller.members.remove(at)
    trial = PoolPatterns.of(smaller, @new)
    if not has_safe_offset(others + trial.patterns) { blamed = trial }
  }

  blamed
}
