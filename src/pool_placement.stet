// Which offsets a pool leaves for a new job, and which of its members are to blame if none is safe.
import ./collision
import ./loads { Member, Pool }
import ./pattern { NewJob, Pattern }
import ./placement { all_allow, has_safe_offset }
import ./pool_folding
import ./pool_groups
import ./pool_sweep
import ./schedule { Group }
import ./timing { Offset, Second, Timing }

part proofs/pool_placement

// The patterns are kept apart, since one may repeat every minute and another every century.
pub type PoolPatterns {
  pub readonly pool: Pool,
  pub readonly new: NewJob,
  pub readonly patterns: List<Pattern>,
}
  claim every offset: Offset {
    all_allow(@patterns, offset) == @new.fits_beside(@pool.members, @pool.capacity, offset)
  }

pub fn PoolPatterns.of(pool: Pool, new: NewJob) -> PoolPatterns {
  claim result.pool == pool and result.new == new

  if not pool_sweep.has_short_cycle(pool_folding.fold(pool.members, new.period))
      and pool_groups.split(pool) is some(groups) {
    patterns = groups.map(jobs => Pattern.of(:group(Group { names: [], jobs }), new))
    prove every offset: Offset {
      all_allow(patterns, offset) == new.fits_beside(pool.members, pool.capacity, offset)
    } by {
      groups_stand_for_pool(patterns, groups, pool, new, offset)
    }

    return PoolPatterns { pool, new, patterns }
  }

  whole = Pattern.of(:pool(pool), new)
  prove every offset: Offset {
    new.breaks(whole.limit, offset) != new.fits_beside(pool.members, pool.capacity, offset)
  } by {
    pattern.safe_is_not_breaking(whole.limit, new, offset)
  }

  PoolPatterns { pool, new, patterns: [whole] }
}

pub fn all_patterns(pools: [PoolPatterns]) -> List<Pattern> {
  claim every offset: Offset { all_allow(result, offset) == all_fit(pools, offset) }

  pools.flat_map(one => one.patterns)
}

// Drops each pool and each member that isn't needed to rule out what `others` leave.
pub fn cut_down(pools: [PoolPatterns], others: [Pattern]) -> List<PoolPatterns> {
  proved require every offset: Offset { not is_left(others, pools, offset) }
  claim every offset: Offset { not is_left(others, result, offset) }
  claim are_needed_from(others, result, 0)
  claim every part in result {
    any whole in pools { part.is_part_of(whole) }
  }

  var blamed = copy pools
  for at in reverse 0..pools.size {
    invariant at <= blamed.size and blamed[..at] == pools[..at]

    // Each pool that has been cut down so far still needs all that's left of it.
    invariant are_needed_from(others, blamed, at)

    cut_one(edit blamed, at, others)
  }

  blamed
}

// Drops the pool at this position if the rest can do without it, and otherwise its spare members.
fn cut_one(edit pools: List<PoolPatterns>, at: Int, others: [Pattern]) {
  proved require 0 <= at < pools.size, are_needed_from(others, pools, at + 1)
  proved require every offset: Offset { not is_left(others, pools, offset) }
  claim every offset: Offset { not is_left(others, pools, offset) }
  claim are_needed_from(others, pools, at)
  claim pools == (old pools).without(at)
    or (pools.size == (old pools).size
      and pools == (old pools).with_item_at(at, pools[at])
      and pools[at].is_part_of((old pools)[at]))

  proof dropping_keeps_later_ones_needed(others, pools, at)
  one = pools.remove(at)
  spec remaining = pools
  rest = others + all_patterns(pools)
  prove every offset: Offset {
    all_allow(rest, offset) == is_left(others, remaining, offset)
  }

  if not has_safe_offset(rest) { return }

  part = one.without_bystanders(rest)
  pools.insert(at, part)
  proof cutting_keeps_later_ones_needed(others, old pools, at, pools)
}

fn PoolPatterns.without_bystanders(self, others: [Pattern]) -> PoolPatterns {
  proved require every offset: Offset { not (all_allow(others, offset) and @allows(offset)) }
  claim every offset: Offset { not (all_allow(others, offset) and result.allows(offset)) }
  claim result.is_part_of(self) and result.needs_members_from(others, 0)

  var blamed = copy self
  proof loads.all_are_some(@pool.members)
  for at in reverse 0..@pool.members.size {
    invariant at <= blamed.pool.members.size and blamed.is_part_of(self)

    // Each member that has been kept so far is still needed.
    invariant blamed.needs_members_from(others, at)

    var smaller = copy blamed.pool
    _ = smaller.members.remove(at)
    trial = PoolPatterns.of(smaller, @new)
    proof loads.one_fewer_is_some(blamed.pool.members, at, @pool.members)
    proof later_members_stay_needed(blamed, trial, at, others)
    patterns = others + trial.patterns
    if not has_safe_offset(patterns) { blamed = trial }
  }

  blamed
}
