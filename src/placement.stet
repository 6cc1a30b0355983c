// Finds the offsets that keep a new job clear of groups and pools, or those that leave it none.
import ./folding
import ./layers { Layer, all_leave, cycles_repeat, merge }
import ./loads { Pool }
import ./modular { mod }
import ./pattern { NewJob, Pattern, Stretch }
import ./pool_placement { PoolPatterns, all_fit, all_patterns, is_left }
import ./schedule { Limit }
import ./timing { Offset, Period, Timing }

part proofs/placement

pub spec fn is_safe(new: NewJob, limits: [Limit], offset: Offset) -> Bool {
  every limit in limits { new.is_safe(limit, offset) }
}

// The culprits are some of the limits, with the pools cut down to some of their members. They rule
// out every offset, and it takes all of them, and each of those members.
pub spec fn are_culprits(new: NewJob, limits: [Limit], culprits: [Limit]) -> Bool {
  (every culprit in culprits {
    any limit in limits { culprit.is_part_of(limit) }
  })
    and (every offset: Offset { not is_safe(new, culprits, offset) })
    and every at, culprit in culprits {
      (any offset: Offset { is_safe(new, culprits.without(at), offset) })
        and if culprit is :pool(pool) { needs_each_member(new, pool, culprits.without(at)) }
    }
}

pub spec fn needs_each_member(new: NewJob, pool: Pool, others: [Limit]) -> Bool {
  every at in 0..pool.members.size {
    any offset: Offset {
      is_safe(new, others, offset)
        and new.fits_beside(pool.members.without(at), pool.capacity, offset)
    }
  }
}

pub type SafeOffsets {
  pub readonly new: NewJob,
  pub readonly limits: List<Limit>,
  // The safe offsets repeat after this long.
  pub readonly cycle: Period,
  layers: List<Layer>,
}
  claim every offset: Offset { is_safe(@new, @limits, offset) == all_leave(@layers, offset) }
  claim every offset: Offset {
    is_safe(@new, @limits, offset) == is_safe(@new, @limits, mod(offset, @cycle))
  }
  claim any offset: Offset { is_safe(@new, @limits, offset) }

pub type Placement = possible(SafeOffsets) | ruled_out_by(List<Limit>)

pub fn place(new: NewJob, limits: [Limit]) -> Placement {
  claim if result is :possible(offsets) {
    offsets.new == new
      and offsets.limits == limits
      and any offset: Offset { is_safe(new, limits, offset) }
  }

  claim if result is :ruled_out_by(culprits) { are_culprits(new, limits, culprits) }

  (of_groups, pools) = survey(new, limits)
  layers = merge(of_groups + all_patterns(pools))

  if leave_an_offset(layers) {
    return :possible(SafeOffsets { new, limits, cycle: common_cycle(layers), layers })
  }

  :ruled_out_by(blame(new, proof_only(limits), of_groups, pools))
}

// Returns the groups' patterns, and the pools'.
fn survey(new: NewJob, limits: [Limit]) -> (List<Pattern>, List<PoolPatterns>) {
  claim come_from(result.0, result.1, new, limits)
  claim every offset: Offset {
    is_safe(new, limits, offset) == is_left(result.0, result.1, offset)
  }

  var of_groups = List<Pattern>(), pools = List<PoolPatterns>()
  for limit in limits {
    proof safe_in_other_words(limit, new)
    match limit {
      :group(_) => of_groups.push(Pattern.of(limit, new))
      :pool(pool) => pools.push(PoolPatterns.of(pool, new))
    }
  }

  (of_groups, pools)
}

// Returns the groups that are to blame, and then the pools.
fn blame(
  new: NewJob,
  limits: ProofOnly<List<Limit>>,
  of_groups: [Pattern],
  pools: [PoolPatterns],
) -> List<Limit> {
  proved require come_from(of_groups, pools, new, limits)
  proved require every offset: Offset { not is_left(of_groups, pools, offset) }
  claim are_culprits(new, limits, result)

  // Dropping a group only frees offsets, so it can't make one of the pools' members spare.
  blamed_pools = pool_placement.cut_down(pools, of_groups)
  kept = all_patterns(blamed_pools)
  blamed_groups = find_culprits(of_groups, kept)
  culprits = blamed_groups.map(one => one.limit) + blamed_pools.map(one => Limit.pool(one.pool))
  proof leave_the_same(blamed_groups, blamed_pools, new, culprits)
  proof groups_are_needed(blamed_groups, blamed_pools, kept, new, culprits)
  proof pools_are_needed(blamed_groups, of_groups, blamed_pools, new, culprits)

  culprits
}

// Returns the first run of safe offsets from `from` on, or none if the cycle has no more.
pub fn SafeOffsets.next(self, from: Offset) -> Stretch? {
  claim every offset in from..(result?.start else @cycle) { not is_safe(@new, @limits, offset) }
  claim if result is some(run) {
    from <= run.start < run.end <= @cycle
      and (every offset in run.start..run.end { is_safe(@new, @limits, offset) })
      and (run.end == @cycle or not is_safe(@new, @limits, run.end))
  }

  start = skip(@layers, from, @cycle, over_safe: false)
  if start >= @cycle { return none }
  Stretch { start, end: skip(@layers, start, @cycle, over_safe: true), is_safe: true }
}

// Moves from `from` toward `end` over safe offsets, or else over those that are ruled out.
fn skip(layers: [Layer], from: Offset, end: Offset, over_safe: Bool) -> Offset {
  claim from <= result <= max(from, end)
  claim every offset in from..result { all_leave(layers, offset) == over_safe }
  claim result >= end or all_leave(layers, result) != over_safe

  var at = from
  while at < end {
    stretch = stretch_at(layers, at, end)
    if stretch.is_safe != over_safe { break }
    at = stretch.end
  }

  at
}

fn stretch_at(layers: [Layer], start: Offset, end: Offset) -> Stretch {
  proved require start < end
  claim start < result.end <= end
  claim every offset in start..result.end { all_leave(layers, offset) == result.is_safe }

  var safe_until = end, ruled_out_until = start
  for layer in layers {
    stretch = layer.stretch_at(start, end)
    if stretch.is_safe {
      safe_until = min(safe_until, stretch.end)
    } else {
      ruled_out_until = max(ruled_out_until, stretch.end)
    }
  }

  if ruled_out_until > start {
    return Stretch { start, end: ruled_out_until, is_safe: false }
  }

  Stretch { start, end: safe_until, is_safe: true }
}

fn common_cycle(layers: [Layer]) -> Period {
  claim every offset: Offset {
    all_leave(layers, offset) == all_leave(layers, mod(offset, result))
  }

  cycles = layers.map(layer => Timing { period: layer.cycle, offset: 0, duration: 1 })
  cycle =
    folding.common_cycle(cycles, 1).to_int() else panic("each cycle divides the new job's period")
  proof cycles_repeat(layers, cycle)
  cycle
}

fn leave_no_offset(layers: [Layer]) -> Bool {
  claim result == every offset: Offset { not all_leave(layers, offset) }

  cycle = common_cycle(layers)
  skip(layers, 0, cycle, over_safe: false) == cycle
}

fn leave_an_offset(layers: [Layer]) -> Bool {
  claim result == any offset: Offset { all_leave(layers, offset) }

  // If the short cycles leave nothing, that's best seen before they're repeated along a long one.
  for count in 1..layers.size {
    if leave_no_offset(layers[..count]) { return false }
  }

  not leave_no_offset(layers)
}

pub fn has_safe_offset(patterns: [Pattern]) -> Bool {
  claim result != allow_none(patterns)

  leave_an_offset(merge(patterns))
}

// Returns the patterns that it takes to rule out what `kept` leave, preferring short cycles.
fn find_culprits(patterns: [Pattern], kept: [Pattern]) -> List<Pattern> {
  proved require allow_none(kept + patterns)
  claim allow_none(kept + result) and are_needed_from(kept + result, kept.size)
  claim every culprit in result { patterns.has(culprit) }

  suspects = kept + patterns.sorted_by(one => one.cycle)
  var count = kept.size
  while count < suspects.size and has_safe_offset(suspects[..count]) { count += 1 }
  var culprits = without_bystanders(suspects[..count], kept.size)
  culprits.split_off(kept.size)
}

// Drops each pattern from `first` on that the others can rule everything out without.
fn without_bystanders(patterns: [Pattern], first: Size) -> List<Pattern> {
  proved require allow_none(patterns), first <= patterns.size
  claim allow_none(result) and are_needed_from(result, first)
  claim result.size >= first and result[..first] == patterns[..first]
  claim every culprit in result[first..] { patterns[first..].has(culprit) }

  var culprits = copy patterns
  for at in reverse first..patterns.size {
    // Each pattern that has been kept so far is still needed.
    invariant at <= culprits.size and are_needed_from(culprits, at)

    proof later_ones_stay_needed(culprits, at)
    var others = copy culprits
    _ = others.remove(at)
    if not has_safe_offset(others) { culprits = others }
  }

  culprits
}
