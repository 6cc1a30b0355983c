// Finds the groups, and the pools' members, that are to blame when no offset is safe.
import ./constraint { Constraint, JoinedPool }
import ./layers { Layers }
import ./loads { Member }
import ./new_job { NewJob }
import ./obstacle { Obstacle, all_leave, all_patterns }
import ./pattern { Pattern, all_allow }
import ./placement { is_safe }
import ./timing { Offset, Second }

part proofs/blame

// The culprits are some of the constraints, with the pools cut down to some of their members. They
// rule out every offset, and it takes all of them, and each of those members.
pub spec fn are_culprits(new: NewJob, constraints: [Constraint], culprits: [Constraint]) -> Bool {
  (every culprit in culprits {
    any constraint in constraints { culprit.is_part_of(constraint) }
  })
    and (every offset: Offset { not is_safe(new, culprits, offset) })
    and every at, culprit in culprits {
      (any offset: Offset { is_safe(new, culprits.without(at), offset) })
        and if culprit is :pool(joined) { needs_each_member(new, joined, culprits.without(at)) }
    }
}

pub spec fn needs_each_member(new: NewJob, joined: JoinedPool, others: [Constraint]) -> Bool {
  pool = joined.pool
  every at in 0..pool.members.size {
    any offset: Offset {
      is_safe(new, others, offset)
        and new.fits_beside(pool.members.without(at), pool.capacity - joined.load, offset)
    }
  }
}

// Returns the groups that are to blame, and then the pools.
pub fn find_culprits(
  new: ProofOnly<NewJob>,
  constraints: ProofOnly<List<Constraint>>,
  obstacles: [Obstacle],
) -> List<Constraint> {
  proved require every one in obstacles { one.new == new and constraints.has(one.constraint) }
  proved require every offset: Offset { not all_leave(obstacles, offset) }
  claim are_culprits(new, constraints, result)

  groups = obstacles.filter(one => one.constraint is :group(_))
  pools = obstacles.filter(one => one.constraint is :pool(_))

  // Dropping a group only frees offsets, so it can't make one of the pools' members spare.
  of_groups = all_patterns(groups)
  blamed_pools = cut_down(pools, of_groups)
  of_pools = all_patterns(blamed_pools)
  blamed_groups = cut_down(first_few(groups, of_pools), of_pools)

  proof all_are_needed(blamed_groups, blamed_pools, of_groups, of_pools)
  blamed = blamed_groups + blamed_pools
  culprits = blamed.map(one => one.constraint)
  proof needed_ones_are_culprits(blamed, new, constraints, culprits)
  culprits
}

// Takes groups, with the shortest cycles first, until they rule out what `others` leave.
fn first_few(groups: [Obstacle], others: [Pattern]) -> List<Obstacle> {
  proved require every offset: Offset { not is_left(others, groups, offset) }
  claim every offset: Offset { not is_left(others, result, offset) }
  claim every one in result { groups.has(one) }

  sorted = groups.sorted_by(one => one.patterns[0].cycle)
  var patterns = copy others
  for count, one in sorted {
    invariant every offset: Offset {
      all_allow(patterns, offset) == is_left(others, sorted[..count], offset)
    }

    if not Layers.of(patterns).has_safe_offset() { return copy sorted[..count] }
    patterns.extend(one.patterns)
  }

  sorted
}

// Drops each suspect, and each member of a pool, that isn't needed to rule out what `others` leave.
fn cut_down(suspects: [Obstacle], others: [Pattern]) -> List<Obstacle> {
  proved require every offset: Offset { not is_left(others, suspects, offset) }
  claim every offset: Offset { not is_left(others, result, offset) }
  claim are_needed_from(others, result, 0)
  claim every part in result {
    any whole in suspects { is_part_of(part, whole) }
  }

  var blamed = copy suspects
  for at in reverse 0..suspects.size {
    invariant at <= blamed.size and blamed[..at] == suspects[..at]

    // Each suspect that has been cut down so far still needs all that's left of it.
    invariant are_needed_from(others, blamed, at)

    cut_one(edit blamed, at, others)
  }

  blamed
}

// Drops the suspect at this position if the rest can do without it, or else its spare members.
fn cut_one(edit suspects: List<Obstacle>, at: Int, others: [Pattern]) {
  proved require 0 <= at < suspects.size, are_needed_from(others, suspects, at + 1)
  proved require every offset: Offset { not is_left(others, suspects, offset) }
  claim every offset: Offset { not is_left(others, suspects, offset) }
  claim are_needed_from(others, suspects, at)
  claim suspects == (old suspects).without(at)
    or (suspects.size == (old suspects).size
      and suspects == (old suspects).with_item_at(at, suspects[at])
      and is_part_of(suspects[at], (old suspects)[at]))

  proof dropping_keeps_later_ones_needed(others, suspects, at)
  one = suspects.remove(at)
  rest = others + all_patterns(suspects)
  if not Layers.of(rest).has_safe_offset() { return }

  part = without_spare_members(one, rest)
  suspects.insert(at, part)
  proof cutting_keeps_later_ones_needed(others, old suspects, at, suspects)
}

fn without_spare_members(take suspect: Obstacle, others: [Pattern]) -> Obstacle {
  proved require every offset: Offset { not (all_allow(others, offset) and suspect.allows(offset)) }
  claim every offset: Offset { not (all_allow(others, offset) and result.allows(offset)) }
  claim is_part_of(result, suspect) and needs_members_from(result, others, 0)

  :pool(joined) = suspect.constraint else return suspect
  var blamed = copy suspect, kept = copy joined
  proof loads.all_are_some(joined.pool.members)
  for at in reverse 0..joined.pool.members.size {
    invariant at <= kept.pool.members.size
      and blamed.constraint == :pool(kept)
      and is_part_of(blamed, suspect)

    // Each member that has been kept so far is still needed.
    invariant needs_members_from(blamed, others, at)

    var smaller = copy kept
    _ = smaller.pool.members.remove(at)
    trial = Obstacle.of(:pool(smaller), suspect.new)
    proof loads.one_fewer_is_some(kept.pool.members, at, joined.pool.members)
    proof later_members_stay_needed(blamed, trial, at, others)
    if not Layers.of(others + trial.patterns).has_safe_offset() {
      blamed = trial
      kept = smaller
    }
  }

  blamed
}
