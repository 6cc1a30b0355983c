// Shrinks a pool's periods to the part that decides how high its load ever gets, as
// src/folding.stet does for a group.
import ./folding
import ./loads { Member, steady_load }
import ./modular { Modulus, mod }
import ./timing { Second }

part proofs/pool_folding

// The load is at least this high at `time`, or a whole number of periods from it.
pub spec fn reaches_in_step(members: [Member], load: Int, time: Int, period: Int) -> Bool {
  any other: Second {
    steady_load(members, other.time) >= load and mod(other.time, period) == mod(time, period)
  }
}

// A job with this period would meet the same highest load in `folded` as in `members`.
pub spec fn is_fold_of(folded: [Member], members: [Member], period: Int) -> Bool {
  (every second: Second {
    steady_load(members, second.time) <= steady_load(folded, second.time)
  })
    and every second: Second {
      reaches_in_step(members, steady_load(folded, second.time), second.time, period)
    }
}

// Folds each period as far as it goes, but keeps the factors that it shares with `other_period`.
pub fn fold(members: [Member], other_period: Modulus) -> List<Member> {
  claim is_fold_of(result, members, other_period)

  var folded = copy members, has_changed = true
  while has_changed {
    has_changed = false
    for at in 0..members.size {
      if fold_member(edit folded, at, other_period) { has_changed = true }
    }
  }

  folded
}

// Returns whether that made the member's period shorter.
fn fold_member(edit members: [Member], at: Int, other_period: Modulus) -> Bool {
  claim is_fold_of(members, old members, other_period)

  job = members[at].job
  var others = members.map(member => member.job)
  _ = others.remove(at)
  cycle = folding.common_cycle(others, other_period)
  shared = modular.gcd(cycle, job.period)

  // A job that fills its folded period might as well never stop, and then it needs no factors.
  members[at].job.period = if job.duration < shared { shared } else { 1 }
  proof fold_one(old members, at, members, cycle.value(), shared, other_period)
  members[at].job.period < job.period
}
