// Shrinks a pool's periods to the part that decides how high its load ever gets, as
// src/folding.stet does for a group.
import ./folding
import ./loads { Member, steady_load }
import ./modular { Modulus, mod }
import ./timing { Second, Timing }

// The load is at least this high at `time`, or a whole number of periods from it.
pub spec fn reaches_in_step(members: [Member], load: Int, time: Int, period: Int) -> Bool {
  any other: Second {
    steady_load(members, other.time) >= load and mod(other.time, period) == mod(time, period)
  }
}

// A job with this period would meet the same highest load in `folded` as in `members`.
pub spec fn is_fold_of(folded: [Member], members: [Member], period: Int) -> Bool {
  (every second: Second {
    steady_load(members, second.time) <= steady_load(folded, second.time)
  })
    and every second: Second {
      reaches_in_step(members, steady_load(folded, second.time), second.time, period)
    }
}

// Folds each period as far as it goes, but keeps the factors that it shares with `other_period`.
pub fn fold(members: [Member], other_period: Modulus) -> List<Member> {
  claim is_fold_of(result, members, other_period)

  var folded = copy members, has_changed = true
  while has_changed {
    has_changed = false
    for at in 0..folded.size {
      job = folded[at].job
      var others = folded.map(member => member.job)
      _ = others.remove(at)
      shared = modular.gcd(folding.common_cycle(others, other_period), job.period)

      // A job that fills its folded period might as well never stop, and then it needs no factors.
      period = if job.duration < shared { shared } else { 1 }
      if period == job.period { continue }
      folded[at].job.period = period
      has_changed = true
    }
  }

  folded
}
