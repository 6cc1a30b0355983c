// Shrinks a group to the part that decides whether it ever overlaps.
//
// A factor of a period that no other job shares makes its job drift past the others in every
// possible way, so it delays an overlap but can't prevent one. Folding takes such factors out.
import big { Integer }
import ./modular { Modulus, div, mod }
import ./timing { Second, Timing, all_cover }

part proofs/folding

pub spec fn all_repeat_after(jobs: [Timing], cycle: Int) -> Bool {
  every job in jobs { mod(cycle, job.period) == 0 }
}

// Returns the least common multiple of the jobs' periods and `other_period`.
pub fn common_cycle(jobs: [Timing], other_period: Modulus) -> Integer {
  claim result.value() >= 1
  claim all_repeat_after(jobs, result.value()) and mod(result.value(), other_period) == 0

  var cycle = Integer.from_int(other_period)
  for job in jobs { cycle = modular.lcm(cycle, job.period) }
  cycle
}

// The jobs overlap at `time`, or a whole number of periods from it.
pub spec fn overlap_in_step(jobs: [Timing], time: Int, period: Int) -> Bool {
  any other: Second {
    all_cover(jobs, other.time) and mod(other.time, period) == mod(time, period)
  }
}

// A job with this period couldn't tell `folded` from `jobs`.
pub spec fn is_fold_of(folded: [Timing], jobs: [Timing], period: Int) -> Bool {
  (every second: Second {
    if all_cover(jobs, second.time) { all_cover(folded, second.time) }
  })
    and every second: Second {
      if all_cover(folded, second.time) { overlap_in_step(jobs, second.time, period) }
    }
}

// Folds each period as far as it goes, but keeps the factors that it shares with `other_period`.
pub fn fold(jobs: [Timing], other_period: Modulus) -> List<Timing> {
  claim is_fold_of(result, jobs, other_period)

  var folded = copy jobs, at = 0
  while at < folded.size {
    job = folded[at]
    var others = copy folded
    _ = others.remove(at)
    cycle = common_cycle(others, other_period)
    period = modular.gcd(cycle, job.period)
    if job.duration < period and period == job.period {
      at += 1
      continue
    }

    // A job that fills its folded period rules nothing out, so it's dropped.
    shorter = Timing { ..job, period }
    next = if job.duration < period { others + [shorter] } else { others }
    proof fold_one(folded, at, shorter, next, cycle.value(), other_period)
    folded = next
    at = 0  // The factors that this job gave up may have been all that another one shared.
  }

  folded
}
