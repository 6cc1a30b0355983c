// Folds jobs that share a factor of their periods together, where src/folding.stet takes them one
// at a time.
//
// Two jobs that run every 1d1s keep in step with each other, so neither can be folded. But their
// overlaps drift past the other jobs just as one job's runs would. A family is all the jobs whose
// periods have some factor, and it's replaced by jobs that stand for its overlaps.
import ./existence { never_overlap }
import ./folding { all_repeat_after, is_fold_of, overlap_in_step }
import ./modular { Modulus, mod }
import ./spans { Span, are_in_order, is_in, lie_before }
import ./sweep
import ./timing { Offset, Period, Second, Timing, all_cover }

part proofs/families

// Folds each family as far as it goes, but keeps the factors that it shares with `other_period`.
// Returns none if some family's jobs never overlap.
pub fn fold(jobs: [Timing], other_period: Modulus) -> List<Timing>? {
  claim if result is some(folded) {
    is_fold_of(folded, jobs, other_period)
  } else {
    never_overlap(jobs)
  }

  var folded = copy jobs
  loop {
    before = copy folded
    for factor in shared_factors(before) { folded = try fold_family(folded, factor, other_period) }

    if folded == before { return folded }

    // The factors that a family gave up may have been all that another job shared.
    folded = folding.fold(folded, other_period)
  }
}

// Returns what each two periods have in common. The largest comes first, since it has the smallest
// family.
fn shared_factors(jobs: [Timing]) -> List<Period> {
  var factors = Set<Period>()
  for at, job in jobs {
    for earlier in jobs[..at] { factors.add(job.period.gcd(earlier.period)) }
  }

  factors.keys().sorted_by(factor => -factor)
}

fn fold_family(jobs: [Timing], factor: Period, other_period: Modulus) -> List<Timing>? {
  claim if result is some(folded) {
    is_fold_of(folded, jobs, other_period)
  } else {
    never_overlap(jobs)
  }

  family = jobs.filter(job => job.period % factor == 0)
  cycle = short_cycle(family) else return copy jobs
  others = jobs.filter(job => job.period % factor != 0)
  other_cycle = folding.common_cycle(others, other_period)
  shared = modular.gcd(other_cycle, cycle)
  if shared == cycle { return copy jobs }

  stand_ins = try wrap_overlaps(family, cycle, shared)
  if stand_ins.size > family.size { return copy jobs }  // More jobs could slow the search down.
  proof families_align(family, cycle, others, other_cycle.value(), shared, other_period)
  others + stand_ins
}

// Returns jobs that overlap at just the same seconds, and fewer of them if some share a period.
pub fn merge(jobs: [Timing]) -> List<Timing> {
  claim every second: Second {
    all_cover(result, second.time) == all_cover(jobs, second.time)
  }

  var merged = copy jobs
  for period in Set.of(jobs.map(job => job.period)) {
    family = merged.filter(job => job.period == period)
    if family.size < 2 { continue }
    stand_ins = wrap_overlaps(family, period, period) else continue
    proof whole_cycles_change_nothing(family, period)
    if stand_ins.size < family.size {
      merged = merged.filter(job => job.period != period) + stand_ins
    }
  }

  merged
}

// A sweep through this many runs takes some microseconds for each job.
const max_runs = 1000

// Returns the time after which the jobs repeat together, unless they run too often in it.
fn short_cycle(jobs: [Timing]) -> Period? {
  claim if result is some(cycle) { all_repeat_after(jobs, cycle) }

  cycle = try Period.of(try folding.common_cycle(jobs, 1).to_int())
  if jobs.sum(job => i128(cycle / job.period)) <= max_runs { cycle } else { none }
}

// Wraps the jobs' overlaps around a period that divides their cycle. Returns jobs with that period
// that overlap at just those seconds, or none if there are none.
fn wrap_overlaps(jobs: [Timing], cycle: Period, period: Period) -> List<Timing>? {
  proved require all_repeat_after(jobs, cycle), mod(cycle, period) == 0
  claim every second: Second {
    overlap_in_step(jobs, second.time, period)
      == (result is some(stand_ins) and all_cover(stand_ins, second.time))
  }

  overlaps = sweep.overlaps_before(jobs, cycle)
  wrapped = spans.wrapped(overlaps, period)
  prove every second: Second {
    overlap_in_step(jobs, second.time, period) == is_in(wrapped, mod(second.time, period))
  } by {
    one_cycle_has_every_overlap(jobs, cycle, overlaps, period, second.time)
  }

  jobs_that_run_in(wrapped, period)
}

// Returns jobs that all run just in these spans. One runs from the first of them to the last, and
// each gap has one that rests just then.
fn jobs_that_run_in(overlaps: [Span], period: Period) -> List<Timing>? {
  proved require lie_before(overlaps, period), are_in_order(overlaps)
  claim every second: Second {
    is_in(overlaps, mod(second.time, period))
      == (result is some(jobs) and all_cover(jobs, second.time))
  } by {
    spans.is_in_a_span_or_a_gap(overlaps, mod(second.time, period))
  }

  first = try overlaps.first()
  last = try overlaps.last()
  var jobs = List.filled_by(overlaps.size - 1, at => {
    resting_between(overlaps[at].end, overlaps[at + 1].start, period)
  })

  if first.start > 0 or last.end < period {
    jobs.push(running_between(first.start, last.end, period))
  }

  jobs
}

fn running_between(start: Offset, end: Offset, period: Period) -> Timing {
  proved require start < end <= period
  claim every second: Second {
    result.covers(second.time) == (start <= mod(second.time, period) < end)
  }

  Timing { period, offset: start, duration: end - start }
}

fn resting_between(start: Offset, end: Offset, period: Period) -> Timing {
  proved require 0 < start < end <= period
  claim every second: Second {
    result.covers(second.time) != (start <= mod(second.time, period) < end)
  }

  Timing { period, offset: end, duration: period - (end - start) }
}
