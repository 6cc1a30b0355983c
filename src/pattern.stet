// Which start offsets one group or pool leaves for a new job.
import ./existence
import ./families
import ./folding
import ./loads { Member, Pool, steady_load }
import ./modular { Modulus, mod }
import ./new_job { NewJob }
import ./pool_folding
import ./pool_survey
import ./spans { Span, is_in, lie_before }
import ./schedule { Group, Limit }
import ./timing { Offset, Period, Second, Timing, all_cover }

part proofs/pattern

// Offsets from `start` up to `end`, which are all safe or all ruled out.
pub data Stretch { start: Offset, end: Offset, is_safe: Bool }

pub spec fn Stretch.is_right(self, jobs: [Timing], new: NewJob) -> Bool {
  @start < @end and every offset in @start..@end { new.meets(jobs, offset) != @is_safe }
}

pub spec fn Stretch.is_right_for(self, limit: Limit, new: NewJob) -> Bool {
  @start < @end and every offset in @start..@end { new.breaks(limit, offset) != @is_safe }
}

pub type Pattern {
  pub readonly limit: Limit,
  pub readonly new: NewJob,
  // The stretches cover one cycle, and then repeat.
  pub readonly cycle: Period,
  stretches: List<Stretch>,
}
  claim describe(@stretches, @cycle, @limit, @new), repeats(@limit, @new, @cycle)

pub spec fn all_allow(patterns: [Pattern], offset: Int) -> Bool {
  every one in patterns { not one.new.breaks(one.limit, offset) }
}

pub fn Pattern.of(limit: Limit, new: NewJob) -> Pattern {
  claim result.limit == limit and result.new == new

  (cycle, stretches) = match limit {
    :group(group) => survey_group(group, new)
    :pool(pool) => survey_pool(pool, new)
  }

  if stretches is [only] {
    return Pattern { limit, new, cycle: 1, stretches: [Stretch { ..only, end: 1 }] }
  }

  Pattern { limit, new, cycle, stretches }
}

fn survey_group(group: Group, new: NewJob) -> (Period, List<Stretch>) {
  claim describe(result.1, result.0, :group(group), new), repeats(:group(group), new, result.0)

  core = folding.fold(group.jobs, new.period)
  core_cycle = folding.common_cycle(core, 1)
  cycle = modular.gcd(core_cycle, new.period)
  proof fold_carries_over(core, core_cycle.value(), cycle, group.jobs, new)

  // The cycle shows in the answer, so it's settled before the families are folded for speed.
  (cycle, survey_by_families(core, NewJob { ..new, period: cycle }))
}

fn survey_by_families(jobs: [Timing], new: NewJob) -> List<Stretch> {
  claim follow_on(result, new.period) and every stretch in result { stretch.is_right(jobs, new) }

  smaller = families.fold(jobs, new.period)
    else return [Stretch { start: 0, end: new.period, is_safe: true }]
  prove every offset: Offset { new.meets(smaller, offset) == new.meets(jobs, offset) } by {
    folding_the_group(smaller, jobs, new, offset)
  }

  survey(smaller, new)
}

fn survey_pool(pool: Pool, new: NewJob) -> (Period, List<Stretch>) {
  claim describe(result.1, result.0, :pool(pool), new), repeats(:pool(pool), new, result.0)

  core = pool_folding.fold(pool.members, new.period)
  core_cycle = loads.common_cycle(core)
  cycle = modular.gcd(core_cycle, new.period)
  proof modular.gcd_divides(core_cycle.value(), new.period, cycle)
  prove every offset: Offset {
    new.overloads(pool.members, pool.capacity, offset)
      == NewJob { ..new, period: cycle }.overloads(core, pool.capacity, mod(offset, cycle))
  } by {
    folding_the_pool(core, pool.members, pool.capacity, new, offset)
    folding_the_new_job_in_a_pool(core, pool.capacity, core_cycle.value(), cycle, new, offset)
  }

  (cycle, pool_survey.survey(core, pool.capacity, core_cycle, NewJob { ..new, period: cycle }))
}

// Sorts every offset in the period into stretches. It tries many offsets at a time, more after each
// success and fewer after each failure, so a long stretch costs little more than a short one.
fn survey(jobs: [Timing], new: NewJob) -> List<Stretch> {
  claim follow_on(result, new.period) and every stretch in result { stretch.is_right(jobs, new) }

  var stretches = List<Stretch>(), start = 0, width = 1
  while start < new.period {
    width = min(width, new.period - start)
    match probe(jobs, new, start, width) {
      :known(stretch) => {
        add_stretch(edit stretches, stretch)
        start = stretch.end
        if stretch.is_safe { width *= 2 }
      }
      :ruled_out_at(distance) => width = min(distance, width / 2)
    }
  }

  stretches
}

pub fn add_stretch(edit stretches: List<Stretch>, next: Stretch) {
  if edit stretches.last() is some(last) and last.is_safe == next.is_safe {
    last.end = next.end
  } else {
    stretches.push(next)
  }
}

type Probe = known(Stretch) | ruled_out_at(distance: Int)

// Tries `width` offsets at once, as one longer job that runs whenever any of them would.
fn probe(jobs: [Timing], new: NewJob, start: Offset, width: Modulus) -> Probe {
  proved require start + width <= new.period
  claim match result {
    :known(stretch) =>
      stretch.start == start and stretch.end <= new.period and stretch.is_right(jobs, new)
    :ruled_out_at(distance) => 1 <= distance < width
  }

  wide = Timing { period: new.period, offset: start, duration: new.duration + width - 1 }
  time = existence.any_overlap(jobs + [wide], () => {})
    else return :known(Stretch { start, end: start + width, is_safe: true })

  phase = wide.phase_at(time)
  if phase >= new.duration { return :ruled_out_at(phase - new.duration + 1) }

  // The new job would have to start after this overlap ends.
  length = timing.overlap_length(jobs, time) else new.period
  proof overlap_rules_out(jobs, new, start, time.value(), length)
  :known(Stretch { start, end: min(start + phase + length, new.period), is_safe: false })
}

// Returns the offsets that are ruled out in the first cycle.
pub fn Pattern.ruled_out(self) -> List<Span> {
  claim lie_before(result, @cycle)
  claim every offset: Offset {
    is_in(result, mod(offset, @cycle)) == @new.breaks(@limit, offset)
  } by {
    some_stretch_has(@stretches, @cycle, mod(offset, @cycle))
  }

  @stretches
    .filter(stretch => not stretch.is_safe)
    .map(stretch => Span { start: stretch.start, end: stretch.end })
}
