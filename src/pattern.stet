// Which start offsets one group leaves for a new job.
import ./collision { never_collide }
import ./existence
import ./folding
import ./modular { Modulus, mod }
import ./schedule { Group }
import ./timing { Offset, Period, Second, Timing, all_cover }

part proofs/pattern

pub data NewJob { period: Period, duration: Modulus }

// Started at this offset, the new job never runs while all of the group's jobs do.
pub spec fn NewJob.is_safe(self, group: Group, offset: Offset) -> Bool {
  opaque
  never_collide(group.jobs + [Timing { period: @period, offset, duration: @duration }])
}

// The opposite of `is_safe`, as a congruence.
pub spec fn NewJob.meets(self, jobs: [Timing], offset: Int) -> Bool {
  opaque
  any second: Second {
    all_cover(jobs, second.time) and mod(second.time - offset, @period) < @duration
  }
}

// Offsets from `start` up to `end`, which are all safe or all ruled out.
pub data Stretch { start: Offset, end: Offset, is_safe: Bool }

pub spec fn Stretch.is_right(self, jobs: [Timing], new: NewJob) -> Bool {
  @start < @end and every offset in @start..@end { new.meets(jobs, offset) != @is_safe }
}

pub type Pattern {
  pub readonly group: Group,
  pub readonly new: NewJob,
  // The stretches cover one cycle, and then repeat.
  pub readonly cycle: Period,
  stretches: List<Stretch>,
}
  claim describe(@stretches, @cycle, @group.jobs, @new), repeats(@group.jobs, @new, @cycle)

pub fn Pattern.of(group: Group, new: NewJob) -> Pattern {
  claim result.group == group and result.new == new

  core = folding.fold(group.jobs, new.period)
  core_cycle = folding.common_cycle(core, 1)
  cycle = modular.gcd(core_cycle, new.period)
  stretches = survey(core, NewJob { ..new, period: cycle })
  proof survey_carries_over(stretches, core, core_cycle.value(), cycle, group.jobs, new)
  if stretches is [only] {
    return Pattern { group, new, cycle: 1, stretches: [Stretch { ..only, end: 1 }] }
  }

  Pattern { group, new, cycle, stretches }
}

// Sorts every offset in the period into stretches. It tries many offsets at a time, more after each
// success and fewer after each failure, so a long stretch costs little more than a short one.
fn survey(jobs: [Timing], new: NewJob) -> List<Stretch> {
  claim describe(result, new.period, jobs, new)

  var stretches = List<Stretch>(), start = 0, width = 1
  while start < new.period {
    width = min(width, new.period - start)
    match probe(jobs, new, start, width) {
      :known(stretch) => {
        add_stretch(edit stretches, stretch)
        start = stretch.end
        if stretch.is_safe { width *= 2 }
      }
      :ruled_out_at(distance) => width = min(distance, width / 2)
    }
  }

  stretches
}

fn add_stretch(edit stretches: List<Stretch>, next: Stretch) {
  if edit stretches.last() is some(last) and last.is_safe == next.is_safe {
    last.end = next.end
  } else {
    stretches.push(next)
  }
}

type Probe = known(Stretch) | ruled_out_at(distance: Int)

// Tries `width` offsets at once, as one longer job that runs whenever any of them would.
fn probe(jobs: [Timing], new: NewJob, start: Offset, width: Modulus) -> Probe {
  proved require start + width <= new.period
  claim match result {
    :known(stretch) =>
      stretch.start == start and stretch.end <= new.period and stretch.is_right(jobs, new)
    :ruled_out_at(distance) => 1 <= distance < width
  }

  wide = Timing { period: new.period, offset: start, duration: new.duration + width - 1 }
  time = existence.any_overlap(jobs + [wide], () => {})
    else return :known(Stretch { start, end: start + width, is_safe: true })

  phase = wide.phase_at(time)
  if phase >= new.duration { return :ruled_out_at(phase - new.duration + 1) }

  // The new job would have to start after this overlap ends.
  length = timing.overlap_length(jobs, time) else new.period
  proof overlap_rules_out(jobs, new, start, time.value(), length)
  :known(Stretch { start, end: min(start + phase + length, new.period), is_safe: false })
}

// Returns the stretch that begins at `start`, cut off at `end`.
pub fn Pattern.stretch_at(self, start: Offset, end: Offset) -> Stretch {
  proved require start < end
  claim result.start == start and result.end <= end and result.is_right(@group.jobs, @new)

  phase = start % @cycle
  found = @stretches[@stretches.partition_point(stretch => stretch.end <= phase)]
  until = if @cycle == 1 { end } else { min(start + found.end - phase, end) }
  proof stretch_repeats(found, @cycle, @group.jobs, @new, start, until)
  Stretch { start, end: until, is_safe: found.is_safe }
}
