// Finds the offsets that one group rules out for a new job, by solving congruences.
import ./collision { never_collide }
import ./existence
import ./families
import ./folding
import ./modular { Modulus, mod }
import ./new_job { NewJob }
import ./pattern { Pattern }
import ./spans { Span, add_span, is_in, lie_before }
import ./timing { Offset, Period, Second, Timing, all_cover }

part proofs/group_survey

pub fn group_pattern(jobs: [Timing], new: NewJob) -> Pattern {
  claim every offset: Offset {
    result.allows(offset) == never_collide(jobs + [new.placed_at(offset)])
  } by {
    new_job.colliding_is_meeting(jobs, new, offset)
  }

  core = folding.fold(jobs, new.period)
  core_cycle = folding.common_cycle(core, 1)
  cycle = modular.gcd(core_cycle, new.period)
  proof fold_carries_over(core, core_cycle.value(), cycle, jobs, new)

  // The cycle shows in the answer, so it's settled before the families are folded for speed.
  Pattern.of(offsets_that_meet(core, NewJob { ..new, period: cycle }), cycle)
}

fn offsets_that_meet(jobs: [Timing], new: NewJob) -> List<Span> {
  claim are_meeting_offsets(result, new.period, jobs, new)

  smaller = families.fold(jobs, new.period) else return []
  prove every offset: Offset { new.meets(smaller, offset) == new.meets(jobs, offset) } by {
    folding_the_group(smaller, jobs, new, offset)
  }

  probe_every_offset(smaller, new)
}

// Returns the offsets that are ruled out. It tries many at a time, more after each success and
// fewer after each failure, so a long span costs little more than a short one.
fn probe_every_offset(jobs: [Timing], new: NewJob) -> List<Span> {
  claim are_meeting_offsets(result, new.period, jobs, new)

  var ruled_out = List<Span>(), start = 0, width = 1
  while start < new.period {
    width = min(width, new.period - start)
    match probe(jobs, new, start, width) {
      :all_safe => {
        start += width
        width *= 2
      }
      :ruled_out_until(end) => {
        add_span(edit ruled_out, Span { start, end })
        start = end
      }
      :ruled_out_at(distance) => width = min(distance, width / 2)
    }
  }

  ruled_out
}

type Probe = all_safe | ruled_out_until(end: Offset) | ruled_out_at(distance: Int)

// Tries `width` offsets at once, as one longer job that runs whenever any of them would.
fn probe(jobs: [Timing], new: NewJob, start: Offset, width: Modulus) -> Probe {
  proved require start + width <= new.period
  claim match result {
    :all_safe => every offset in start..start + width { not new.meets(jobs, offset) }
    :ruled_out_until(end) => start < end <= new.period
      and every offset in start..end { new.meets(jobs, offset) }
    :ruled_out_at(distance) => 1 <= distance < width
  }

  wide = Timing { period: new.period, offset: start, duration: new.duration + width - 1 }
  time = existence.any_overlap(jobs + [wide], () => {}) else return :all_safe
  phase = wide.phase_at(time)
  if phase >= new.duration { return :ruled_out_at(phase - new.duration + 1) }

  // The new job would have to start after this overlap ends.
  length = timing.overlap_length(jobs, time) else new.period
  proof overlap_rules_out(jobs, new, start, time.value(), length)
  :ruled_out_until(min(start + phase + length, new.period))
}
