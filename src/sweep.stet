// The search that suits jobs with short rests: whenever one is idle, jump to its next start.
import big { Integer }
import ./modular { Modulus, max_modulus, mod }
import ./spans { Span, add_span, is_in, lie_before }
import ./timing { Period, Timing, all_cover, is_clear_between }

// Moves forward over time that has no overlap. It stops at the first overlap, or earlier once it
// has gone through the jobs `rounds` times or passed `reach` seconds.
pub fn skip_clear_time(
  jobs: [Timing],
  from: Integer,
  rounds: Int,
  reach: Modulus = max_modulus,
) -> Integer {
  claim result.value() >= from.value()
  claim is_clear_between(jobs, from.value(), result.value())

  phases = jobs.map(job => job.phase_at(from))
  var elapsed = 0
  for _ in 0..rounds {
    // Each jump passes only time in which some job is idle.
    invariant elapsed >= 0 and is_clear_between(jobs, from.value(), from.value() + elapsed)

    before = elapsed
    for at, job in jobs {
      if elapsed > reach { break }
      phase = (phases[at] + elapsed) % job.period
      if phase >= job.duration {
        proof idle_until_next_start(job, from.value(), elapsed, phase)
        elapsed += job.period - phase
      }
    }

    if elapsed == before { break }
  }

  from.add_int(elapsed)
}

// Returns the seconds below `end` at which the jobs overlap.
pub fn overlaps_before(jobs: [Timing], end: Period) -> List<Span> {
  claim lie_before(result, end)
  claim every time in 0..end { is_in(result, time) == all_cover(jobs, time) }

  var overlaps = List<Span>(), now = 0
  while now < end {
    invariant 0 <= now <= end and lie_before(overlaps, now)

    // Each step passes either time in which some job is idle, or one whole overlap.
    invariant every time in 0..now { is_in(overlaps, time) == all_cover(jobs, time) }

    var idle_until = now, running_until = end
    for at, job in jobs {
      invariant now < running_until <= end
      invariant idle_until > now or every time in now..running_until { all_cover(jobs[..at], time) }

      if job.duration >= job.period { continue }
      phase = (now - job.offset).floor_mod(job.period)
      proof phase_runs_on(job, now, phase)
      if phase < job.duration {
        running_until = min(running_until, now + job.duration - phase)
      } else {
        idle_until = max(idle_until, now + job.period - phase)
      }
    }

    if idle_until > now {
      now = min(idle_until, end)
    } else {
      add_span(edit overlaps, Span { start: now, end: running_until })
      now = running_until
    }
  }

  overlaps
}

proof fn phase_runs_on(job: Timing, now: Int, phase: Int) {
  require phase == (now - job.offset).floor_mod(job.period)
  claim every time in now..now + job.period - phase {
    job.covers(time) == (phase + time - now < job.duration)
  }
}

proof fn idle_until_next_start(job: Timing, from: Int, elapsed: Int, phase: Int) {
  require elapsed >= 0, phase >= job.duration
  require phase == (mod(from - job.offset, job.period) + elapsed) % job.period

  spec now = from + elapsed
  claim every time in now..now + job.period - phase { not job.covers(time) }
}
