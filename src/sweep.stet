// The search that suits jobs with short rests: whenever one is idle, jump to its next start.
import big { Integer }
import ./modular { Modulus, max_modulus, mod }
import ./timing { Timing, is_clear_between }

// Moves forward over time that has no overlap. It stops at the first overlap, or earlier once it
// has gone through the jobs `rounds` times or passed `reach` seconds.
pub fn skip_clear_time(
  jobs: [Timing],
  from: Integer,
  rounds: Int,
  reach: Modulus = max_modulus,
) -> Integer {
  claim result.value() >= from.value()
  claim is_clear_between(jobs, from.value(), result.value())

  phases = jobs.map(job => job.phase_at(from))
  var elapsed = 0
  for _ in 0..rounds {
    // Each jump passes only time in which some job is idle.
    invariant elapsed >= 0 and is_clear_between(jobs, from.value(), from.value() + elapsed)

    before = elapsed
    for at, job in jobs {
      if elapsed > reach { break }
      phase = (phases[at] + elapsed) % job.period
      if phase >= job.duration {
        proof idle_until_next_start(job, from.value(), elapsed, phase)
        elapsed += job.period - phase
      }
    }

    if elapsed == before { break }
  }

  from.add_int(elapsed)
}

proof fn idle_until_next_start(job: Timing, from: Int, elapsed: Int, phase: Int) {
  require elapsed >= 0, phase >= job.duration
  require phase == (mod(from - job.offset, job.period) + elapsed) % job.period

  spec now = from + elapsed
  claim every time in now..now + job.period - phase { not job.covers(time) }
}
