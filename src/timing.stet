// When jobs run. The spec functions here are the words in which all the rules are claimed.
import big { Integer }
import ./modular { Modulus, max_modulus, mod, remainder }

part proofs/timing

pub type Period = Modulus
pub type Offset = Int where 0 <= it <= max_modulus
pub type Length = Int where it >= 1

// All three are in seconds. The first run starts `offset` seconds after time zero.
pub data Timing { period: Period, offset: Offset, duration: Length }

// A second that may be any distance away, since `every t: Int` would stop at 64 bits.
pub spec data Second { time: Int }
pub spec data Run { number: Int }

// A run includes the second at which it starts, and not the one at which it ends.
pub spec fn Timing.is_in_run(self, run: Run, time: Int) -> Bool {
  start = @offset + run.number * @period
  run.number >= 0 and start <= time < start + @duration
}

pub spec fn Timing.is_running(self, time: Int) -> Bool {
  opaque
  any run: Run { @is_in_run(run, time) }
}

pub spec fn all_running(jobs: [Timing], time: Int) -> Bool {
  every job in jobs { job.is_running(time) }
}

// Like `is_running`, but as if the job had always been repeating, which makes it a congruence.
pub spec fn Timing.covers(self, time: Int) -> Bool { mod(time - @offset, @period) < @duration }

pub spec fn all_cover(jobs: [Timing], time: Int) -> Bool {
  every job in jobs { job.covers(time) }
}

pub spec fn is_clear_between(jobs: [Timing], from: Int, to: Int) -> Bool {
  every time in from..to { not all_cover(jobs, time) }
}

// The same jobs, where only the first second of one job's runs counts.
pub spec fn starting(jobs: [Timing], at: Int) -> [Timing] {
  if 0 <= at < jobs.size { jobs.with_item_at(at, Timing { ..jobs[at], duration: 1 }) } else { jobs }
}

// Returns how far the job is into its period.
pub fn Timing.phase_at(self, time: Integer) -> Int {
  claim result == mod(time.value() - @offset, @period)

  remainder(time.sub_int(@offset), @period)
}

pub fn Timing.is_running_at(self, time: Integer) -> Bool {
  claim result == @is_running(time.value())

  proof running_is_covering(self, time.value())
  time.compare(Integer.from_int(@offset)) >= 0 and @phase_at(time) < @duration
}

pub fn overlap_at(jobs: [Timing], time: Integer) -> Bool {
  claim result == all_cover(jobs, time.value())

  jobs.all(job => job.phase_at(time) < job.duration)
}

// Returns how many seconds are left of the overlap at `time`, or none if no job ever stops.
pub fn overlap_length(jobs: [Timing], time: Integer) -> Modulus? {
  proved require all_cover(jobs, time.value())
  claim (result is none) == jobs.all(job => job.duration >= job.period)
  claim if result is some(length) {
    not all_cover(jobs, time.value() + length)
      and every later in time.value()..time.value() + length { all_cover(jobs, later) }
  }

  var shortest: Modulus? = none
  for at, job in jobs {
    invariant (shortest is none) == jobs[..at].all(seen => seen.duration >= seen.period)
    invariant if shortest is some(length) {
      not all_cover(jobs, time.value() + length)
        and every seen in jobs[..at] { seen.keeps_covering(time.value(), length) }
    }

    if job.duration >= job.period { continue }
    left = job.duration - job.phase_at(time)
    proof phase_advances(job, time.value(), left)
    shortest = min(shortest else left, left)
  }

  proof if shortest is some(length) { overlap_continues(jobs, time.value(), length) }
  shortest
}
