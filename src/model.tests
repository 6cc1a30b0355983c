// A slow model of the spec, which watches the clock one second at a time.
import ./timing { Timing }

type SmallPeriod = Int where 1 <= it <= 12
type SmallOffset = Int where 0 <= it <= 15
type SmallDuration = Int where 1 <= it <= 5

pub data SmallJob { period: SmallPeriod, offset: SmallOffset, duration: SmallDuration }
pub type SmallGroup = List<SmallJob> where 1 <= it.size <= 4

pub fn job(period: Int, offset: Int, duration: Int) -> Timing {
  Timing { period, offset, duration }
}

pub fn timings(group: SmallGroup) -> List<Timing> {
  group.map(small => job(small.period, small.offset, small.duration))
}

pub fn are_all_running(jobs: [Timing], time: Int) -> Bool {
  jobs.all(one => time >= one.offset and (time - one.offset) % one.period < one.duration)
}

// Once every job has started, the schedule repeats, so watching one full cycle settles it.
pub fn first_overlap(jobs: [Timing]) -> Int? {
  var cycle = 1, last_start = 0
  for one in jobs {
    cycle = cycle / cycle.gcd(one.period) * one.period
    last_start = max(last_start, one.offset)
  }

  for time in 0..last_start + cycle {
    if are_all_running(jobs, time) { return time }
  }

  none
}

// A job that runs for a whole period never stops.
pub fn overlap_length(jobs: [Timing], start: Int) -> Int? {
  for length in 0..=jobs.sum(one => one.period) {
    if not are_all_running(jobs, start + length) { return length }
  }

  none
}

pub fn is_safe(jobs: [Timing], period: Int, offset: Int, duration: Int) -> Bool {
  first_overlap(jobs + [job(period, offset, duration)]) is none
}
