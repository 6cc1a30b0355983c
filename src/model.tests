// A slow model of the spec, which watches the clock one second at a time.
import random
import ./constraint { JoinedPool }
import ./loads { Member, Pool }
import ./timing { Timing }

type SmallPeriod = Int where 1 <= it <= 12
type SmallOffset = Int where 0 <= it <= 15
type SmallDuration = Int where 1 <= it <= 5

pub data SmallJob { period: SmallPeriod, offset: SmallOffset, duration: SmallDuration }
pub type SmallGroup = List<SmallJob> where 1 <= it.size <= 4

pub fn job(period: Int, offset: Int, duration: Int) -> Timing {
  Timing { period, offset, duration }
}

pub fn timings(group: SmallGroup) -> List<Timing> {
  group.map(small => job(small.period, small.offset, small.duration))
}

pub fn are_all_running(jobs: [Timing], time: Int) -> Bool {
  jobs.all(one => time >= one.offset and (time - one.offset) % one.period < one.duration)
}

// By this time every job has started, and they've been through a full cycle since.
fn settled(jobs: [Timing]) -> Int {
  var cycle = 1
  for one in jobs { cycle = cycle / cycle.gcd(one.period) * one.period }
  cycle + (jobs.map(one => one.offset).max() else 0)
}

pub fn first_overlap(jobs: [Timing]) -> Int? {
  for time in 0..settled(jobs) {
    if are_all_running(jobs, time) { return time }
  }

  none
}

// A job that runs for a whole period never stops.
pub fn overlap_length(jobs: [Timing], start: Int) -> Int? {
  for length in 0..=jobs.sum(one => one.period) {
    if not are_all_running(jobs, start + length) { return length }
  }

  none
}

pub fn is_safe(jobs: [Timing], period: Int, offset: Int, duration: Int) -> Bool {
  first_overlap(jobs + [job(period, offset, duration)]) is none
}

// Each member is a job and its load. The first is named j0.
pub fn pool_of(capacity: Int, members: [(Timing, Int)]) -> Pool {
  named = List.filled_by(members.size, at => Member {
    name: "j{at}",
    job: members[at].0,
    load: members[at].1,
  })

  Pool { name: "p", capacity, members: named }
}

// Most of these share factors, so that many pools are clear.
const pool_periods = [1, 4, 5, 6, 7, 8, 12, 12, 24, 24, 60]

// Some members start late, some never stop, and some are heavier than the pool.
pub fn random_pool(edit rng: random.Rng) -> Pool {
  count = 1 + rng.below(7)
  members = List.filled_by(count, _ => {
    period = pool_periods[rng.below(pool_periods.size)]
    offset = rng.below(if rng.below(4) == 0 { 300 } else { period })
    (job(period, offset, 1 + rng.below(1 + period / 3 + rng.below(3))), 1 + rng.below(4))
  })

  pool_of(rng.below(members.sum(member => member.1) + 1), members)
}

pub fn running(pool: Pool, time: Int) -> List<Member> {
  pool.members.filter(member => are_all_running([member.job], time))
}

pub fn load(pool: Pool, time: Int) -> Int { running(pool, time).sum(member => member.load) }

pub fn first_overload(pool: Pool) -> Int? {
  for time in 0..settled(pool.members.map(member => member.job)) {
    if load(pool, time) > pool.capacity { return time }
  }

  none
}

// A member that has stopped doesn't count again. One that runs for a whole period never stops.
pub fn overload_length(pool: Pool, start: Int) -> Int? {
  var lasting = copy pool
  for length in 0..=pool.members.sum(member => member.job.period) {
    lasting.members = running(lasting, start + length)
    if load(lasting, start + length) <= pool.capacity { return length }
  }

  none
}

// Makes the pool just so much larger that a new job with this load leaves the room that it had.
pub fn enlarged_for(new_load: Int, pool: Pool) -> JoinedPool {
  JoinedPool { pool: Pool { ..pool, capacity: pool.capacity + new_load }, load: new_load }
}

pub fn fits_in(joined: JoinedPool, new: Timing) -> Bool {
  pool = joined.pool
  for time in 0..settled(pool.members.map(member => member.job) + [new]) {
    if are_all_running([new], time) and load(pool, time) + joined.load > pool.capacity {
      return false
    }
  }

  true
}

// What --pick prints, given all the safe offsets below `cycle`. Middles are in half seconds.
pub fn picked_offset(safe: [Int], cycle: Int) -> Int {
  if safe.size == cycle { return 0 }

  var ranges = List<(Int, Int, Int)>()
  for first in safe.filter(offset => not safe.has((offset + cycle - 1) % cycle)) {
    var last = first
    while safe.has((last + 1) % cycle) { last += 1 }
    ranges.push((last - first + 1, (first + last) % (2 * cycle), first))
  }

  (width, halves, first) = ranges.min_by(range => (-range.0, range.1)) else panic("none is safe")
  widest = List.filled_by(width, at => (first + at) % cycle)
  middle = widest.find(halves / 2) else panic("the middle is in its range")
  minute = widest[..middle + 1].find(halves / 120 * 60) else return widest[middle]
  widest[if middle - minute <= minute { minute } else { middle }]
}
