import random
import ./model { SmallGroup, SmallJob, job }

fn pattern_of(jobs: [Timing], period: Int, duration: Int) -> Pattern {
  Pattern.of(:group(Group { names: [], jobs }), NewJob { period, duration })
}

fn Pattern.allows(self, offset: Int) -> Bool {
  not @ruled_out().any(span => span.start <= offset % @cycle < span.end)
}

test "an offset is safe exactly when the model says so" (group: SmallGroup, new: SmallJob) {
  jobs = model.timings(group)
  found = pattern_of(jobs, new.period, new.duration)
  for offset in 0..2 * new.period {
    expect found.allows(offset) == model.is_safe(jobs, new.period, offset, new.duration)
  }
}

test "the new job may start as another ends, and end as it starts" {
  found = pattern_of([job(60, 0, 10)], 3600, 5)
  expect found.cycle == 60
  expect found.ruled_out() == [Span { start: 0, end: 10 }, Span { start: 56, end: 60 }]
}

test "the longest period isn't tried an offset at a time" {
  longest = modular.max_modulus
  found = pattern_of([job(longest, 0, longest / 2)], longest, 10)
  expect found.stretches.map(stretch => stretch.end) == [longest / 2, longest - 9, longest]
}

test "an offset is safe beside a pool exactly when the model says so" (seed: u64) {
  var rng = random.new(seed)
  pool = model.random_pool(edit rng)
  new = NewJob {
    period: [7, 8, 12, 18, 24, 60][rng.below(6)],
    duration: 1 + rng.below(1 + rng.below(9)),
  }

  found = Pattern.of(:pool(pool), new)
  expect new.period % found.cycle == 0
  for offset in 0..2 * new.period {
    expect found.allows(offset) == model.fits_beside(pool, job(new.period, offset, new.duration))
  }
}

test "overloads from many windows and laps all count" {
  members = [(job(4, 0, 1), 1), (job(200_000, 100_000, 20), 1), (job(200_000, 199_990, 12), 1)]
  found = Pattern.of(:pool(model.pool_of(1, members)), NewJob { period: 100, duration: 2 })
  expect found.stretches
      .filter(stretch => stretch.is_safe)
      .map(stretch => (stretch.start, stretch.end))
    == [(1, 3), (5, 7), (9, 11), (13, 15), (17, 91), (93, 95), (97, 99)]
}

test "a pool's sweep stops once every offset is ruled out" {
  longest = modular.max_modulus
  members = [(job(2, 0, 1), 1), (job(longest, 0, 9), 1), (job(longest, 9, 9), 1)]
  found = Pattern.of(:pool(model.pool_of(0, members)), NewJob { period: 10, duration: 2 })
  expect found.stretches == [Stretch { start: 0, end: 1, is_safe: false }]
}
