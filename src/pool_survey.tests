import random
import ./loads { Pool }
import ./model { job }
import ./pattern { is_allowed }

fn pattern_of(pool: Pool, new: NewJob) -> Pattern { pool_pattern(pool.members, pool.capacity, new) }

test "an offset is safe beside a pool exactly when the model says so" (seed: u64) {
  var rng = random.new(seed)
  pool = model.random_pool(edit rng)
  new = NewJob {
    period: [7, 8, 12, 18, 24, 60][rng.below(6)],
    duration: 1 + rng.below(1 + rng.below(9)),
  }

  found = pattern_of(pool, new)
  expect new.period % found.cycle == 0
  for offset in 0..2 * new.period {
    expect is_allowed(found, offset)
      == model.fits_in(model.enlarged_for(1, pool), job(new.period, offset, new.duration))
  }
}

test "overloads from many windows and laps all count" {
  members = [(job(4, 0, 1), 1), (job(200_000, 100_000, 20), 1), (job(200_000, 199_990, 12), 1)]
  found = pattern_of(model.pool_of(1, members), NewJob { period: 100, duration: 2 })
  expect found.cycle == 100
  expect found.ruled_out.map(span => (span.start, span.end))
    == [(0, 1), (3, 5), (7, 9), (11, 13), (15, 17), (91, 93), (95, 97), (99, 100)]
}

test "a pool's sweep stops once every offset is ruled out" {
  longest = modular.max_modulus
  members = [(job(2, 0, 1), 1), (job(longest, 0, 9), 1), (job(longest, 9, 9), 1)]
  found = pattern_of(model.pool_of(0, members), NewJob { period: 10, duration: 2 })
  expect found.cycle == 1 and found.ruled_out == [Span { start: 0, end: 1 }]
}
