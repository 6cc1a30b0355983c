import random
import ./collision { Answer, at }
import ./model { job, pool_of }

fn answer(pool: Pool, horizon: Int? = none) -> Answer {
  found = first_overload(pool, horizon, _ => {})
  length = if found is :conflict_at(time) { pool.overload_length(time) } else { none }
  Answer { found, length }
}

fn verdict_of(pool: Pool, horizon: Int? = none) -> Verdict { answer(pool, horizon).found }

test "the first overload and its length are the model's" (seed: u64) {
  var rng = random.new(seed)
  pool = model.random_pool(edit rng)
  time = model.first_overload(pool) else {
    expect verdict_of(pool, each(none, 5)) == :clear_forever
    return
  }

  expect answer(pool, each(none, time + 1)) == at(time, model.overload_length(pool, time))
  if time > 0 { expect verdict_of(pool, time) == :clear_until(time) }
}

test "a pool that only all its members overload has a group's verdict" (seed: u64) {
  var rng = random.new(seed)
  count = 2 + rng.below(3)
  jobs = List.filled_by(count, _ => {
    job(6 * (1 + rng.below(100_000)), rng.below(1_000_000), 1 + rng.below(4))
  })

  expect answer(pool_of(count - 1, jobs.map(one => (one, 1)))) == collision.answer(jobs)
}

test "an overload lasts past the end of a run that it doesn't need, but takes in no later start" {
  members = [(job(60, 0, 5), 1), (job(60, 0, 20), 2), (job(60, 0, 30), 2), (job(60, 10, 40), 2)]
  expect answer(pool_of(3, members)) == at(0, 20)
}

test "a job that never stops counts once, and may overload a pool forever" {
  members = [(job(10, 0, 25), 2), (job(20, 7, 20), 2), (job(60, 0, 30), 1)]
  expect verdict_of(pool_of(5, members)) == :clear_forever
  expect answer(pool_of(4, members)) == at(7, 23)
  expect answer(pool_of(3, members)) == at(7, none)
}

test "an overload may be too far away for 128 bits" {
  periods = [999_999_999_999_999_989, 1_000_000_000_000_000_000, 999_999_999_999_999_999]
  var product = Integer.from_int(1)
  for period in periods { product = product.mul_int(period) }
  expect answer(pool_of(2, periods.map(period => (job(period, period - 1, 1), 1))))
    == Answer { found: :conflict_at(product.sub_int(1)), length: 1 }
}

test "a small pool is clear forever even if its cycle doesn't fold" {
  half = collision.near_future / 2  // As for a group, a horizon skips the test of longer periods.
  members = [(job(2, 0, 1), 1), (job(2 * half, 0, half), 2), (job(2 * half, half, half), 2)]
  expect verdict_of(pool_of(3, members), each(none, 100)) == :clear_forever
}

test "a horizon stops a search that has too many groups and too long a cycle" {
  members = List.filled_by(40, index => (job(100_003 + 2 * index, 1000 * index, 1), 1))
  expect verdict_of(pool_of(20, members), 86_400) == :clear_until(86_400)
}

test "progress moves forward, and never past the overload" {
  var reported = List<Int>()
  members = [(job(86_400, 0, 1), 1), (job(86_401, 1, 1), 1), (job(86_400, 86_399, 1), 1)]
  pool = pool_of(1, members)
  found = first_overload(pool, none, time => {
    reported.push(time.to_int() else panic("it's past the overload"))
  })

  expect answer(pool) == at(86_400 * 86_399 - 1) and found == verdict_of(pool)
  expect reported.is_sorted() and reported.last() is some(last) and last < 86_400 * 86_399
}
