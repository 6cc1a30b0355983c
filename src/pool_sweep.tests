import random
import ./model { job, pool_of }

fn first(pool: Pool, horizon: Int? = none) -> Int? {
  first_overload(pool, horizon, _ => {})?.to_int()
}

test "the first overload is the model's, if it's before the horizon" (seed: u64) {
  var rng = random.new(seed)
  pool = model.random_pool(edit rng)
  expected = model.first_overload(pool)
  expect first(pool) == expected

  horizon = 1 + rng.below(2 * (expected else 100) + 1)
  expect first(pool, horizon) == if expected is some(time) and time < horizon { time } else { none }
}

test "exactly full is fine, and so is a handover" {
  expect first(pool_of(5, [(job(60, 0, 40), 2), (job(60, 30, 30), 3)])) is none
  expect first(pool_of(4, [(job(60, 0, 40), 2), (job(60, 30, 30), 3)])) == 30
  expect first(pool_of(4, [(job(60, 0, 30), 2), (job(60, 30, 30), 3)])) is none
}

test "the wait for a late member isn't walked" {
  members = [(job(2, 0, 1), 1), (job(2, 1, 1), 1), (job(7, max_modulus, 1), 1)]
  expect first(pool_of(1, members)) == max_modulus
}

test "a sweep goes on past 64 bits" {
  members = [(job(max_modulus, 0, 1), 1), (job(max_modulus - 1, 100, 1), 1)]
  expect first_overload(pool_of(1, members), none, _ => {})
    == Integer.from_int(max_modulus).mul_int(100)
}

test "progress moves forward over many windows, and never past the overload" {
  var reported = List<Int>()
  pool = pool_of(1, [(job(86_400, 0, 1), 1), (job(86_401, 1, 1), 1)])
  found =
    first_overload(pool, none, time => reported.push(time.to_int() else panic("it's too far")))
  expect found?.to_int() == 86_400 * 86_400
  expect reported.is_sorted() and reported.last() is some(last) and last <= 86_400 * 86_400
}
