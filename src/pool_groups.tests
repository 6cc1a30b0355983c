import random
import ./loads { Pool }
import ./model { job, pool_of }

fn groups_for(pool: Pool) -> List<List<Timing>>? { split(pool.members, pool.capacity) }

fn equal_members(count: Int) -> List<(Timing, Int)> {
  List.filled_by(count, at => (job(100, at, 1), 1))
}

test "a pool is overloaded just when one of its groups collides" (seed: u64) {
  var rng = random.new(seed)
  pool = model.random_pool(edit rng)
  groups = groups_for(pool) else panic("it has few members")
  for time in 0..400 {
    expect groups.any(jobs => model.are_all_running(jobs, time))
      == (model.load(pool, time) > pool.capacity)
  }
}

test "no group has a job to spare" {
  (light, middling, heavy) = (job(1, 0, 1), job(2, 0, 1), job(3, 0, 1))
  expect groups_for(pool_of(4, [(light, 2), (middling, 3), (heavy, 5)]))
    == [[heavy], [light, middling]]
}

test "two of twenty jobs at a time takes 1,140 groups, and twenty of forty too many" {
  expect groups_for(pool_of(2, equal_members(20)))?.size == 1140
  expect groups_for(pool_of(20, equal_members(40))) is none
}

fn verdict_of(pool: Pool, horizon: Int? = none) -> Verdict {
  first_collision(groups_for(pool) else panic("it has few members"), 0, horizon, _ => {})
}

test "the first collision among a pool's groups is the model's first overload" (seed: u64) {
  var rng = random.new(seed)
  pool = model.random_pool(edit rng)
  time = model.first_overload(pool) else {
    expect verdict_of(pool) == :clear_forever
    return
  }

  expect verdict_of(pool, each(none, time + 1)) == :conflict_at(Integer.from_int(time))
  if time > 0 { expect verdict_of(pool, time) == :clear_until(time) }
}

test "a group that's too hard to solve doesn't hold up one that collides sooner" {
  primes = [1009, 1013, 1019, 1021, 1031, 1033, 1039, 1049, 1051, 1061, 1063, 1069]
  hard = primes.map(prime => job(prime, prime * prime % 1000, 20))
  drifting: List<Timing> = [job(86_400, 0, 1), job(86_401, 1, 1)]
  expect first_collision([hard, drifting], 0, none, _ => {})
    == :conflict_at(Integer.from_int(86_400 * 86_400))
}

test "groups that only the whole search can clear" {
  clear: List<Timing> = [job(15, 1, 3), job(21, 16, 4), job(35, 32, 2)]
  expect first_collision([clear, clear], 0, none, _ => {}) == :clear_forever
}
