// Finds the first second at which a pool is overloaded, by whichever search suits the pool.
import big { Integer }
import ./loads { Pool }
import ./modular { max_modulus }
import ./pool_folding
import ./pool_groups
import ./pool_sweep
import ./timing { Second }
import ./verdict { Verdict }

pub spec fn is_right(found: Verdict, pool: Pool, horizon: Int?) -> Bool {
  match found {
    :conflict_at(time) => pool.is_overloaded(time.value()) and pool.is_clear_before(time.value())
    :clear_until(end) => horizon == end and pool.is_clear_before(end)
    :clear_forever => pool.is_clear_forever()
  }
}

// With a horizon, the search may stop there. As it goes on, it tells `on_progress` how much time is
// known to be clear.
pub fn first_overload(pool: Pool, horizon: Int?, on_progress: fn(Integer)) -> Verdict {
  claim is_right(result, pool, horizon)
  claim (result is :conflict_at(_)) != pool.is_clear(horizon)

  if is_plainly_clear(pool) { return :clear_forever }
  if not pool_sweep.has_short_cycle(pool.members)
      and pool_groups.split(pool.members, pool.capacity) is some(groups) {
    // Setting up thousands of groups takes far longer than sweeping up to an early overload.
    swept = min(horizon else max_modulus, early_days(pool))
    if pool_sweep.first_overload(pool, swept, on_progress) is some(time) {
      return :conflict_at(time)
    }

    return pool_groups.first_collision(groups, swept, horizon, on_progress)
  }

  if pool_sweep.first_overload(pool, horizon, on_progress) is some(time) {
    return :conflict_at(time)
  }

  Verdict.clear_within(horizon)
}

// A test that settles most clear pools. It's only quick on a short cycle, so it skips any other.
fn is_plainly_clear(pool: Pool) -> Bool {
  claim if result { pool.is_clear_forever() }

  prove every second: Second {
    loads.load_at(pool.members, second.time) <= loads.steady_load(pool.members, second.time)
  } by {
    loads.load_is_bounded(pool.members, second.time)
  }

  core = pool_folding.fold(pool.members, 1)
  pool_sweep.has_short_cycle(core)
    and pool_sweep.first_steady_overload(core, pool.capacity, 0, none, _ => {}) is none
}

const runs_in_early_days = 10_000

// Returns a time by which no member has run very often.
fn early_days(pool: Pool) -> Int {
  shortest = pool.members.map(member => member.job.period).min() else 1
  min(shortest, max_modulus / runs_in_early_days) * runs_in_early_days
}
