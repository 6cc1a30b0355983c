import random
import ./loads { Pool }
import ./model { job, pool_of }
import ./timing { Timing }

fn folded_periods(jobs: [Timing], other_period: Int) -> List<Int> {
  fold(pool_of(1, jobs.map(one => (one, 1))).members, other_period).map(member => member.job.period)
}

test "only shared factors stay, and those of the other period" {
  jobs = [job(60 * 7, 0, 5), job(60 * 11, 30, 5), job(101, 0, 1)]
  expect folded_periods(jobs, 1) == [60, 60, 1]
  expect folded_periods(jobs, 7) == [60 * 7, 60, 1]
}

test "a member that might as well never stop lets an earlier one fold" {
  expect folded_periods([job(6, 0, 1), job(12, 1, 6)], 1) == [1, 1]
}

test "folding doesn't change whether the model finds an overload" (seed: u64) {
  var rng = random.new(seed)
  pool = model.random_pool(edit rng)
  folded = Pool { ..pool, members: fold(pool.members, 1) }
  expect (model.first_overload(folded) is none) == (model.first_overload(pool) is none)
}
