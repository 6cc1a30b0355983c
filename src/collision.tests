import random
import ./model { SmallGroup, job }

// A verdict, and for a conflict, how long it lasts.
pub data Answer { found: Verdict, length: Int? = none }

pub fn answer(jobs: [Timing], horizon: Int? = none) -> Answer {
  found = first_collision(jobs, horizon, _ => {})
  length = if found is :conflict_at(time) { timing.overlap_length(jobs, time) } else { none }
  Answer { found, length }
}

pub fn at(time: Int, length: Int? = 1) -> Answer {
  Answer { found: :conflict_at(Integer.from_int(time)), length }
}

fn verdict_of(jobs: [Timing], horizon: Int? = none) -> Verdict { answer(jobs, horizon).found }

test "the first collision is the model's" (group: SmallGroup) {
  jobs = model.timings(group)
  expected = model.first_overlap(jobs).map(time => at(time, model.overlap_length(jobs, time)))
  expect answer(jobs) == (expected else Answer { found: :clear_forever })
}

test "a job that ends just as another starts doesn't collide with it" {
  expect verdict_of([job(60, 0, 30), job(60, 30, 30)]) == :clear_forever
  expect answer([job(60, 0, 31), job(60, 30, 30)]) == at(30)
  expect answer([job(60, 0, 30), job(60, 30, 31)]) == at(60)
}

test "jobs with different periods may touch, in a larger group too" {
  expect verdict_of([job(60, 0, 10), job(90, 10, 20)]) == :clear_forever
  expect verdict_of([job(60, 0, 10), job(7, 0, 6), job(90, 10, 20)]) == :clear_forever
  expect answer([job(60, 0, 11), job(90, 10, 20)]) == at(10)
  expect answer([job(60, 0, 10), job(90, 10, 21)]) == at(120)
}

test "jobs that touch and then drift collide only once they share a second" {
  expect answer([job(60, 0, 10), job(59, 10, 5)]) == at(69)
}

test "a job doesn't run before its offset" {
  expect answer([job(10, 0, 1), job(10, 995, 8)]) == at(1000)
  expect answer([job(5, 77, 9), job(1, 0, 1)]) == at(77, none)
}

test "two jobs that drift a second a day meet after two centuries" {
  expect answer([job(86_400, 0, 1), job(86_401, 1, 1)]) == at(86_400 * 86_400)
}

test "a collision may be too far away for 128 bits" {
  periods = [999_999_999_999_999_989, 1_000_000_000_000_000_000, 999_999_999_999_999_999]
  var product = Integer.from_int(1)
  for period in periods { product = product.mul_int(period) }
  expect answer(periods.map(period => job(period, period - 1, 1)))
    == Answer { found: :conflict_at(product.sub_int(1)), length: 1 }
}

test "a group that only the whole search can clear" {
  expect verdict_of([job(15, 1, 3), job(21, 16, 4), job(35, 32, 2)]) == :clear_forever
}

test "jobs that take turns are clear forever, however long their period is" {
  half = modular.max_modulus / 2
  expect verdict_of([job(2 * half, 0, half), job(2 * half, half, half)]) == :clear_forever
}

test "a horizon leaves out its own second" {
  jobs = [job(3, 2, 1), job(5, 3, 1), job(7, 2, 1)]
  expect verdict_of(jobs, 23) == :clear_until(23)
  expect answer(jobs, 24) == at(23)
}

test "progress moves forward, and never past the collision" {
  var reported = List<Int>()
  _ = first_collision([job(86_400, 0, 1), job(86_401, 1, 1)], none, time => {
    reported.push(time.to_int() else panic("it's past the collision"))
  })

  expect reported.is_sorted() and reported.last() is some(last) and last < 86_400 * 86_400
}

test "while it asks whether jobs ever overlap, it reports only the time that it has searched" {
  jobs = [
    job(854_669_075, 97_385_610, 586_834),
    job(513_449_737_988_128_825, 425_913_787_390_434_578, 732_592_914_429),
    job(708_802_912_509_004_300, 32_945_474_361_813_896, 1_307_871_221_033),
    job(498_227_219_099_311_564, 276_485_018_852_504_381, 516_170_604_289),
  ]
  var reported = Set<Int?>()
  expect first_collision(jobs, none, time => { reported.add(time.to_int()) }) == :clear_forever
  expect reported.keys() == [1000 * 365 * 86_400]
}

// The search reports once a round, and every few milliseconds within a round. Each round looks four
// times as far as the last, so a day takes about ten reports.
fn verdict_for_a_day(jobs: [Timing]) -> Verdict {
  var reports = 0
  first_collision(jobs, 86_400, _ => {
    reports += 1
    expect reports <= 20
  })
}

test "a horizon stops a search that one very long period would keep going" {
  periods = [41, 43, 47, 53, 59, 61, 67, 71, 73, 79]
  offsets = [24, 26, 2, 16, 32, 31, 51, 38, 61, 45]
  var jobs = List.filled_by(periods.size, at => job(periods[at], offsets[at], 7))
  jobs.push(job(433_601_713_048_867_373, 125_923_660_425_467_411, 383_751_952))
  expect verdict_for_a_day(jobs) is :clear_until(86_400) | :clear_forever
}

test "a horizon bounds the work, however long the periods are" (seed: u64) {
  var rng = random.new(seed), jobs = List<Timing>(), cycle = 1, overlaps = 1
  var primes: List<Int> = [23, 29, 31, 37, 41, 43, 47, 53, 59, 61, 67, 71, 73, 79]
  rng.shuffle(edit primes)
  for period in primes[..7 + rng.below(4)] {
    duration = 5 + rng.below(4)
    jobs.push(job(period, rng.below(period), duration))
    cycle *= period
    overlaps *= duration
  }

  // It's hardest to tell whether a long job meets the others if that should happen about once.
  for _ in 0..=rng.below(2) {
    offset = rng.below(if rng.below(2) == 0 { 86_400 } else { cycle })
    jobs.push(job(cycle, offset, cycle / overlaps))
  }

  // Left to chance they wouldn't collide so soon, so sometimes they're made to.
  if rng.below(3) == 0 {
    meeting = rng.below(2 * 86_400)
    for edit one in jobs { one.offset = meeting % one.period }
  }

  found = verdict_for_a_day(jobs)
  for time in 0..86_400 {
    if model.are_all_running(jobs, time) {
      expect found is :conflict_at(first) and first.to_int() == time
      return
    }
  }

  expect found is :clear_until(86_400) | :clear_forever
}
