import ./model { SmallGroup, job }

fn find(jobs: [Timing], from: Int, goal: Goal) -> Integer? {
  sieve = Sieve(jobs)
  var search = Search { goal, limit: sieve.cycle.add_int(from) }
  if sieve.run(Integer.from_int(from), edit search, () => {}) { search.limit } else { none }
}

test "the sieve agrees with the model" (group: SmallGroup) {
  jobs = model.timings(group)
  last_start = jobs.map(one => one.offset).max() else 0
  expected = model.first_overlap(jobs)
  expect find(jobs, last_start, :earliest) == expected.map(time => Integer.from_int(time))
  expect (find(jobs, last_start, :any_overlap) is none) == (expected is none)
}

test "Sunzi's problem" {
  expect find([job(3, 2, 1), job(5, 3, 1), job(7, 2, 1)], 0, :earliest) == Integer.from_int(23)
}
