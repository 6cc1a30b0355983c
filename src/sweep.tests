import ./model { SmallGroup, job }

test "a sweep stops at the model's first overlap" (group: SmallGroup) {
  jobs = model.timings(group)
  expected = model.first_overlap(jobs) else return
  last_start = Integer.from_int(jobs.map(one => one.offset).max() else 0)
  expect skip_clear_time(jobs, last_start, 100_000) == Integer.from_int(expected)
}

test "a sweep stops when its rounds or its reach run out" {
  zero = Integer.from_int(0)
  expect skip_clear_time([job(10, 0, 1), job(10, 5, 1)], zero, 3) == Integer.from_int(25)
  expect skip_clear_time([job(10, 0, 1), job(10, 5, 1)], zero, 3, 12) == Integer.from_int(15)
  expect skip_clear_time([job(max_modulus, 0, 1), job(max_modulus, 5, 1)], zero, 100)
    == Integer.from_int(max_modulus + 5)
}

test "the listed overlaps are just the model's" (group: SmallGroup) {
  jobs = model.timings(group)
  overlaps = overlaps_before(jobs, 200)
  for time in 15..210 {  // Every job has started by second 15.
    expect overlaps.any(span => span.start <= time < span.end)
      == (time < 200 and model.are_all_running(jobs, time))
  }
}
