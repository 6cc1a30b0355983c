import ./model { SmallGroup, job }

test "jobs whose periods share nothing fold away" {
  expect fold([job(101, 0, 1), job(103, 5, 1)], 1).is_empty()
}

test "shared factors stay, and so do those of the other period" {
  expect fold([job(60 * 7, 0, 5), job(60 * 11, 30, 5)], 7) == [job(60 * 7, 0, 5), job(60, 30, 5)]
}

test "dropping one job lets another fold" {
  expect fold([job(6, 0, 1), job(12, 1, 6)], 1).is_empty()
}

test "folding doesn't change whether the model finds an overlap" (group: SmallGroup) {
  jobs = model.timings(group)
  expect (model.first_overlap(fold(jobs, 1)) is none) == (model.first_overlap(jobs) is none)
}
