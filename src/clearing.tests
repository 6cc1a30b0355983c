import ./model { SmallGroup, job }

fn effort_to_clear(jobs: [Timing]) -> Effort? {
  var suspect = Suspect.of(jobs)
  for effort in Effort.all {
    if suspect.is_found_clear(effort, () => {}) { return effort }
  }

  none
}

test "a group is cleared just when the model finds no overlap" (group: SmallGroup) {
  jobs = model.timings(group)
  expect (effort_to_clear(jobs) is not none) == (model.first_overlap(jobs) is none)
}

test "each test clears a group that the quicker ones don't" {
  long = 2 * near_future
  expect effort_to_clear([job(60, 0, 30), job(60, 30, 30)]) == :plainly
  expect effort_to_clear([job(long, 0, 30), job(long, 30, 30)]) == :by_families

  hard = [
    job(854_669_075, 97_385_610, 586_834),
    job(513_449_737_988_128_825, 425_913_787_390_434_578, 732_592_914_429),
    job(708_802_912_509_004_300, 32_945_474_361_813_896, 1_307_871_221_033),
    job(498_227_219_099_311_564, 276_485_018_852_504_381, 516_170_604_289),
  ]
  expect effort_to_clear(hard) == :at_any_cost
}
