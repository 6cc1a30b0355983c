import ./model { SmallGroup, job }

fn overlap_of(jobs: [Timing]) -> Integer? {
  any_overlap(jobs, () => {})
}

test "there's an overlap exactly when the model finds one" (group: SmallGroup) {
  jobs = model.timings(group)
  expect (overlap_of(jobs) is none) == (model.first_overlap(jobs) is none)
}

test "three jobs can meet in pairs and never all at once" {
  thirds = [job(60, 0, 30), job(60, 20, 30), job(60, 40, 30)]
  expect overlap_of(thirds) is none
  expect overlap_of([thirds[each(0..3)], thirds[each(0..3)]]) is not none
}

test "two jobs that never meet are found among many that do" {
  var jobs: List<Timing> = [job(3600, 0, 1800), job(3600, 1800, 1800)]
  for prime in [1009, 1013, 1019, 1021, 1031, 1033, 1039, 1049] {
    jobs.extend([job(prime, 0, 50), job(prime, 1, 50)])
  }

  expect overlap_of(jobs) is none
}

test "some clear groups take the whole search" {
  jobs = [job(15, 1, 3), job(21, 16, 4), job(35, 32, 2)]
  expect not are_plainly_apart(jobs, max_modulus, () => {}) and overlap_of(jobs) is none
}

// Small groups are all settled by the first sweep. These don't fold, and repeat only after
// 101 * 103 * 107 seconds.
test "the sieves decide a group whose cycle is too long for the sweep" {
  clear = [job(101 * 103, 7301, 35), job(103 * 107, 6793, 33), job(107 * 101, 8607, 39)]
  expect not are_plainly_apart(clear, max_modulus, () => {}) and overlap_of(clear) is none
  expect model.first_overlap(clear) is none

  meeting = [job(101 * 103, 389, 35), job(103 * 107, 4335, 16), job(107 * 101, 6565, 35)]
  expect overlap_of(meeting)?.to_int() is some(time) and model.are_all_running(meeting, time)
}

test "long runs aren't tried a second at a time" {
  half = modular.max_modulus / 2
  expect overlap_of([job(2 * half, 0, half), job(2 * half, half, half)]) is none
}
