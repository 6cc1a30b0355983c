import ./model { SmallGroup, SmallJob, job }

fn pattern_of(jobs: [Timing], period: Int, duration: Int) -> Pattern {
  Pattern.of(Group { names: [], jobs }, NewJob { period, duration })
}

test "an offset is safe exactly when the model says so" (group: SmallGroup, new: SmallJob) {
  jobs = model.timings(group)
  found = pattern_of(jobs, new.period, new.duration)
  for offset in 0..2 * new.period {
    expect found.stretch_at(offset, offset + 1).is_safe
      == model.is_safe(jobs, new.period, offset, new.duration)
  }
}

test "the new job may start as another ends, and end as it starts" {
  found = pattern_of([job(60, 0, 10)], 3600, 5)
  expect found.cycle == 60
  expect found.stretch_at(70, 3600) == Stretch { start: 70, end: 116, is_safe: true }
}

test "the longest period isn't tried an offset at a time" {
  longest = modular.max_modulus
  found = pattern_of([job(longest, 0, longest / 2)], longest, 10)
  expect found.stretches.map(stretch => stretch.end) == [longest / 2, longest - 9, longest]
}
