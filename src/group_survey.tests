import ./model { SmallGroup, SmallJob, job }
import ./pattern { is_allowed }

fn pattern_of(jobs: [Timing], period: Int, duration: Int) -> Pattern {
  group_pattern(jobs, NewJob { period, duration })
}

test "an offset is safe exactly when the model says so" (group: SmallGroup, new: SmallJob) {
  jobs = model.timings(group)
  found = pattern_of(jobs, new.period, new.duration)
  for offset in 0..2 * new.period {
    expect is_allowed(found, offset) == model.is_safe(jobs, new.period, offset, new.duration)
  }
}

test "the new job may start as another ends, and end as it starts" {
  found = pattern_of([job(60, 0, 10)], 3600, 5)
  expect found.cycle == 60
  expect found.ruled_out == [Span { start: 0, end: 10 }, Span { start: 56, end: 60 }]
}

test "the longest period isn't tried an offset at a time" {
  longest = modular.max_modulus
  found = pattern_of([job(longest, 0, longest / 2)], longest, 10)
  expect found.ruled_out
    == [Span { start: 0, end: longest / 2 }, Span { start: longest - 9, end: longest }]
}
