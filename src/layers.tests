import ./group_survey { group_pattern }
import ./model { SmallGroup, SmallJob, job }
import ./new_job { NewJob }
import ./timing { Timing }

fn layers_of(groups: [List<Timing>], new: NewJob) -> Layers {
  Layers.of(groups.map(jobs => group_pattern(jobs, new)))
}

type FewGroups = List<SmallGroup> where it.size <= 5

test "the layers leave just the offsets that the model does" (groups: FewGroups, new: SmallJob) {
  timings = groups.map(group => model.timings(group))
  merged = layers_of(timings, NewJob { period: new.period, duration: new.duration })
  for offset in 0..2 * new.period {
    expect (merged.next_safe(offset, offset + 1) is not none)
      == timings.all(jobs => model.is_safe(jobs, new.period, offset, new.duration))
  }
}

test "patterns with one cycle make one layer, even if they overlap or touch" {
  jobs = [job(3600, 0, 1), job(60, 10, 10), job(60, 5, 10), job(60, 20, 5)]
  merged = layers_of(jobs.map(one => [one]), NewJob { period: 3600, duration: 1 })
  expect merged.layers.map(layer => layer.cycle) == [60, 3600]
  expect merged.layers[0].next_ruled_out(65, 3600) == Span { start: 65, end: 85 }
}
