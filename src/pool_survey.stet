// Sorts a new job's offsets into stretches, from one sweep through a pool's cycle.
import big { Integer }
import ./loads { Capacity, Member, steady_load }
import ./modular { mod, remainder }
import ./pattern { NewJob, Stretch, add_stretch }
import ./pool_sweep { Span, add_span, is_in }
import ./timing { Offset, Period }

// The members repeat after `cycle`, and so does the new job.
pub fn survey(members: [Member], capacity: Capacity, cycle: Integer, new: NewJob) -> List<Stretch> {
  var ruled_out = List<Span>(), merged_size = 0, now = Integer.from_int(0)
  while now.compare(cycle) < 0 and ruled_out != [Span { start: 0, end: new.period }] {
    window = pool_sweep.watch(members, capacity, now, cycle)
    phase = remainder(now, new.period)
    for overload in window.overloads { rule_out(edit ruled_out, new, phase, overload) }
    now = now.add_int(window.length)

    // A long cycle rules out the same offsets again and again, and they mustn't pile up.
    if ruled_out.size > 2 * merged_size {
      ruled_out = merged(ruled_out)
      merged_size = ruled_out.size
    }
  }

  stretches_around(ruled_out, new.period)
}

// Adds the offsets at which the new job would run during an overload, which is counted from a
// second that's `phase` into the new job's period.
fn rule_out(edit offsets: List<Span>, new: NewJob, phase: Offset, overload: Span) {
  start = (phase + overload.start - new.duration + 1).floor_mod(new.period)
  end = start + min(overload.end - overload.start + new.duration - 1, new.period)
  add_span(edit offsets, Span { start, end: min(end, new.period) })
  if end > new.period {
    add_span(edit offsets, Span { start: 0, end: end - new.period })
  }
}

fn merged(spans: [Span]) -> List<Span> {
  var fewer = List<Span>()
  for span in spans.sorted_by(span => span.start) { add_span(edit fewer, span) }
  fewer
}

fn stretches_around(ruled_out: [Span], period: Period) -> List<Stretch> {
  var stretches = List<Stretch>(), done = 0
  for span in ruled_out.sorted_by(span => span.start) {
    if done < span.start {
      add_stretch(edit stretches, Stretch { start: done, end: span.start, is_safe: true })
      done = span.start
    }

    if done < span.end {
      add_stretch(edit stretches, Stretch { start: done, end: span.end, is_safe: false })
      done = span.end
    }
  }

  if done < period {
    add_stretch(edit stretches, Stretch { start: done, end: period, is_safe: true })
  }

  stretches
}
