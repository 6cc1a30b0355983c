// Sorts a new job's offsets into stretches, from one sweep through a pool's cycle.
import big { Integer }
import ./loads { Capacity, Member, steady_load }
import ./modular { mod, remainder }
import ./new_job { NewJob }
import ./pattern { Stretch, add_stretch, follow_on }
import ./pool_sweep { Window }
import ./spans { Span, add_arc, is_in, is_on_arc, lie_before, merged }
import ./timing { Offset, Period, Second }

part proofs/pool_survey

// The members repeat after `cycle`, and so does the new job.
pub fn survey(members: [Member], capacity: Capacity, cycle: Integer, new: NewJob) -> List<Stretch> {
  proved require cycle.value() > 0,
    loads.all_repeat_after(members, cycle.value()),
    mod(cycle.value(), new.period) == 0
  claim follow_on(result, new.period) and every stretch in result {
    every offset in stretch.start..stretch.end {
      new.overloads(members, capacity, offset) != stretch.is_safe
    }
  }

  var ruled_out = List<Span>(), merged_size = 0, now = Integer.from_int(0)
  while now.compare(cycle) < 0 and ruled_out != [Span { start: 0, end: new.period }] {
    // The offsets so far are just those that run into an overload before `now`.
    invariant are_ruled_out_until(ruled_out, now.value(), members, capacity, new)

    window = pool_sweep.watch(members, capacity, now, cycle)
    spec before = ruled_out
    rule_out_all(edit ruled_out, new, now, window.overloads)
    proof window_rules_out(before, ruled_out, window, now.value(), members, capacity, new)
    now = now.add_int(window.length)

    // A long cycle rules out the same offsets again and again, and they mustn't pile up.
    if ruled_out.size > 2 * merged_size {
      ruled_out = merged(ruled_out)
      merged_size = ruled_out.size
    }
  }

  prove every offset in 0..new.period {
    is_in(ruled_out, offset) == new.overloads(members, capacity, offset)
  } by {
    one_cycle_is_enough(members, capacity, cycle.value(), new, offset)
  }

  stretches_around(ruled_out, new.period)
}

// Adds the offsets at which the new job would run during an overload. Those count from `from`.
fn rule_out_all(edit offsets: List<Span>, new: NewJob, from: Integer, overloads: [Span]) {
  proved require lie_before(offsets, new.period), every span in overloads { span.start < span.end }
  claim lie_before(offsets, new.period) and every offset in 0..new.period {
    is_in(offsets, offset)
      == (is_in(old offsets, offset) or runs_during_any(new, offset, overloads, from.value()))
  }

  phase = remainder(from, new.period)
  for overload in overloads {
    start = (phase + overload.start - new.duration + 1).floor_mod(new.period)
    width = overload.end - overload.start + new.duration - 1
    prove every offset in 0..new.period {
      runs_during(new, offset, from.value() + overload.start, from.value() + overload.end)
        == is_on_arc(offset, start, width, new.period)
    } by {
      offsets_make_an_arc(
        new,
        from.value() + overload.start,
        from.value() + overload.end,
        start,
        offset,
      )
    }

    add_arc(edit offsets, start, width, new.period)
  }
}

pub fn stretches_around(ruled_out: [Span], period: Period) -> List<Stretch> {
  proved require lie_before(ruled_out, period)
  claim are_stretches_for(result, period, ruled_out)

  sorted = ruled_out.sorted_by(span => span.start)
  var stretches = List<Stretch>(), done = 0
  for at, span in sorted {
    invariant 0 <= done <= period and every earlier in sorted[..at] { earlier.end <= done }
    invariant are_stretches_for(stretches, done, sorted)

    if done < span.start {
      add_stretch(edit stretches, Stretch { start: done, end: span.start, is_safe: true })
      done = span.start
    }

    if done < span.end {
      add_stretch(edit stretches, Stretch { start: done, end: span.end, is_safe: false })
      done = span.end
    }
  }

  if done < period {
    add_stretch(edit stretches, Stretch { start: done, end: period, is_safe: true })
  }

  stretches
}
