// Finds the offsets that one pool rules out for a new job, from a sweep through the pool's cycle.
import big { Integer }
import ./folding
import ./loads { Capacity, Member, steady_load }
import ./modular { mod, remainder }
import ./new_job { NewJob }
import ./pattern { Pattern }
import ./pool_folding
import ./pool_sweep { Window }
import ./spans { Span, add_arc, is_in, is_on_arc, lie_before, merged }
import ./timing { Offset, Period, Second }

part proofs/pool_survey

// `room` is the load that the members may have while the new job runs.
pub fn pool_pattern(members: [Member], room: Capacity, new: NewJob) -> Pattern {
  claim every offset: Offset {
    result.allows(offset) == new.fits_beside(members, room, offset)
  } by {
    new_job.fitting_is_not_overloading(members, room, new, offset)
  }

  core = pool_folding.fold(members, new.period)
  core_cycle = loads.common_cycle(core)
  cycle = modular.gcd(core_cycle, new.period)
  proof modular.gcd_divides(core_cycle.value(), new.period, cycle)
  prove every offset: Offset {
    new.overloads(members, room, offset)
      == NewJob { ..new, period: cycle }.overloads(core, room, mod(offset, cycle))
  } by {
    folding_the_pool(core, members, room, new, offset)
    folding_the_new_job_in_a_pool(core, room, core_cycle.value(), cycle, new, offset)
  }

  Pattern.of(offsets_that_overload(core, room, core_cycle, NewJob { ..new, period: cycle }), cycle)
}

// The members repeat after `cycle`, and so does the new job.
fn offsets_that_overload(
  members: [Member],
  room: Capacity,
  cycle: Integer,
  new: NewJob,
) -> List<Span> {
  proved require cycle.value() > 0,
    loads.all_repeat_after(members, cycle.value()),
    mod(cycle.value(), new.period) == 0
  claim lie_before(result, new.period) and every offset in 0..new.period {
    is_in(result, offset) == new.overloads(members, room, offset)
  }

  var ruled_out = List<Span>(), merged_size = 0, now = Integer.from_int(0)
  while now.compare(cycle) < 0 and ruled_out != [Span { start: 0, end: new.period }] {
    // The offsets so far are just those that run into an overload before `now`.
    invariant are_ruled_out_until(ruled_out, now.value(), members, room, new)

    window = pool_sweep.watch(members, room, now, cycle)
    spec before = ruled_out
    rule_out_all(edit ruled_out, new, now, window.overloads)
    proof window_rules_out(before, ruled_out, window, now.value(), members, room, new)
    now = now.add_int(window.length)

    // A long cycle rules out the same offsets again and again, and they mustn't pile up.
    if ruled_out.size > 2 * merged_size {
      ruled_out = merged(ruled_out)
      merged_size = ruled_out.size
    }
  }

  prove every offset in 0..new.period {
    is_in(ruled_out, offset) == new.overloads(members, room, offset)
  } by {
    one_cycle_is_enough(members, room, cycle.value(), new, offset)
  }

  ruled_out
}

// Adds the offsets at which the new job would run during an overload. Those count from `from`.
fn rule_out_all(edit offsets: List<Span>, new: NewJob, from: Integer, overloads: [Span]) {
  proved require lie_before(offsets, new.period), every span in overloads { span.start < span.end }
  claim lie_before(offsets, new.period) and every offset in 0..new.period {
    is_in(offsets, offset)
      == (is_in(old offsets, offset) or runs_during_any(new, offset, overloads, from.value()))
  }

  phase = remainder(from, new.period)
  for overload in overloads {
    start = (phase + overload.start - new.duration + 1).floor_mod(new.period)
    width = overload.end - overload.start + new.duration - 1
    prove every offset in 0..new.period {
      runs_during(new, offset, from.value() + overload.start, from.value() + overload.end)
        == is_on_arc(offset, start, width, new.period)
    } by {
      offsets_make_an_arc(
        new,
        from.value() + overload.start,
        from.value() + overload.end,
        start,
        offset,
      )
    }

    add_arc(edit offsets, start, width, new.period)
  }
}
