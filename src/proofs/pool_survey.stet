part of pool_survey

// Started at this offset, the new job runs at some second from `start` up to `end`.
spec fn runs_during(new: NewJob, offset: Int, start: Int, end: Int) -> Bool {
  opaque
  any time in start..end { mod(time - offset, new.period) < new.duration }
}

// The spans have only offsets that are ruled out, and all that an overload before `end` rules out.
spec fn are_ruled_out_until(
  spans: [Span],
  end: Int,
  members: [Member],
  room: Int,
  new: NewJob,
) -> Bool {
  lie_before(spans, new.period) and every offset in 0..new.period {
    if is_in(spans, offset) {
      new.overloads(members, room, offset)
    } else {
      every time in 0..end {
        if mod(time - offset, new.period) < new.duration { steady_load(members, time) <= room }
      }
    }
  }
}

// The offsets that run into some seconds make an arc, which may wrap around the period's end.
proof fn offsets_make_an_arc(new: NewJob, from: Int, to: Int, start: Int, offset: Int) {
  require from < to, start == mod(from - new.duration + 1, new.period), 0 <= offset < new.period

  spec width = to - from + new.duration - 1
  claim runs_during(new, offset, from, to) == is_on_arc(offset, start, width, new.period)

  spec distance = if offset >= start { offset - start } else { offset - start + new.period }
  spec first = from - new.duration + 1
  spec laps = modular.div(first, new.period) + if offset >= start { 0 } else { 1 }
  spec run = first + distance
  prove every time in from..to {
    mod(time - offset, new.period) == mod(time - run, new.period)
  } by {
    modular.add_multiple(time - run, laps, new.period)  // `run` is whole periods from `offset`.
  }

  if distance < width {
    spec time = max(from, run)
    prove from <= time < to and mod(time - run, new.period) < new.duration
  }
}

proof fn window_rules_out(
  before: [Span],
  after: [Span],
  window: Window,
  now: Int,
  members: [Member],
  room: Int,
  new: NewJob,
) {
  require are_ruled_out_until(before, now, members, room, new), window.is_right(members, room, now)
  require lie_before(after, new.period)
  require every offset in 0..new.period {
    is_in(after, offset)
      == (is_in(before, offset) or runs_during_any(new, offset, window.overloads, now))
  }

  claim are_ruled_out_until(after, now + window.length, members, room, new)
}

spec fn runs_during_any(new: NewJob, offset: Int, spans: [Span], from: Int) -> Bool {
  any span in spans { runs_during(new, offset, from + span.start, from + span.end) }
}

proof fn one_cycle_is_enough(members: [Member], room: Int, cycle: Int, new: NewJob, offset: Int) {
  require cycle > 0, loads.all_repeat_after(members, cycle), mod(cycle, new.period) == 0
  claim if every time in 0..cycle {
    if mod(time - offset, new.period) < new.duration { steady_load(members, time) <= room }
  } {
    not new.overloads(members, room, offset)
  }

  prove every second: Second {
    steady_load(members, second.time) == steady_load(members, mod(second.time, cycle))
      and mod(second.time - offset, new.period) == mod(mod(second.time, cycle) - offset, new.period)
  } by {
    spec (time, times) = (mod(second.time, cycle), modular.div(second.time, cycle))
    loads.load_repeats(members, cycle, time, times)
    modular.add_multiple_of_multiple(time - offset, cycle, times, new.period)
  }
}

proof fn folding_the_pool(core: [Member], members: [Member], room: Int, new: NewJob, offset: Int) {
  require pool_folding.is_fold_of(core, members, new.period)
  claim new.overloads(core, room, offset) == new.overloads(members, room, offset)

  unfold new.overloads(core, room, offset)
  prove every second: Second {
    mod(second.time - offset, new.period) == mod(mod(second.time, new.period) - offset, new.period)
  } by {
    modular.add_multiple(second.time - offset, -modular.div(second.time, new.period), new.period)
  }
}

proof fn folding_the_new_job_in_a_pool(
  core: [Member],
  room: Int,
  core_cycle: Int,
  cycle: Period,
  new: NewJob,
  offset: Int,
) {
  require loads.all_repeat_after(core, core_cycle), modular.is_gcd(cycle, core_cycle, new.period)

  spec folded = NewJob { ..new, period: cycle }
  claim new.overloads(core, room, offset) == folded.overloads(core, room, mod(offset, cycle))

  prove every second: Second {
    mod(second.time - mod(offset, cycle), cycle) == mod(second.time - offset, cycle)
      and mod(second.time - offset, cycle) <= mod(second.time - offset, new.period)
  } by {
    modular.add_multiple(second.time - offset, modular.div(offset, cycle), cycle)
    modular.mod_by_divisor(second.time - offset, new.period, cycle)
  }

  prove every second: Second {
    if steady_load(core, second.time) > room and mod(second.time - offset, cycle) < new.duration {
      new.overloads(core, room, offset)
    }
  } by {
    spec times = folding.cycles_to_align(second.time - offset, core_cycle, new.period, cycle)
    folding.cycles_align(second.time - offset, core_cycle, new.period, cycle)
    loads.load_repeats(core, core_cycle, second.time, times)
  }
}
