part of new_job

pub proof fn colliding_is_meeting(jobs: [Timing], new: NewJob, offset: Offset) {
  claim never_collide(jobs + [new.placed_at(offset)]) != new.meets(jobs, offset)

  collision.colliding_is_overlapping(jobs + [new.placed_at(offset)])
}

// An overload comes round again after every job has started.
pub proof fn fitting_is_not_overloading(members: [Member], room: Int, new: NewJob, offset: Offset) {
  claim new.fits_beside(members, room, offset) != new.overloads(members, room, offset)

  spec placed = new.placed_at(offset)
  spec jobs = members.map(member => member.job) + [placed]
  spec cycle = collision.product_of_periods(jobs)
  collision.product_is_a_cycle(jobs)

  prove every second: Second {
    if placed.is_running(second.time) and load_at(members, second.time) > room {
      new.overloads(members, room, offset)
    }
  } by {
    loads.load_is_bounded(members, second.time)
  }

  prove every second: Second {
    if placed.covers(second.time) and steady_load(members, second.time) > room {
      not new.fits_beside(members, room, offset)
    }
  } by {
    spec times = max(modular.max_modulus - second.time, 0)
    spec later = Second { time: second.time + times * cycle }
    loads.load_repeats(members, cycle, second.time, times)
    loads.load_settles(members, later.time)
    modular.add_multiple_of_multiple(second.time - offset, cycle, times, new.period)
    timing.running_is_covering(placed, later.time)
  }
}
