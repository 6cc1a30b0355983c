// The job that's being placed, and what it means for one of its offsets to be safe.
import ./collision { never_collide }
import ./constraint { Constraint }
import ./loads { Member, load_at, steady_load }
import ./modular { Modulus, mod }
import ./timing { Offset, Period, Second, Timing, all_cover }

part proofs/new_job

pub data NewJob { period: Period, duration: Modulus }

// Started at this offset, the new job never runs while all of a group's jobs do, or while a pool's
// members leave less than its load.
pub spec fn NewJob.is_safe(self, constraint: Constraint, offset: Offset) -> Bool {
  opaque
  match constraint {
    :group(group) => never_collide(group.jobs + [@placed_at(offset)])
    :pool(joined) => @fits_beside(joined.pool.members, joined.pool.capacity - joined.load, offset)
  }
}

pub spec fn NewJob.placed_at(self, offset: Offset) -> Timing {
  Timing { period: @period, offset, duration: @duration }
}

pub spec fn NewJob.fits_beside(self, members: [Member], room: Int, offset: Offset) -> Bool {
  opaque
  every second: Second {
    if @placed_at(offset).is_running(second.time) { load_at(members, second.time) <= room }
  }
}

// The opposite of `fits_beside`, as a congruence.
pub spec fn NewJob.overloads(self, members: [Member], room: Int, offset: Int) -> Bool {
  opaque
  any second: Second {
    steady_load(members, second.time) > room and mod(second.time - offset, @period) < @duration
  }
}

// The new job runs while all of these do, as a congruence.
pub spec fn NewJob.meets(self, jobs: [Timing], offset: Int) -> Bool {
  opaque
  any second: Second {
    all_cover(jobs, second.time) and mod(second.time - offset, @period) < @duration
  }
}
