// The tests that can show that a group never collides.
import ./collision { near_future, never_collide }
import ./existence { never_overlap }
import ./families
import ./folding
import ./timing { Timing }

// From the quickest to the slowest. Each test shrinks the group for the next, so they're only quick
// if they're tried in this order.
pub type Effort = plainly | by_families | at_any_cost

// A group that hasn't been found clear so far.
pub type Suspect { pub readonly jobs: List<Timing>, core: List<Timing> }
  claim never_collide(@jobs) == never_overlap(@core)

pub fn Suspect.of(jobs: [Timing]) -> Suspect {
  claim result.jobs == jobs

  proof collision.colliding_is_overlapping(jobs)
  Suspect { jobs, core: jobs }
}

// In a long test it calls `on_tick` now and then.
pub fn Suspect.is_found_clear(edit self, effort: Effort, on_tick: fn()) -> Bool {
  claim @jobs == old @jobs
  claim if result { never_collide(@jobs) }
  claim if effort is :at_any_cost { result == never_collide(@jobs) }

  match effort {
    :plainly => {
      @core = folding.fold(@core, 1)
      existence.are_plainly_apart(@core, near_future, on_tick)
    }
    :by_families => {
      @core = families.fold(@core, 1) else return true
      false
    }
    :at_any_cost => existence.any_overlap(@core, on_tick) is none
  }
}
