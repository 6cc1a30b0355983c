// What a new job has to stay clear of.
import ./loads { Capacity, Load, Pool }
import ./schedule { Group }
import ./timing { Timing }

// A pool that the new job joins, and the new job's load in it.
pub data JoinedPool { pool: Pool, load: Load } where load <= pool.capacity

// The load that the other members may have while the new job runs.
pub fn JoinedPool.room(self) -> Capacity { @pool.capacity - @load }

// The new job mustn't run while all of a group's jobs do, or while it would overload a pool.
pub type Constraint = group(Group) | pool(JoinedPool)

pub spec fn Constraint.is_drawn_from(self, jobs: Map<Text, Timing>) -> Bool {
  match self {
    :group(group) => group.is_drawn_from(jobs)
    :pool(joined) => joined.pool.is_drawn_from(jobs)
  }
}

// It's the same group, or the same pool with some of its members left out.
pub spec fn Constraint.is_part_of(self, whole: Constraint) -> Bool {
  if self is :pool(part) and whole is :pool(joined) {
    part.load == joined.load and part.pool.is_part_of(joined.pool)
  } else {
    self == whole
  }
}
