// Pools, and the load that their members put on them.
import big { Integer }
import ./folding
import ./modular { Modulus, mod }
import ./timing { Second, Timing }

part proofs/loads

pub const max_load = 1_000_000_000

pub type Load = Int where 1 <= it <= max_load

// A schedule's pool holds at least 1, but the searches also take the room that a new job leaves.
pub type Capacity = Int where 0 <= it <= max_load

pub data Member { name: Text, job: Timing, load: Load }
pub data Pool { name: Text, capacity: Capacity, members: List<Member> }

pub spec fn load_at(members: [Member], time: Int) -> Int {
  members.sum(member => if member.job.is_running(time) { member.load } else { 0 })
}

pub spec fn Pool.is_overloaded(self, time: Int) -> Bool { load_at(@members, time) > @capacity }

pub spec fn Pool.is_clear_before(self, end: Int) -> Bool {
  every time in 0..end { not @is_overloaded(time) }
}

pub spec fn Pool.is_clear_forever(self) -> Bool {
  every second: Second { not @is_overloaded(second.time) }
}

pub spec fn Pool.is_clear(self, horizon: Int?) -> Bool {
  if horizon is some(end) { @is_clear_before(end) } else { @is_clear_forever() }
}

// Each member's timing is the one that `jobs` has for its name.
pub spec fn Pool.is_drawn_from(self, jobs: Map<Text, Timing>) -> Bool {
  every member in @members { jobs.get(member.name) == member.job }
}

pub spec fn Pool.is_part_of(self, whole: Pool) -> Bool {
  @name == whole.name and @capacity == whole.capacity and are_some_of(@members, whole.members)
}

// `kept` is `members` with some left out, and the rest in their order.
pub spec fn are_some_of(kept: [Member], members: [Member]) -> Bool {
  if kept.size == 0 { return true }
  members.size > 0
    and (are_some_of(kept, members[1..])
      or (kept[0] == members[0] and are_some_of(kept[1..], members[1..])))
}

// Like `load_at`, but as if the jobs had always been repeating.
pub spec fn steady_load(members: [Member], time: Int) -> Int {
  members.sum(member => if member.job.covers(time) { member.load } else { 0 })
}

pub spec fn all_repeat_after(members: [Member], cycle: Int) -> Bool {
  every member in members { mod(cycle, member.job.period) == 0 }
}

pub fn total_load(members: [Member]) -> Int { members.sum(member => member.load) }

// Returns the least common multiple of the members' periods and `other_period`.
pub fn common_cycle(members: [Member], other_period: Modulus = 1) -> Integer {
  claim result.value() >= 1
  claim all_repeat_after(members, result.value()) and mod(result.value(), other_period) == 0

  folding.common_cycle(members.map(member => member.job), other_period)
}

pub spec fn running_members(members: [Member], time: Int) -> [Member] {
  members.filter(member => member.job.is_running(time))
}

pub fn running_at(members: [Member], time: Integer) -> List<Member> {
  claim result == running_members(members, time.value())

  members.filter(member => member.job.is_running_at(time))
}

// Returns how long the runs that are under way at `time` keep the pool overloaded by themselves, or
// none if the ones that never stop are enough.
pub fn Pool.overload_length(self, time: Integer) -> Int? {
  running = running_at(@members, time)
  endings = running.filter(member => member.job.duration < member.job.period).map(member => {
    (member.job.duration - member.job.phase_at(time), member.load)
  })

  var load = total_load(running)
  for (left, freed) in endings.sorted() {
    load -= freed
    if load <= @capacity { return left }
  }

  none
}
