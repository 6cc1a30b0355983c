// The search that suits small pools with long cycles: split the pool into the groups of jobs that
// overload it, and solve the congruences for each.
import big { Integer }
import ./collision { Verdict, near_future, never_collide, no_collision_before }
import ./existence
import ./folding
import ./loads { Capacity, Member, Pool, load_at }
import ./modular { max_modulus }
import ./timing { Second, Timing, all_running }

// A pool of 40 jobs can take 10^11 groups. Past these limits, it's left to the sweep.
const max_groups = 10_000
const max_members_to_split = 100

// The pool is overloaded just when all the jobs of one of the groups are running.
pub spec fn are_groups_for(groups: [List<Timing>], members: [Member], capacity: Int) -> Bool {
  every second: Second {
    (load_at(members, second.time) > capacity) == any_all_running(groups, second.time)
  }
}

pub spec fn any_all_running(groups: [List<Timing>], time: Int) -> Bool {
  any jobs in groups { all_running(jobs, time) }
}

// Returns the groups that say the same as the pool, or none if there are too many.
pub fn split(pool: Pool) -> List<List<Timing>>? {
  claim if result is some(groups) { are_groups_for(groups, pool.members, pool.capacity) }

  if pool.members.size > max_members_to_split and loads.total_load(pool.members) > pool.capacity {
    return none
  }

  // With the heaviest first, no group has a job to spare.
  groups_above(pool.members.sorted_by(member => -member.load), pool.capacity)
}

fn groups_above(members: [Member], room: Int) -> List<List<Timing>>? {
  claim if result is some(groups) { are_groups_for(groups, members, room) }

  if room < 0 { return [[]] }
  if loads.total_load(members) <= room { return [] }

  first = members[0]
  with_first = try groups_above(members[1..], room - first.load)
  without_first = try groups_above(members[1..], room)
  if with_first.size + without_first.size > max_groups { return none }
  with_first.map(jobs => jobs + [first.job]) + without_first
}

pub type Finding = never_at_all | not_before(end: Int) | at(time: Integer)

// Finds when the first of the groups collides, which isn't before `from`. As for one group, the
// search may stop at a horizon, and tells `on_progress` how much time is known to be clear.
pub fn first_collision(
  groups: [List<Timing>],
  from: Int,
  horizon: Int?,
  on_progress: fn(Integer),
) -> Finding {
  start = Integer.from_int(from)
  unsettled = groups.filter(jobs => {
    on_progress(start)
    not existence.are_plainly_apart(folding.fold(jobs, 1), near_future, () => on_progress(start))
  })

  if unsettled.is_empty() { return :never_at_all }

  end = Integer.from_int(horizon else max(near_future, from))
  if search_between(unsettled, start, end, on_progress) is some(time) { return :at(time) }
  if horizon is some(given) { return :not_before(given) }

  colliding = unsettled.filter(jobs => {
    on_progress(end)
    existence.any_overlap(folding.fold(jobs, 1), () => on_progress(end)) is not none
  })

  if colliding.is_empty() { return :never_at_all }
  :at(search_between(colliding, end, none, on_progress) else panic("only an end stops the search"))
}

// Every group is searched as far as the others before any goes further. Otherwise one whose
// collision is too far away to find could hold up another that collides soon.
fn search_between(
  groups: [List<Timing>],
  from: Integer,
  end: Integer?,
  on_progress: fn(Integer),
) -> Integer? {
  var clear_until = from, growth = 4
  loop {
    var limit = clear_until.add_int(1).mul_int(growth), has_collided = false
    if end is some(last) and last.compare(limit) < 0 { limit = last }
    for jobs in groups {
      on_progress(clear_until)
      time = collision.skip_to_collision(jobs, copy limit, _ => on_progress(clear_until))
      if time.compare(limit) < 0 {
        limit = time
        has_collided = true
      }
    }

    if has_collided { return limit }
    if end is some(last) and last.compare(limit) <= 0 { return none }

    // Each round starts again from time zero, so a distant collision mustn't take many.
    clear_until = limit
    growth = min(2 * growth, max_modulus)
  }
}
