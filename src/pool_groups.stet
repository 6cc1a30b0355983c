// The search that suits small pools with long cycles: split the pool into the groups of jobs that
// overload it, and solve the congruences for each.
import big { Integer }
import ./clearing { Effort, Suspect }
import ./collision { near_future, never_collide, no_collision_before }
import ./loads { Capacity, Member, load_at }
import ./modular { max_modulus }
import ./timing { Second, Timing, all_running }
import ./verdict { Verdict }

// A pool of 40 jobs can take 10^11 groups. Past these limits, it's left to the sweep.
const max_groups = 10_000
const max_members_to_split = 100

// The pool is overloaded just when all the jobs of one of the groups are running.
pub spec fn are_groups_for(groups: [List<Timing>], members: [Member], capacity: Int) -> Bool {
  every second: Second {
    (load_at(members, second.time) > capacity) == any_all_running(groups, second.time)
  }
}

pub spec fn any_all_running(groups: [List<Timing>], time: Int) -> Bool {
  any jobs in groups { all_running(jobs, time) }
}

// Returns the groups that say the same as a pool of these members, or none if there are too many.
pub fn split(members: [Member], capacity: Capacity) -> List<List<Timing>>? {
  claim if result is some(groups) { are_groups_for(groups, members, capacity) }

  if members.size > max_members_to_split and loads.total_load(members) > capacity { return none }

  // With the heaviest first, no group has a job to spare.
  groups_above(members.sorted_by(member => -member.load), capacity)
}

fn groups_above(members: [Member], room: Int) -> List<List<Timing>>? {
  claim if result is some(groups) { are_groups_for(groups, members, room) }

  if room < 0 { return [[]] }
  if loads.total_load(members) <= room { return [] }

  first = members[0]
  with_first = try groups_above(members[1..], room - first.load)
  without_first = try groups_above(members[1..], room)
  if with_first.size + without_first.size > max_groups { return none }
  with_first.map(jobs => jobs + [first.job]) + without_first
}

pub spec fn are_clear_before(groups: [List<Timing>], end: Int) -> Bool {
  every jobs in groups { no_collision_before(jobs, end) }
}

// Finds when the first of the groups collides, which isn't before `from`. As for one group, the
// search may stop at a horizon, and tells `on_progress` how much time is known to be clear.
pub fn first_collision(
  groups: [List<Timing>],
  from: Int,
  horizon: Int?,
  on_progress: fn(Integer),
) -> Verdict {
  claim match result {
    :conflict_at(time) => any_all_running(groups, time.value())
      and are_clear_before(groups, time.value())
      and 0 <= time.value()
      and if horizon is some(end) { time.value() < end }
    :clear_until(end) => horizon == end and are_clear_before(groups, end)
    :clear_forever => every jobs in groups { never_collide(jobs) }
  }

  start = Integer.from_int(from)
  untested = groups.map(jobs => Suspect.of(jobs))
  unsettled = without_clear(untested, :plainly, () => on_progress(start))
  if unsettled.is_empty() { return :clear_forever }

  suspects = without_clear(unsettled, :by_families, () => on_progress(start))
  end = Integer.from_int(horizon else max(near_future, from))
  if search_between(suspects, start, end, on_progress) is some(time) { return :conflict_at(time) }

  if horizon is some(given) { return :clear_until(given) }

  colliding = without_clear(suspects, :at_any_cost, () => on_progress(end))
  if colliding.is_empty() { return :clear_forever }
  time = search_between(colliding, end, none, on_progress)
  :conflict_at(time else panic("only an end stops the search"))
}

spec fn jobs_of(suspects: [Suspect]) -> [List<Timing>] { suspects.map(one => one.jobs) }

fn without_clear(take suspects: List<Suspect>, effort: Effort, on_tick: fn()) -> List<Suspect> {
  claim every one in result {
    any given in suspects { one.jobs == given.jobs }
  }

  claim every given in suspects {
    never_collide(given.jobs) or any one in result { one.jobs == given.jobs }
  }

  var kept = List<Suspect>()
  for given in take suspects {
    on_tick()
    var one = given
    if not one.is_found_clear(effort, on_tick) { kept.push(one) }
  }

  kept
}

// Every group is searched as far as the others before any goes further. Otherwise one whose
// collision is too far away to find could hold up another that collides soon.
fn search_between(
  suspects: [Suspect],
  from: Integer,
  end: Integer?,
  on_progress: fn(Integer),
) -> Integer? {
  spec groups = jobs_of(suspects)
  claim if result is some(time) {
    any_all_running(groups, time.value())
      and are_clear_before(groups, time.value())
      and 0 <= time.value()
      and if end is some(last) { time.value() < last.value() }
  } else {
    end is some(last) and are_clear_before(groups, last.value())
  }

  var clear_until = from, growth = 4
  loop {
    var limit = clear_until.add_int(1).mul_int(growth), has_collided = false
    if end is some(last) and last.compare(limit) < 0 { limit = last }
    spec reach = limit.value()
    for at, one in suspects {
      invariant are_clear_before(groups[..at], limit.value())
      invariant if has_collided {
        any_all_running(groups, limit.value()) and 0 <= limit.value() < reach
      } else {
        limit.value() == reach
      }

      on_progress(clear_until)
      time = collision.skip_to_collision(one.jobs, copy limit, _ => on_progress(clear_until))
      if time.compare(limit) < 0 {
        limit = time
        has_collided = true
      }
    }

    if has_collided { return limit }
    if end is some(last) and last.compare(limit) <= 0 { return none }

    // Each round starts again from time zero, so a distant collision mustn't take many.
    clear_until = limit
    growth = min(2 * growth, max_modulus)
  }
}
