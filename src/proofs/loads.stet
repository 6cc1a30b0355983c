part of loads

pub proof fn load_is_bounded(members: [Member], time: Int) {
  claim 0 <= load_at(members, time) <= steady_load(members, time)
  claim steady_load(members, time) <= members.sum(member => member.load)
  claim if time < 0 { load_at(members, time) == 0 }

  if members.size == 0 { return }
  load_is_bounded(members[1..], time)
}

pub proof fn clear_before_zero(pool: Pool) {
  claim every second: Second {
    if second.time < 0 { not pool.is_overloaded(second.time) }
  }
}

// Only the members that have started count, and they might as well have always been repeating.
pub proof fn load_is_of_started_members(members: [Member], from: Int, time: Int) {
  require from <= time
  require every member in members { member.job.offset <= from or time < member.job.offset }
  claim load_at(members, time)
    == steady_load(members.filter(member => member.job.offset <= from), time)

  if members.size == 0 { return }
  timing.running_is_covering(members[0].job, time)
  load_is_of_started_members(members[1..], from, time)
}

pub proof fn load_settles(members: [Member], time: Int) {
  require time >= modular.max_modulus
  claim load_at(members, time) == steady_load(members, time)

  if members.size == 0 { return }
  timing.running_is_covering(members[0].job, time)
  load_settles(members[1..], time)
}

pub proof fn load_repeats(members: [Member], cycle: Int, time: Int, times: Int) {
  require all_repeat_after(members, cycle)
  claim steady_load(members, time + times * cycle) == steady_load(members, time)

  prove every member in members {
    member.job.covers(time + times * cycle) == member.job.covers(time)
  } by {
    modular.add_multiple_of_multiple(time - member.job.offset, cycle, times, member.job.period)
  }
}

pub proof fn one_cycle_is_enough(members: [Member], capacity: Int, from: Int, cycle: Int) {
  require cycle > 0, all_repeat_after(members, cycle)
  require every time in from..from + cycle { steady_load(members, time) <= capacity }
  claim every second: Second { steady_load(members, second.time) <= capacity } by {
    load_repeats(
      members,
      cycle,
      from + mod(second.time - from, cycle),
      modular.div(second.time - from, cycle),
    )
  }
}

pub proof fn all_are_some(members: [Member]) {
  claim are_some_of(members, members)

  if members.size > 0 { all_are_some(members[1..]) }
}

pub proof fn one_fewer_is_some(kept: [Member], at: Int, members: [Member]) {
  require are_some_of(kept, members), 0 <= at < kept.size
  decreases members.size
  claim are_some_of(kept.without(at), members)

  if are_some_of(kept, members[1..]) {
    one_fewer_is_some(kept, at, members[1..])
  } else if at > 0 {
    one_fewer_is_some(kept[1..], at - 1, members[1..])
  }
}

pub proof fn fewer_members_less_load(kept: [Member], members: [Member], time: Int) {
  require are_some_of(kept, members)
  decreases members.size
  claim load_at(kept, time) <= load_at(members, time)

  if kept.size == 0 { return }
  fewer_members_less_load(
    if are_some_of(kept, members[1..]) { kept } else { kept[1..] },
    members[1..],
    time,
  )
}
