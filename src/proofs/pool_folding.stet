part of pool_folding

proof fn load_of_one_and_others(members: [Member], at: Int, time: Int) {
  require 0 <= at < members.size
  claim steady_load(members, time)
    == steady_load(members.without(at), time)
      + if members[at].job.covers(time) { members[at].load } else { 0 }
}

proof fn fold_one(
  members: [Member],
  at: Int,
  next: [Member],
  cycle: Int,
  shared: Int,
  other_period: Int,
) {
  require 0 <= at < members.size, next.size == members.size, next.without(at) == members.without(at)
  require loads.all_repeat_after(members.without(at), cycle)
  require other_period > 0, mod(cycle, other_period) == 0

  spec job = members[at].job

  require modular.is_gcd(shared, cycle, job.period), next[at].load == members[at].load
  require every second: Second {
    next[at].job.covers(second.time) == (mod(second.time - job.offset, shared) < job.duration)
  }

  claim is_fold_of(next, members, other_period)

  prove every second: Second {
    steady_load(members, second.time) <= steady_load(next, second.time)
  } by {
    modular.mod_by_divisor(second.time - job.offset, job.period, shared)
    load_of_one_and_others(members, at, second.time)
    load_of_one_and_others(next, at, second.time)  // The others' load is the same in both.
  }

  prove every second: Second {
    reaches_in_step(members, steady_load(next, second.time), second.time, other_period)
  } by {
    spec times = folding.cycles_to_align(second.time - job.offset, cycle, job.period, shared)
    folding.cycles_align(second.time - job.offset, cycle, job.period, shared)
    loads.load_repeats(members.without(at), cycle, second.time, times)
    modular.add_multiple_of_multiple(second.time, cycle, times, other_period)
  }
}
