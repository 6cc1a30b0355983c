part of pool_sweep

// The member's load is the turn's from `now` until the turn ends. Both are counted from `from`.
spec fn Turn.is_right(self, member: Member, from: Int, now: Int) -> Bool {
  every time in from + now..from + @end {
    @load == if member.job.covers(time) { member.load } else { 0 }
  }
}

proof fn turn_is_right(job: Timing, from: Int, now: Int, elapsed: Int) {
  require now >= 0, elapsed == (mod(from - job.offset, job.period) + now) % job.period
  claim every time in from + now..from + now + job.period - elapsed {
    mod(time - job.offset, job.period) == elapsed + time - from - now
  } by {
    modular.reduce_walk(from - job.offset, 1, job.period, now)
  }
}

proof fn load_holds(members: [Member], turns: [Turn], from: Int, now: Int, until: Int) {
  require turns.size == members.size, now < until
  require every at, turn in turns { turn.is_right(members[at], from, now) and until <= turn.end }
  claim every time in from + now..from + until {
    steady_load(members, time) == steady_load(members, from + now)
  }
}

spec fn is_steadily_clear(members: [Member], capacity: Int, from: Int, to: Int) -> Bool {
  every time in from..to { steady_load(members, time) <= capacity }
}
