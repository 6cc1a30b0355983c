// The search that suits pools whose jobs soon repeat together: follow the load through every start
// and end. It doesn't matter to this one how many ways there are to overload the pool.
import big { Integer }
import ./loads { Capacity, Member, Pool, steady_load }
import ./modular { max_modulus, mod }
import ./spans { Span, add_span, is_in, lie_before }
import ./timing { Offset, Second, Timing }

part proofs/pool_sweep

// A member's load stays the same until `end`.
data Turn { load: Int, end: Int }

// Time is counted from `from`, when the member was `phase` into its period.
fn turn_at(member: Member, from: ProofOnly<Integer>, phase: Offset, now: Offset) -> Turn {
  proved require phase == mod(from.value() - member.job.offset, member.job.period),
    now < max_modulus
  claim result.end > now and result.is_right(member, from.value(), now)

  job = member.job
  if job.duration >= job.period { return Turn { load: member.load, end: max_modulus } }
  elapsed = (phase + now) % job.period
  proof turn_is_right(job, from.value(), now, elapsed)
  if elapsed < job.duration {
    Turn { load: member.load, end: now + job.duration - elapsed }
  } else {
    Turn { load: 0, end: now + job.period - elapsed }
  }
}

// What the sweep saw in `length` seconds, counted from the first of them.
pub data Window { length: Offset, overloads: List<Span> }

pub spec fn Window.is_right(self, members: [Member], capacity: Int, from: Int) -> Bool {
  are_overloads(@overloads, @length, members, capacity, from)
}

pub spec fn are_overloads(
  spans: [Span],
  length: Int,
  members: [Member],
  capacity: Int,
  from: Int,
) -> Bool {
  lie_before(spans, length) and every point in 0..length {
    is_in(spans, point) == (steady_load(members, from + point) > capacity)
  }
}

// This many starts and ends take about a millisecond.
const steps_per_window = 10_000

// Follows the load from `from` toward `end`, for one window.
pub fn watch(members: [Member], capacity: Capacity, from: Integer, end: Integer) -> Window {
  proved require from.value() < end.value()
  claim from.value() + result.length <= end.value()
  claim result.is_right(members, capacity, from.value())

  reach = min(end.sub(from).to_int() else max_modulus, max_modulus)
  phases = members.map(member => member.job.phase_at(from))
  var turns = List.filled(members.size, Turn { load: 0, end: 0 })
  var overloads = List<Span>(), now = 0
  for _ in 0..steps_per_window {
    invariant 0 <= now <= reach and are_overloads(overloads, now, members, capacity, from.value())
    invariant turns.size == members.size
      and every at, turn in turns { turn.is_right(members[at], from.value(), now) }

    if now == reach { break }
    var load = 0, until = reach
    for at, member in members {
      invariant load == steady_load(members[..at], from.value() + now)

      if turns[at].end <= now {
        turns[at] = turn_at(member, proof_only(from), phases[at], now)
      }

      load += turns[at].load
      until = min(until, turns[at].end)
    }

    proof load_holds(members, turns, from.value(), now, until)
    if load > capacity { add_span(edit overloads, Span { start: now, end: until }) }
    now = until
  }

  Window { length: now, overloads }
}

// Returns the first overload from `from` up to `end`, if the jobs had always been repeating.
pub fn first_steady_overload(
  members: [Member],
  capacity: Capacity,
  from: Int,
  end: Int?,
  on_progress: fn(Integer),
) -> Integer? {
  claim if result is some(time) {
    from <= time.value()
      and steady_load(members, time.value()) > capacity
      and is_steadily_clear(members, capacity, from, time.value())
      and if end is some(last) { time.value() < last }
  } else if end is some(last) {
    is_steadily_clear(members, capacity, from, last)
  } else {
    every second: Second { steady_load(members, second.time) <= capacity }
  }

  if loads.total_load(members) <= capacity { return none }

  // The load repeats, so one cycle shows all that it does.
  cycle = loads.common_cycle(members)
  var stop = cycle.add_int(from), now = Integer.from_int(from)
  if end is some(last) and Integer.from_int(last).compare(stop) < 0 {
    stop = Integer.from_int(last)
  }

  while now.compare(stop) < 0 {
    invariant from <= now.value() and is_steadily_clear(members, capacity, from, now.value())

    window = watch(members, capacity, now, stop)
    first = window.overloads.map(span => span.start).min()
    if first is some(start) { return now.add_int(start) }

    now = now.add_int(window.length)
    on_progress(now)
  }

  proof if stop.value() == from + cycle.value() {
    loads.one_cycle_is_enough(members, capacity, from, cycle.value())
  }

  none
}

// Returns the pool's first overload, unless it's at or past the horizon. As it goes on, it tells
// `on_progress` how much time is known to be clear.
pub fn first_overload(pool: Pool, horizon: Int?, on_progress: fn(Integer)) -> Integer? {
  claim if result is some(time) {
    pool.is_overloaded(time.value())
      and pool.is_clear_before(time.value())
      and if horizon is some(end) { time.value() < end }
  } else {
    pool.is_clear(horizon)
  }

  // The same members take part from one first start to the next.
  var from = 0
  proof loads.clear_before_zero(pool)
  loop {
    invariant from >= 0 and pool.is_clear_before(from)

    started = pool.members.filter(member => member.job.offset <= from)
    until = next_first_start(pool.members, from, horizon)

    prove every second: Second {
      if from <= second.time and (until is none or (until is some(last) and second.time < last)) {
        loads.load_at(pool.members, second.time) == steady_load(started, second.time)
      }
    } by {
      loads.load_is_of_started_members(pool.members, from, second.time)
    }

    found = first_steady_overload(started, pool.capacity, from, until, on_progress)
    if found is not none or until == horizon { return found }
    from = until else panic("a member has yet to start")
  }
}

// Returns when the next member after `from` first starts, or the horizon if that's sooner.
fn next_first_start(members: [Member], from: Int, horizon: Int?) -> Int? {
  claim every member in members {
    member.job.offset <= from or (result is some(next) and next <= member.job.offset)
  }

  claim result == horizon or (result is some(next) and from < next <= (horizon else next))

  next = members.map(member => member.job.offset).filter(offset => offset > from).min()
    else return horizon
  min(horizon else next, next)
}

// Forty jobs that start every minute for a week are well within this.
const max_starts_in_short_cycle = 1_000_000

// Says whether a sweep would get through the members' whole cycle in a fraction of a second. That
// only decides which search is used, and any of them gives the same answers.
pub fn has_short_cycle(members: [Member]) -> Bool {
  cycle = loads.common_cycle(members).to_int() else return false
  stopping = members.filter(member => member.job.duration < member.job.period)
  stopping.sum(member => i128(cycle / member.job.period)) <= max_starts_in_short_cycle
}
