// The search that suits pools whose jobs soon repeat together: follow the load through every start
// and end. It doesn't matter to this one how many ways there are to overload the pool.
import big { Integer }
import ./loads { Capacity, Member, Pool, steady_load }
import ./modular { Modulus, max_modulus, mod }
import ./timing { Offset }

// The numbers from `start` up to `end`.
pub data Span { start: Offset, end: Offset }

pub spec fn is_in(spans: [Span], point: Int) -> Bool {
  any span in spans { span.start <= point < span.end }
}

pub fn add_span(edit spans: List<Span>, next: Span) {
  claim every point: Offset {
    is_in(spans, point) == (is_in(old spans, point) or next.start <= point < next.end)
  }

  if edit spans.last() is some(last) and last.start <= next.start <= last.end {
    last.end = max(last.end, next.end)
  } else {
    spans.push(next)
  }
}

// A member's load stays the same until `end`.
data Turn { load: Int, end: Int }

// Time is counted from a second at which the member was `phase` into its period.
fn turn_at(member: Member, phase: Offset, now: Offset) -> Turn {
  job = member.job
  if job.duration >= job.period { return Turn { load: member.load, end: max_modulus } }
  elapsed = (phase + now) % job.period
  if elapsed < job.duration {
    Turn { load: member.load, end: now + job.duration - elapsed }
  } else {
    Turn { load: 0, end: now + job.period - elapsed }
  }
}

// What the sweep saw in `length` seconds, counted from the first of them.
pub data Window { length: Offset, overloads: List<Span> }

// This many starts and ends take about a millisecond.
const steps_per_window = 10_000

// Follows the load from `from` toward `end`, for one window.
pub fn watch(members: [Member], capacity: Capacity, from: Integer, end: Integer) -> Window {
  proved require from.value() < end.value()
  claim from.value() + result.length <= end.value()
  claim every point: Offset {
    is_in(result.overloads, point)
      == (point < result.length and steady_load(members, from.value() + point) > capacity)
  }

  reach = min(end.sub(from).to_int() else max_modulus, max_modulus)
  phases = members.map(member => member.job.phase_at(from))
  var turns = List.filled(members.size, Turn { load: 0, end: 0 })
  var overloads = List<Span>(), now = 0
  for _ in 0..steps_per_window {
    if now == reach { break }
    var load = 0, until = reach
    for at, member in members {
      if turns[at].end <= now { turns[at] = turn_at(member, phases[at], now) }
      load += turns[at].load
      until = min(until, turns[at].end)
    }

    if load > capacity { add_span(edit overloads, Span { start: now, end: until }) }
    now = until
  }

  Window { length: now, overloads }
}

// Returns the first overload from `from` up to `end`, if the jobs had always been repeating.
pub fn first_steady_overload(
  members: [Member],
  capacity: Capacity,
  from: Int,
  end: Int?,
  on_progress: fn(Integer),
) -> Integer? {
  if loads.total_load(members) <= capacity { return none }

  // The load repeats, so one cycle shows all that it does.
  var stop = loads.common_cycle(members).add_int(from), now = Integer.from_int(from)
  if end is some(last) and Integer.from_int(last).compare(stop) < 0 {
    stop = Integer.from_int(last)
  }

  while now.compare(stop) < 0 {
    window = watch(members, capacity, now, stop)
    if window.overloads.first() is some(span) { return now.add_int(span.start) }
    now = now.add_int(window.length)
    on_progress(now)
  }

  none
}

// Returns the pool's first overload, unless it's at or past the horizon. As it goes on, it tells
// `on_progress` how much time is known to be clear.
pub fn first_overload(pool: Pool, horizon: Int?, on_progress: fn(Integer)) -> Integer? {
  claim if result is some(time) {
    pool.is_overloaded(time.value())
      and pool.is_clear_before(time.value())
      and if horizon is some(end) { time.value() < end }
  } else {
    pool.is_clear(horizon)
  }

  // The same members take part from one first start to the next.
  var from = 0
  loop {
    started = pool.members.filter(member => member.job.offset <= from)
    var until = horizon
    for member in pool.members {
      if member.job.offset > from { until = min(until else max_modulus, member.job.offset) }
    }

    found = first_steady_overload(started, pool.capacity, from, until, on_progress)
    if found is not none or until == horizon { return found }
    from = until else panic("a member has yet to start")
  }
}

// Forty jobs that start every minute for a week are well within this.
const max_starts_in_short_cycle = 1_000_000

// Says whether a sweep would get through the members' whole cycle in a fraction of a second. That
// only decides which search is used, and any of them gives the same answers.
pub fn has_short_cycle(members: [Member]) -> Bool {
  cycle = loads.common_cycle(members).to_int() else return false
  stopping = members.filter(member => member.job.duration < member.job.period)
  stopping.sum(member => i128(cycle / member.job.period)) <= max_starts_in_short_cycle
}
