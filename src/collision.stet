// Finds the first second at which all of a group's jobs are running.
import big { Integer }
import ./clearing { Suspect }
import ./existence { never_overlap }
import ./families
import ./folding
import ./modular
import ./sieve { Search, Sieve }
import ./sweep
import ./timing {
  Run, Second, Timing, all_cover, all_running, is_clear_between, overlap_at, starting,
}
import ./verdict { Verdict }

part proofs/collision

pub spec fn never_collide(jobs: [Timing]) -> Bool {
  every second: Second { not all_running(jobs, second.time) }
}

pub spec fn no_collision_before(jobs: [Timing], end: Int) -> Bool {
  every time in 0..end { not all_running(jobs, time) }
}

pub spec fn is_clear(jobs: [Timing], horizon: Int?) -> Bool {
  if horizon is some(end) { no_collision_before(jobs, end) } else { never_collide(jobs) }
}

pub spec fn is_right(found: Verdict, jobs: [Timing], horizon: Int?) -> Bool {
  match found {
    :conflict_at(time) =>
      all_running(jobs, time.value()) and no_collision_before(jobs, time.value())
    :clear_until(end) => horizon == end and no_collision_before(jobs, end)
    :clear_forever => never_collide(jobs)
  }
}

// Whether a group ever overlaps can be a much harder question than whether it does within a
// thousand years, so that one is asked first.
pub const near_future = 1000 * 365 * 86_400

// With a horizon, the search may stop there. As it goes on, it tells `on_progress` how much time is
// known to be clear.
pub fn first_collision(jobs: [Timing], horizon: Int?, on_progress: fn(Integer)) -> Verdict {
  claim is_right(result, jobs, horizon)
  claim if result is :conflict_at(time) and horizon is some(end) { time.value() < end }
  claim (result is :conflict_at(_)) != is_clear(jobs, horizon)

  var suspect = Suspect.of(jobs)
  if suspect.is_found_clear(:plainly, () => on_progress(Integer.from_int(0))) {
    return :clear_forever
  }

  if suspect.is_found_clear(:by_families, () => {}) { return Verdict.clear_within(horizon) }

  end = Integer.from_int(horizon else near_future)
  near = skip_to_collision(jobs, end, on_progress)
  if near.compare(end) < 0 { return :conflict_at(near) }
  if horizon is some(given) { return :clear_until(given) }

  if suspect.is_found_clear(:at_any_cost, () => on_progress(end)) { return :clear_forever }
  :conflict_at(skip_to_collision(jobs, none, on_progress))
}

// The sweep can look at about this many jobs while the sieve tries one progression.
const sweep_steps_per_progression = 40

// Returns the first collision, or else a time that's at or past `end`. Either the sweep or the
// sieve can be the quicker by any factor, so they take turns of about the same length.
pub fn skip_to_collision(jobs: [Timing], end: Integer?, on_progress: fn(Integer)) -> Integer {
  claim result.value() >= 0 and no_collision_before(jobs, result.value())
  claim all_running(jobs, result.value()) or (end is some(last) and result.value() >= last.value())

  merged = families.merge(jobs)
  sieves = List.filled_by(merged.size, at => Sieve.for_starts(merged, at))
  start = last_start(jobs)
  var from = Integer.from_int(start), reach = Integer.from_int(1), rounds = 1
  loop {
    // Both searches only ever move `from` over clear time, so the first overlap it meets is
    // earliest.
    invariant is_clear_between(merged, start, from.value())

    from = sweep.skip_clear_time(merged, from, rounds)
    if overlap_at(merged, from) or (end is some(last) and from.compare(last) >= 0) {
      proof overlaps_are_collisions(jobs, start, from.value())
      return from
    }

    on_progress(from)
    var search = Search { goal: :earliest, limit: from.add(reach) }
    if end is some(last) and last.compare(search.limit) < 0 { search.limit = last }
    lower_to_first_start(proof_only(merged), sieves, from, edit search, () => on_progress(from))
    rounds = search.tried * sweep_steps_per_progression / merged.size
    from = search.limit
    reach = reach.mul_int(4)
  }
}

fn last_start(jobs: [Timing]) -> Int {
  claim every job in jobs { job.offset <= result }
  claim result == 0 or any job in jobs { job.offset == result }

  jobs.max_by(job => job.offset)?.offset else 0
}

fn lower_to_first_start(
  jobs: ProofOnly<List<Timing>>,
  sieves: [Sieve],
  from: Integer,
  edit search: Search,
  on_tick: fn(),
) {
  proved require are_sieves_for_starts(sieves, jobs), not all_cover(jobs, from.value())
  proved require search.goal is :earliest, from.value() <= search.limit.value()
  claim from.value() <= search.limit.value()
  claim is_clear_between(jobs, from.value(), search.limit.value())

  for at, solver in sieves {
    invariant search.goal is :earliest and from.value() <= search.limit.value()
    invariant every index in 0..at {
      is_clear_between(starting(jobs, index), from.value(), search.limit.value())
    }

    _ = solver.run(from, edit search, on_tick)
  }

  proof timing.no_start_no_overlap(jobs, from.value(), search.limit.value())
}

// The rest is a check on the words that the claims use: a job that ends just as another starts
// doesn't collide with it.

// No group collides at the second at which one of its jobs stops, whatever else starts then. That
// holds even if the jobs drift into each other later.
pub proof fn no_collision_as_a_job_ends(jobs: [Timing], job: Timing, run: Run) {
  require jobs.has(job), job.duration < job.period
  claim not all_running(jobs, job.offset + run.number * job.period + job.duration)
}

// One of the two runs ends before the other starts, or just as it does.
pub spec fn are_runs_apart(first: Timing, first_run: Run, next: Timing, next_run: Run) -> Bool {
  first_start = first.offset + first_run.number * first.period
  next_start = next.offset + next_run.number * next.period
  first_start + first.duration <= next_start or next_start + next.duration <= first_start
}

pub spec fn take_turns(first: Timing, next: Timing) -> Bool {
  every first_run: Run {
    every next_run: Run {
      if first_run.number >= 0 and next_run.number >= 0 {
        are_runs_apart(first, first_run, next, next_run)
      }
    }
  }
}

// Two jobs that at most touch keep any group clear, whatever their periods are.
pub proof fn taking_turns_is_no_collision(jobs: [Timing], first: Timing, next: Timing) {
  require jobs.has(first), jobs.has(next), take_turns(first, next)
  claim never_collide(jobs)
}

// Anything more than touching is a collision.
pub proof fn clear_pairs_take_turns(first: Timing, next: Timing) {
  require never_collide([first, next])
  claim take_turns(first, next)

  prove every first_run: Run {
    every next_run: Run {
      if first_run.number >= 0 and next_run.number >= 0 {
        are_runs_apart(first, first_run, next, next_run)
      }
    }
  } by {
    shared_second_is_a_collision(first, first_run, next, next_run)
  }
}
