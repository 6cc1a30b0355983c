// The search that suits short runs far apart: solve the congruences, one job at a time.
//
// The times that suit the jobs so far form progressions `base + count * step`. The next job splits
// each of them into one progression for every second of its run that the progression can reach, as
// in the Chinese remainder theorem. A progression that starts past the limit is dropped.
import big { Integer }
import ./modular { Modulus, div, first_hit, gcd, mod, position, remainder }
import ./timing { Timing, all_cover, is_clear_between }

part proofs/sieve

pub type Goal = earliest | any_overlap

// How progressions with this step look to one job: each term moves its phase on by `stride`, and
// the phases repeat after `cycle` terms.
data Level { step: Integer, stride: Int, cycle: Modulus }

spec fn Level.fits(self, job: Timing) -> Bool {
  @step.value() >= 1
    and @stride == mod(@step.value(), job.period)
    and @cycle <= job.period
    and mod(@step.value() * @cycle, job.period) == 0
}

fn Level.new(step: Integer, job: Timing) -> Level {
  proved require step.value() >= 1
  claim result.step == step and result.fits(job)

  Level { step, stride: remainder(step, job.period), cycle: job.period / gcd(step, job.period) }
}

// Returns the first term from `from` on at which the job is running, or `cycle` if there's none.
fn Level.next_hit(self, job: Timing, phase: Int, from: Int) -> Int {
  proved require @fits(job), 0 <= phase, 0 <= from <= @cycle
  claim from <= result <= @cycle
  claim result == @cycle or position(phase, @stride, job.period, result) < job.duration
  claim every term in from..result { position(phase, @stride, job.period, term) >= job.duration }

  start = Int((i128(from) * @stride + phase) % job.period)
  proof walk_resumes(phase, @stride, job.period, from, start)
  gap = first_hit(start, @stride, job.period, job.duration) else return @cycle
  min(from + gap, @cycle)
}

pub type Sieve {
  pub readonly jobs: List<Timing>,
  levels: List<Level>,
  // The time after which all the jobs repeat together.
  cycle: Integer,
}
  claim is_chain(@jobs, @levels, @cycle.value())

fn Sieve.new(jobs: [Timing]) -> Sieve {
  claim is_permutation(result.jobs, jobs)

  var ordered = copy jobs, levels = List<Level>(), step = Integer.from_int(1)
  for depth in 0..jobs.size {
    invariant is_permutation(ordered, jobs) and levels.size == depth
    invariant is_chain(ordered[..depth], levels, step.value())

    best = ordered[depth..].find_min_by(job => branching(job, step)) else panic("a job is left")
    ordered.swap(depth, depth + best)
    level = Level(step, ordered[depth])
    step = step.mul_int(level.cycle)
    levels.push(level)
  }

  Sieve { jobs: ordered, levels, cycle: step }
}

// An overlap begins as one of the jobs starts. So callers try each job's starts in turn, which
// saves going through a long run second by second.
pub fn Sieve.for_starts(jobs: [Timing], at: Int) -> Sieve {
  claim is_permutation(result.jobs, timing.starting(jobs, at))

  var narrowed = copy jobs
  narrowed[at].duration = 1
  Sieve(narrowed)
}

// Rates how many progressions a job makes for how far apart it spreads them. Taking the lowest
// first keeps the search small, and any other order would give the same answers.
fn branching(job: Timing, step: Integer) -> F64 {
  cycle = job.period / gcd(step, job.period)
  if cycle == 1 { return -F64.infinity() }
  (F64(job.duration) / F64(job.period)).ln() / F64(cycle).ln()
}

// A search lowers `limit` to each overlap that it finds, and counts the progressions that it tries.
pub data Search { goal: Goal, limit: Integer, tried: Int = 0 }

// This many progressions take a few milliseconds.
const progressions_per_tick = 10_000

// Looks for an overlap from `from` up to the limit, and returns whether there is one. That can take
// any length of time, so it calls `on_tick` now and then.
pub fn Sieve.run(self, from: Integer, edit search: Search, on_tick: fn()) -> Bool {
  claim search.goal == old search.goal
  claim if result {
    from.value() <= search.limit.value() < (old search).limit.value()
      and all_cover(@jobs, search.limit.value())
  } else {
    search.limit == old search.limit
  }

  claim if search.goal is :earliest or not result {
    is_clear_between(@jobs, from.value(), search.limit.value())
  }

  if from.compare(search.limit) >= 0 { return false }
  is_found = @split(0, from, edit search, on_tick)
  is_found
}

// Searches the progression that starts at `base`, for the jobs from `depth` on.
fn Sieve.split(self, depth: Int, base: Integer, edit search: Search, on_tick: fn()) -> Bool {
  proved require 0 <= depth <= @jobs.size, base.value() < search.limit.value()
  spec step = step_at(@levels, @cycle.value(), depth)
  claim search.goal == old search.goal
  claim if result {
    base.value() <= search.limit.value() < (old search).limit.value()
      and is_solution(@jobs[depth..], base.value(), step, search.limit.value())
  } else {
    search.limit == old search.limit
  }

  claim if search.goal is :earliest or not result {
    has_no_solution(@jobs[depth..], base.value(), step, search.limit.value())
  }

  search.tried += 1
  if search.tried % progressions_per_tick == 0 { on_tick() }
  if depth == @jobs.size {
    search.limit = base
    return true
  }

  job = @jobs[depth]
  level = @levels[depth]
  phase = job.phase_at(base)
  spec rest = @jobs[depth..]
  var done = 0, is_found = false
  loop {
    // No solution below the limit has the phase of one of the first `done` terms.
    invariant are_terms_done(rest, level, base.value(), done, search.limit.value())

    term = level.next_hit(job, phase, done)
    start = base.add(level.step.mul_int(term))
    spec limit = search.limit.value()
    proof skip_idle_terms(rest, level, base.value(), done, term, limit)
    if term == level.cycle or start.compare(search.limit) >= 0 {
      proof no_terms_are_left(rest, level, base.value(), term, limit)
      return is_found
    }

    if @split(depth + 1, start, edit search, on_tick) {
      proof solution_extends(rest, level, base.value(), term, search.limit.value())
      if search.goal is :any_overlap { return true }
      is_found = true
    }

    proof finish_term(rest, level, base.value(), term, limit, search.limit.value())
    done = term + 1
  }
}
