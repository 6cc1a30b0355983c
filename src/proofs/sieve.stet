part of sieve

spec fn step_at(levels: [Level], cycle: Int, depth: Int) -> Int {
  if 0 <= depth < levels.size { levels[depth].step.value() } else { cycle }
}

spec fn is_chain(jobs: [Timing], levels: [Level], cycle: Int) -> Bool {
  levels.size == jobs.size
    and cycle >= 1
    and step_at(levels, cycle, 0) == 1
    and every depth, level in levels {
      level.fits(jobs[depth])
        and step_at(levels, cycle, depth + 1) == level.step.value() * level.cycle
    }
}

spec fn is_solution(jobs: [Timing], base: Int, step: Int, time: Int) -> Bool {
  mod(time - base, step) == 0 and all_cover(jobs, time)
}

spec fn has_no_solution(jobs: [Timing], base: Int, step: Int, limit: Int) -> Bool {
  every time in base..limit { not is_solution(jobs, base, step, time) }
}

// Which of a progression's first `cycle` terms has the same phase as `time`.
spec fn Level.term_of(self, base: Int, time: Int) -> Int {
  mod(div(time - base, @step.value()), @cycle)
}

spec fn are_terms_done(jobs: [Timing], level: Level, base: Int, done: Int, limit: Int) -> Bool {
  every time in base..limit {
    if is_solution(jobs, base, level.step.value(), time) { level.term_of(base, time) >= done }
  }
}

proof fn walk_resumes(phase: Int, stride: Int, period: Int, from: Int, start: Int) {
  require phase >= 0, stride >= 0, period >= 1, from >= 0, start == (from * stride + phase) % period
  claim every term in from..from + period {
    position(phase, stride, period, term) == position(start, stride, period, term - from)
  } by {
    modular.add_multiple(start + (term - from) * stride, (from * stride + phase) / period, period)
  }
}

// Whole cycles don't change a job's phase.
proof fn phase_of_term(job: Timing, level: Level, base: Int, term: Int, cycles: Int) {
  require level.fits(job)

  spec step = level.step.value()
  claim mod(base + step * term + cycles * (step * level.cycle) - job.offset, job.period)
    == position(mod(base - job.offset, job.period), level.stride, job.period, term)

  spec periods = div(step * level.cycle, job.period)
  modular.div_and_mod(step * level.cycle, job.period)
  modular.add_multiple(base + step * term - job.offset, cycles * periods, job.period)
  modular.reduce_walk(base - job.offset, step, job.period, term)
}

// Each solution lies in the progression that starts at its term.
proof fn solution_narrows(jobs: [Timing], level: Level, base: Int, time: Int) {
  spec step = level.step.value()

  require jobs.size > 0, level.fits(jobs[0]), time >= base, is_solution(jobs, base, step, time)

  spec job = jobs[0]
  spec term = level.term_of(base, time)
  claim time >= base + step * term
  claim is_solution(jobs[1..], base + step * term, step * level.cycle, time)
  claim position(mod(base - job.offset, job.period), level.stride, job.period, term) < job.duration

  spec count = div(time - base, step)
  spec cycles = div(count, level.cycle)
  phase_of_term(job, level, base, term, cycles)
}

proof fn solution_extends(jobs: [Timing], level: Level, base: Int, term: Int, time: Int) {
  require jobs.size > 0, level.fits(jobs[0])

  spec step = level.step.value()
  spec job = jobs[0]

  require is_solution(jobs[1..], base + step * term, step * level.cycle, time)
  require position(mod(base - job.offset, job.period), level.stride, job.period, term)
    < job.duration

  claim is_solution(jobs, base, step, time)

  spec cycles = div(time - base - step * term, step * level.cycle)
  phase_of_term(job, level, base, term, cycles)
}

proof fn skip_idle_terms(
  jobs: [Timing],
  level: Level,
  base: Int,
  done: Int,
  next: Int,
  limit: Int,
) {
  require jobs.size > 0, level.fits(jobs[0]), are_terms_done(jobs, level, base, done, limit)

  spec job = jobs[0]

  require every term in done..next {
    position(mod(base - job.offset, job.period), level.stride, job.period, term) >= job.duration
  }

  claim are_terms_done(jobs, level, base, next, limit)

  prove every time in base..limit {
    if is_solution(jobs, base, level.step.value(), time) { level.term_of(base, time) >= next }
  } by {
    solution_narrows(jobs, level, base, time)
  }
}

proof fn finish_term(jobs: [Timing], level: Level, base: Int, term: Int, limit: Int, lowered: Int) {
  spec step = level.step.value()

  require jobs.size > 0, level.fits(jobs[0]), are_terms_done(jobs, level, base, term, limit)
  require lowered <= limit,
    has_no_solution(jobs[1..], base + step * term, step * level.cycle, lowered)

  claim are_terms_done(jobs, level, base, term + 1, lowered)

  prove every time in base..lowered {
    if is_solution(jobs, base, step, time) { level.term_of(base, time) >= term + 1 }
  } by {
    solution_narrows(jobs, level, base, time)
  }
}

proof fn no_terms_are_left(jobs: [Timing], level: Level, base: Int, term: Int, limit: Int) {
  spec step = level.step.value()

  require jobs.size > 0, level.fits(jobs[0]), are_terms_done(jobs, level, base, term, limit)
  require term == level.cycle or base + step * term >= limit

  claim has_no_solution(jobs, base, step, limit)
}
