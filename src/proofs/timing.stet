part of timing

pub proof fn running_is_covering(job: Timing, time: Int) {
  claim job.is_running(time) == (time >= job.offset and job.covers(time))

  unfold job.is_running(time)
  modular.div_and_mod(time - job.offset, job.period)
  spec latest = Run { number: modular.div(time - job.offset, job.period) }
  prove if time >= job.offset and job.covers(time) { job.is_in_run(latest, time) }
  prove every run: Run {
    if job.is_in_run(run, time) { time >= job.offset and job.covers(time) }
  } by {
    mul_nonnegative(run.number, job.period)
    run_is_covered(job, run.number, time)
  }
}

pub proof fn run_is_covered(job: Timing, number: Int, time: Int) {
  spec elapsed = time - job.offset - number * job.period

  require 0 <= elapsed < job.duration

  claim job.covers(time)
}

pub proof fn all_running_is_covering(jobs: [Timing], time: Int) {
  claim all_running(jobs, time)
    == (all_cover(jobs, time) and every job in jobs { time >= job.offset })

  prove every job in jobs {
    job.is_running(time) == (time >= job.offset and job.covers(time))
  } by {
    running_is_covering(job, time)
  }
}

pub proof fn phase_advances(job: Timing, time: Int, seconds: Int) {
  spec phase = mod(time - job.offset, job.period)

  require 0 <= phase + seconds < job.period

  claim mod(time + seconds - job.offset, job.period) == phase + seconds
}

spec fn Timing.keeps_covering(self, time: Int, length: Int) -> Bool {
  @duration >= @period or mod(time - @offset, @period) + length <= @duration
}

proof fn overlap_continues(jobs: [Timing], time: Int, length: Int) {
  require every job in jobs { job.keeps_covering(time, length) }
  claim every later in time..time + length { all_cover(jobs, later) }
}

pub proof fn no_start_no_overlap(jobs: [Timing], from: Int, to: Int) {
  require not all_cover(jobs, from)
  require every at in 0..jobs.size { is_clear_between(starting(jobs, at), from, to) }
  decreases max(to - from, 0)
  claim is_clear_between(jobs, from, to)

  spec last = to - 1
  if last <= from { return }
  no_start_no_overlap(jobs, from, last)
}
