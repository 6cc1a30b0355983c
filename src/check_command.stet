// `collide check`: prints a line for each group and pool, with its first collision or overload.
import big { Integer }
import cli
import io
import ./collision
import ./outcome { Outcome }
import ./overload
import ./reading { printed_lines }
import ./report
import ./schedule { Limit, Mistake, Schedule }
import ./seconds
import ./verdict { Verdict }

part specs/check_command

pub data Check {
  within: Text?,  // look only this far past time zero, as in 100y
}

Check is cli.Cli { within as "--within TIME" }

pub fn answer(existing: Schedule, options: Check) -> Outcome {
  claim if succeeds {
    has_answered_check(existing, options, result)
  } else {
    Console.print never called
  }

  horizon = options.within.map(text => schedule.parse_length("--within", text))
  if existing.limits.is_empty() {
    fail Mistake { message: "the schedule has no groups or pools to check" }
  }

  print_verdicts(existing, horizon)
}

fn print_verdicts(existing: Schedule, horizon: Int?) -> Outcome {
  claim are_verdicts(printed_lines(), result, existing, horizon)

  var outcome = Outcome.clear
  for name, limit in existing.limits {
    found = search(name, limit, horizon)
    Console.print(report.verdict_line(name, limit, found))
    _ = Stdout.flush()  // The next search may take long. Lost output is reported at exit.
    if found is :conflict_at(_) { outcome = :conflict }
  }

  outcome
}

// Explains the wait, once, if the search turns out to be a long one.
fn search(name: Str, limit: Limit, horizon: Int?) -> Verdict {
  claim limit.has_verdict(result, horizon)
  claim (result is :conflict_at(_)) != limit.is_clear(horizon)

  began = Clock.monotonic()
  var has_explained = false
  first_conflict(limit, horizon, clear_until => {
    if not has_explained and Clock.monotonic() - began > 3s {
      io.print_error("collide: {report.still_searching(name, clear_until)}")
      has_explained = true
    }
  })
}

fn first_conflict(limit: Limit, horizon: Int?, on_progress: fn(Integer)) -> Verdict {
  match limit {
    :group(group) => collision.first_collision(group.jobs, horizon, on_progress)
    :pool(pool) => overload.first_overload(pool, horizon, on_progress)
  }
}
