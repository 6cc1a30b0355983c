// The command line. This is the only module that reads or prints.
import cli
import io
import system
import ./collision { Verdict }
import ./report
import ./schedule { Group, Mistake, Schedule, bad_time }
import ./seconds

// Finds when repeating jobs collide. A schedule file has lines like these:
//
//     job backup every 1d from 2h for 45m
//     job sync every 15m from 0 for 90
//     group disk: backup sync
data Options { command: Command }

type Command =
  | check(file: cli.FileOrDash, Check)  // find when each group's jobs first all run at once

data Check {
  within: Text?,  // look only this far past time zero, as in 100y
}

Options is cli.Cli { command as "COMMAND" }
Check is cli.Cli { within as "--within TIME" }

table Outcome | exit_code: u8 {
  clear       | 0
  conflict    | 1
}

fn main() -> u8 {
  options = cli.read<Options>("collide") catch e { return cli.report(e) }
  outcome = run(options.command) catch e {
    return match e {
      Mistake(mistake) => io.report(2, "collide: {system.unquoted_line(mistake.message)}")
      io.Error(reason) => io.report(2, "collide: {reason}")
    }
  }

  outcome.exit_code
}

fn run(command: Command) -> Outcome {
  match command {
    :check(file, options) => check_groups(load(file), options)
  }
}

fn load(file: cli.FileOrDash) -> Schedule {
  bytes = io.reader_or_stdin(file.path()).read_all()
  schedule.parse(bytes.utf8() else fail Mistake { message: "the schedule isn't UTF-8" })
}

fn check_groups(existing: Schedule, options: Check) -> Outcome {
  horizon = options.within.map(text => seconds.parse_positive(text) catch e {
    fail bad_time("--within", text, e)
  })

  if existing.groups.is_empty() {
    fail Mistake { message: "the schedule has no groups to check" }
  }

  var outcome = Outcome.clear
  for name, group in existing.groups {
    verdict = search(name, group, horizon)
    Console.print("{name}: {report.verdict(group, verdict)}")
    _ = Stdout.flush()  // The next group may take long. Lost output is reported at exit.
    if verdict is :collides(_, _) { outcome = :conflict }
  }

  outcome
}

// Explains the wait, once, if the search turns out to be a long one.
fn search(name: Str, group: Group, horizon: Int?) -> Verdict {
  began = Clock.monotonic()
  var has_explained = false
  collision.first_collision(group.jobs, horizon, clear_until => {
    if not has_explained and Clock.monotonic() - began > 3s {
      io.print_error("collide: {report.still_searching(name, clear_until)}")
      has_explained = true
    }
  })
}
