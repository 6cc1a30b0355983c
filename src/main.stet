// The command line. This is the only module that reads or prints.
import big { Integer }
import cli
import io
import system
import ./avoid { Avoid }
import ./collision { Verdict }
import ./joining { Join, is_joined }
import ./loads
import ./overload
import ./pattern { NewJob }
import ./pick
import ./placement { SafeOffsets }
import ./reading
import ./report
import ./schedule { Group, Limit, Mistake, Schedule, bad_time }
import ./seconds
import ./timing { Offset, Second, Timing }

part proofs/main

// Finds when repeating jobs collide. A schedule file has lines like these:
//
//     job backup every 1d from 2h for 45m
//     job sync every 15m from 0 for 90
//     group disk: backup sync
//     pool db holds 10: backup 6, sync
//
// A group's jobs must never all run at once. The loads of a pool's running jobs must never add up
// to more than it holds. A load is 1 if it's left out.
data Options { command: Command }

type Command =
  // find each group's first collision and pool's first overload
  | check(file: cli.FileOrDash, Check)
  | place(file: cli.FileOrDash, Place)  // list the offsets that keep a new job clear forever

data Check {
  within: Text?,  // look only this far past time zero, as in 100y
}

// With no --avoid, --avoid-together or --join, the new job is kept clear of every job.
data Place {
  period: Text,    // how often the new job starts
  duration: Text,  // how long it runs
  avoid: List<Avoid>,
  join: List<Text>,  // become one more member of this group or pool, with load 1 or as in db:3
  // print one offset: the middle of the widest range, on a whole minute if that leaves slack
  pick: Bool,
}

Options is cli.Cli { command as "COMMAND" }
Check is cli.Cli { within as "--within TIME" }

Place is cli.Cli {
  period as "--every TIME", duration as "--for TIME", join as "--join NAME"
}

table Outcome | exit_code: u8 {
  clear       | 0
  conflict    | 1
}

spec fn printed_lines() -> [Text] { Console.print.calls.map(call => call.args.t) }

// Apart from --help, nothing is printed but the lines that `run` has a claim about.
claim never uses Stdout except [run, cli.read, cli.report]
claim never uses Stdout except [Console.print, Stdout.flush, cli.read, cli.report]

fn main() -> u8 {
  claim cli.read failed _ or run called
  claim before run(command) {
    run never called and any cli.read<Options>(_, _, _, _, _) returned options {
      identical(options.command, command)
    }
  }

  claim if run returned :clear { result == 0 }
  claim if run returned :conflict { result == 1 }
  claim if run failed _ { result == 2 }

  options = cli.read<Options>("collide") catch e { return cli.report(e) }
  outcome = run(options.command) catch e {
    return match e {
      Mistake(mistake) => io.report(2, "collide: {system.unquoted_line(mistake.message)}")
      io.Error(reason) => io.report(2, "collide: {reason}")
    }
  }

  outcome.exit_code
}

fn run(command: Command) -> Outcome {
  claim if fails { Console.print never called }
  claim if succeeds {
    any load(_) returned existing {
      match command {
        :check(_, options) => has_answered_check(existing, options, result)
        :place(_, options) => has_answered_place(existing, options, result)
      }
    }
  }

  match command {
    :check(file, options) => check_limits(load(file), options)
    :place(file, options) => place_job(load(file), options)
  }
}

fn load(file: cli.FileOrDash) -> Schedule {
  claim if succeeds {
    any io.Reader.read_all(_, _) returned bytes {
      reading.has_whole_lines(bytes) and any schedule.parse(text) returned _ { text.bytes == bytes }
    }
  }

  bytes = io.reader_or_stdin(file.path()).read_all()

  // This comes first, since a cut in the middle of a character also spoils the UTF-8.
  schedule.check_last_line(bytes)
  schedule.parse(bytes.utf8() else fail Mistake { message: "the schedule isn't UTF-8" })
}

fn time_option(name: Str, text: Str) -> Int {
  seconds.parse_positive(text) catch e { fail bad_time(name, text, e) }
}

fn check_limits(existing: Schedule, options: Check) -> Outcome {
  claim if succeeds {
    has_answered_check(existing, options, result)
  } else {
    Console.print never called
  }

  horizon = options.within.map(text => time_option("--within", text))
  if existing.limits.is_empty() {
    fail Mistake { message: "the schedule has no groups or pools to check" }
  }

  print_verdicts(existing, horizon)
}

spec fn has_answered_check(existing: Schedule, options: Check, outcome: Outcome) -> Bool {
  match options.within {
    some(text) =>
      seconds.parse(text) returns end and are_verdicts(printed_lines(), outcome, existing, end)
    none => are_verdicts(printed_lines(), outcome, existing, none)
  }
}

// Each group and pool has a line, and one collision or overload anywhere makes a conflict.
spec fn are_verdicts(lines: [Text], outcome: Outcome, existing: Schedule, horizon: Int?) -> Bool {
  limits = existing.limits.entry_list()
  lines.size == limits.size
    and (every at, limit in limits {
      reading.is_true_verdict(lines[at], limit.key, limit.value, horizon)
    })
    and (outcome is :clear) == every limit in limits { limit.value.is_clear(horizon) }
}

fn print_verdicts(existing: Schedule, horizon: Int?) -> Outcome {
  claim are_verdicts(printed_lines(), result, existing, horizon)

  var outcome = Outcome.clear
  for name, limit in existing.limits {
    verdict = search(name, limit, horizon)
    Console.print(report.verdict(name, limit, verdict))
    _ = Stdout.flush()  // The next search may take long. Lost output is reported at exit.
    if verdict is :collides(_, _) { outcome = :conflict }
  }

  outcome
}

// Explains the wait, once, if the search turns out to be a long one.
fn search(name: Str, limit: Limit, horizon: Int?) -> Verdict {
  claim limit.has_verdict(result, horizon)
  claim (result is :collides(_, _)) != limit.is_clear(horizon)

  began = Clock.monotonic()
  var has_explained = false
  first_conflict(limit, horizon, clear_until => {
    if not has_explained and Clock.monotonic() - began > 3s {
      io.print_error("collide: {report.still_searching(name, clear_until)}")
      has_explained = true
    }
  })
}

fn first_conflict(limit: Limit, horizon: Int?, on_progress: fn(Integer)) -> Verdict {
  match limit {
    :group(group) => collision.first_collision(group.jobs, horizon, on_progress)
    :pool(pool) => overload.first_overload(pool, horizon, on_progress)
  }
}

// What's printed is about the job and the limits that the command line asked for.
fn place_job(existing: Schedule, options: Place) -> Outcome {
  claim if succeeds {
    has_answered_place(existing, options, result)
  } else {
    Console.print never called
  }

  new = NewJob {
    period: time_option("--every", options.period),
    duration: time_option("--for", options.duration),
  }

  limits = limits_to_keep(existing, options)
  proof avoided_jobs_are_kept_apart(existing, options, new, limits)
  proof joined_pools_are_spared(existing, options, new, limits)
  print_placement(new, limits, options.pick)
}

spec fn has_answered_place(existing: Schedule, options: Place, outcome: Outcome) -> Bool {
  any new: NewJob {
    seconds.parse(options.period) returns period
      and period == new.period
      and seconds.parse(options.duration) returns duration
      and duration == new.duration
      and any limits: List<Limit> {
        options.asks_for(existing, limits)
          and (every limit in limits { limit.is_drawn_from(existing.jobs) })
          and is_placement(printed_lines(), outcome, new, limits, options.pick)
          and (every name, job in existing.jobs {
            if options.avoids(name) { keeps_apart(new, job, limits) }
          })
          and spares_joined_pools(existing, options, new, limits)
      }
  }
}

// The name comes after some --avoid, by itself or in a list.
spec fn Place.avoids(self, name: [u8]) -> Bool {
  any option in @avoid { option is :each_of(names) and names.parts(',').has(name) }
}

// At an offset that these limits leave, the new job never runs at the same time as this one.
spec fn keeps_apart(new: NewJob, job: Timing, limits: [Limit]) -> Bool {
  every offset: Offset {
    placed = Timing { period: new.period, offset, duration: new.duration }
    if placement.is_safe(new, limits, offset) { collision.never_collide([job, placed]) }
  }
}

spec fn spares_joined_pools(
  existing: Schedule,
  options: Place,
  new: NewJob,
  limits: [Limit],
) -> Bool {
  opaque
  every text in options.join { spares_pool(existing, text, new, limits) }
}

// At an offset that these limits leave, a pool that's joined holds the new job and all the members
// that run with it.
spec fn spares_pool(existing: Schedule, text: Text, new: NewJob, limits: [Limit]) -> Bool {
  Join.parse(text) returns join
    and if existing.limits.get(join.name) is some(:pool(pool)) {
      every offset: Offset {
        placed = Timing { period: new.period, offset, duration: new.duration }
        every second: Second {
          if placement.is_safe(new, limits, offset) and placed.is_running(second.time) {
            loads.load_at(pool.members, second.time) + (join.load else 1) <= pool.capacity
          }
        }
      }
    }
}

spec fn is_placement(
  lines: [Text],
  outcome: Outcome,
  new: NewJob,
  limits: [Limit],
  should_pick: Bool,
) -> Bool {
  match outcome {
    :clear if should_pick => reading.picks_offset(lines, new, limits)
    :clear => reading.offers_safe_offsets(lines, new, limits)
      and any offset: Offset { placement.is_safe(new, limits, offset) }
    :conflict => reading.names_culprits(lines, new, limits)
  }
}

fn print_placement(new: NewJob, limits: [Limit], should_pick: Bool) -> Outcome {
  claim is_placement(printed_lines(), result, new, limits, should_pick)

  match placement.place(new, limits) {
    :possible(offsets) => {
      if should_pick { print_pick(offsets) } else { print_offsets(offsets) }
      :clear
    }
    :ruled_out_by(culprits) => {
      Console.print(report.ruled_out(culprits))
      :conflict
    }
  }
}

// There are just the limits that the options ask for, or with no option, a group for each job.
spec fn Place.asks_for(self, existing: Schedule, limits: [Limit]) -> Bool {
  if @avoid.is_empty() and @join.is_empty() {
    limits.size == existing.jobs.size and every at, name in existing.jobs.keys() {
      limits[at] is :group(group) and group.names == [name]
    }
  } else {
    avoided = @avoid.flat_map(option => option.asked_names())
    limits.size == avoided.size + @join.size
      and (every at, names in avoided { limits[at] is :group(group) and group.names == names })
      and every at, text in @join { is_joined(existing, text, limits[avoided.size + at]) }
  }
}

fn limits_to_keep(existing: Schedule, options: Place) -> List<Limit> {
  claim if succeeds { result.size > 0 and options.asks_for(existing, result) }
  claim if succeeds {
    every limit in result { limit.is_drawn_from(existing.jobs) }
  }

  if options.avoid.is_empty() and options.join.is_empty() {
    if existing.jobs.is_empty() {
      fail Mistake { message: "the schedule has no jobs to avoid" }
    }

    return existing.jobs.map((name, _) => Limit.group(existing.group_of([name])))
  }

  avoided = avoid.groups(existing, options.avoid).map(group => Limit.group(group))
  avoided + joining.join_all(existing, options.join)
}

fn print_pick(offsets: SafeOffsets) {
  claim reading.picks_offset(printed_lines(), offsets.new, offsets.limits)

  Console.print(report.start(pick.best_offset(offsets)))
}

// The list may be very long, so it's printed as it's found.
fn print_offsets(offsets: SafeOffsets) {
  claim reading.offers_safe_offsets(printed_lines(), offsets.new, offsets.limits)

  if offsets.cycle == 1 {
    Console.print("Every offset is safe.")
    return
  }

  Console.print(report.offsets_heading(offsets.cycle))
  var from = 0
  while offsets.next(from) is some(stretch) {
    invariant 0 <= from <= offsets.cycle

    // The lines after the heading list just the safe offsets below `from`.
    invariant every offset: Offset {
      reading.lists(printed_lines()[1..], offset)
        == (offset < from and placement.is_safe(offsets.new, offsets.limits, offset))
    }

    Console.print(report.offsets(stretch))
    from = stretch.end
  }
}
