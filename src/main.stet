// Reads the command line and the schedule, and hands them to one of the two commands.
import cli
import io
import system
import ./check_command { Check, has_answered_check }
import ./outcome { Outcome }
import ./place_command { Place, has_answered_place }
import ./reading
import ./schedule { Mistake, Schedule }

// Finds when repeating jobs collide. A schedule file has lines like these:
//
//     job backup every 1d from 2h for 45m
//     job sync every 15m from 0 for 90
//     group disk: backup sync
//     pool db holds 10: backup 6, sync
//
// A group's jobs must never all run at once. The loads of a pool's running jobs must never add up
// to more than it holds. A load is 1 if it's left out.
data Options { command: Command }

type Command =
  // find each group's first collision and pool's first overload
  | check(file: cli.FileOrDash, Check)
  | place(file: cli.FileOrDash, Place)  // list the offsets that keep a new job clear forever

Options is cli.Cli { command as "COMMAND" }

// Apart from --help, nothing is printed but the lines that `run` has a claim about.
claim never uses Stdout except [run, cli.read, cli.report]
claim never uses Stdout except [Console.print, Stdout.flush, cli.read, cli.report]

fn main() -> u8 {
  claim cli.read failed _ or run called
  claim before run(command) {
    run never called and any cli.read<Options>(_, _, _, _, _) returned options {
      identical(options.command, command)
    }
  }

  claim if run returned :clear { result == 0 }
  claim if run returned :conflict { result == 1 }
  claim if run failed _ { result == 2 }

  options = cli.read<Options>("collide") catch e { return cli.report(e) }
  outcome = run(options.command) catch e {
    return match e {
      Mistake(mistake) => io.report(2, "collide: {system.unquoted_line(mistake.message)}")
      io.Error(reason) => io.report(2, "collide: {reason}")
    }
  }

  outcome.exit_code
}

fn run(command: Command) -> Outcome {
  claim if fails { Console.print never called }
  claim if succeeds {
    any load(_) returned existing {
      match command {
        :check(_, options) => has_answered_check(existing, options, result)
        :place(_, options) => has_answered_place(existing, options, result)
      }
    }
  }

  match command {
    :check(file, options) => check_command.answer(load(file), options)
    :place(file, options) => place_command.answer(load(file), options)
  }
}

fn load(file: cli.FileOrDash) -> Schedule {
  claim if succeeds {
    any io.Reader.read_all(_, _) returned bytes {
      reading.has_whole_lines(bytes) and any schedule.parse(text) returned _ { text.bytes == bytes }
    }
  }

  bytes = io.reader_or_stdin(file.path()).read_all()

  // This comes first, since a cut in the middle of a character also spoils the UTF-8.
  schedule.check_last_line(bytes)
  schedule.parse(bytes.utf8() else fail Mistake { message: "the schedule isn't UTF-8" })
}
