// `collide place`: lists or picks the offsets that keep a new job clear, or says why none does.
import cli
import ./avoid { Avoid }
import ./constraint { Constraint }
import ./joining
import ./new_job { NewJob }
import ./outcome { Outcome }
import ./pick
import ./placement { SafeOffsets }
import ./reading { printed_lines }
import ./report
import ./schedule { Mistake, Schedule }
import ./timing { Offset }

part specs/place_command, proofs/place_command

// With no --avoid, --avoid-together or --join, the new job is kept clear of every job.
pub data Place {
  period: Text,    // how often the new job starts
  duration: Text,  // how long it runs
  avoid: List<Avoid>,
  join: List<Text>,  // become one more member of this group or pool, with load 1 or as in db:3
  // print one offset: the middle of the widest range, on a whole minute if that leaves slack
  pick: Bool,
}

Place is cli.Cli {
  period as "--every TIME", duration as "--for TIME", join as "--join NAME"
}

pub fn answer(existing: Schedule, options: Place) -> Outcome {
  claim if succeeds {
    has_answered_place(existing, options, result)
  } else {
    Console.print never called
  }

  new = NewJob {
    period: schedule.parse_length("--every", options.period),
    duration: schedule.parse_length("--for", options.duration),
  }

  constraints = constraints_to_keep(existing, options)
  proof avoided_jobs_are_kept_apart(existing, options, new, constraints)
  proof joined_pools_are_spared(existing, options, new, constraints)
  print_placement(new, constraints, options.pick)
}

fn constraints_to_keep(existing: Schedule, options: Place) -> List<Constraint> {
  claim if succeeds { result.size > 0 and options.asks_for(existing, result) }
  claim if succeeds {
    every constraint in result { constraint.is_drawn_from(existing.jobs) }
  }

  if options.avoid.is_empty() and options.join.is_empty() {
    if existing.jobs.is_empty() {
      fail Mistake { message: "the schedule has no jobs to avoid" }
    }

    return existing.jobs.map((name, _) => Constraint.group(existing.group_of([name])))
  }

  avoided = avoid.groups(existing, options.avoid).map(group => Constraint.group(group))
  avoided + joining.join_all(existing, options.join)
}

fn print_placement(new: NewJob, constraints: [Constraint], should_pick: Bool) -> Outcome {
  claim is_placement(printed_lines(), result, new, constraints, should_pick)

  match placement.place(new, constraints) {
    :possible(offsets) => {
      if should_pick { print_pick(offsets) } else { print_offsets(offsets) }
      :clear
    }
    :ruled_out_by(culprits) => {
      Console.print(report.ruled_out(culprits))
      :conflict
    }
  }
}

fn print_pick(offsets: SafeOffsets) {
  claim reading.picks_offset(printed_lines(), offsets.new, offsets.constraints)

  Console.print(report.start(pick.best_offset(offsets)))
}

// The list may be very long, so it's printed as it's found.
fn print_offsets(offsets: SafeOffsets) {
  claim reading.offers_safe_offsets(printed_lines(), offsets.new, offsets.constraints)

  if offsets.cycle == 1 {
    Console.print("Every offset is safe.")
    return
  }

  Console.print(report.offsets_heading(offsets.cycle))
  var from = 0
  while offsets.next(from) is some(span) {
    invariant 0 <= from <= offsets.cycle

    // The lines after the heading list just the safe offsets below `from`.
    invariant every offset: Offset {
      reading.lists(printed_lines()[1..], offset)
        == (offset < from and placement.is_safe(offsets.new, offsets.constraints, offset))
    }

    Console.print(report.offsets(span))
    from = span.end
  }
}
