part of place_command

import ../collision
import ../joining { Join, is_joined }
import ../loads
import ../seconds
import ../timing { Second, Timing }

// What's printed is about the job and the constraints that the command line asked for.
pub spec fn has_answered_place(existing: Schedule, options: Place, outcome: Outcome) -> Bool {
  any new: NewJob {
    seconds.parse(options.period) returns period
      and period == new.period
      and seconds.parse(options.duration) returns duration
      and duration == new.duration
      and any constraints: List<Constraint> {
        options.asks_for(existing, constraints)
          and (every constraint in constraints { constraint.is_drawn_from(existing.jobs) })
          and is_placement(printed_lines(), outcome, new, constraints, options.pick)
          and (every name, job in existing.jobs {
            if options.avoids(name) { keeps_apart(new, job, constraints) }
          })
          and spares_joined_pools(existing, options, new, constraints)
      }
  }
}

// There are just the constraints that the options ask for, or with no option, a group for each job.
spec fn Place.asks_for(self, existing: Schedule, constraints: [Constraint]) -> Bool {
  if @avoid.is_empty() and @join.is_empty() {
    constraints.size == existing.jobs.size and every at, name in existing.jobs.keys() {
      constraints[at] is :group(group) and group.names == [name]
    }
  } else {
    avoided = @avoid.flat_map(option => option.asked_names())
    constraints.size == avoided.size + @join.size
      and (every at, names in avoided { constraints[at] is :group(group) and group.names == names })
      and every at, text in @join { is_joined(existing, text, constraints[avoided.size + at]) }
  }
}

// The name comes after some --avoid, by itself or in a list.
spec fn Place.avoids(self, name: [u8]) -> Bool {
  any option in @avoid { option is :each_of(names) and names.parts(',').has(name) }
}

// At an offset that these constraints leave, the new job never runs at the same time as this one.
spec fn keeps_apart(new: NewJob, job: Timing, constraints: [Constraint]) -> Bool {
  every offset: Offset {
    placed = Timing { period: new.period, offset, duration: new.duration }
    if placement.is_safe(new, constraints, offset) { collision.never_collide([job, placed]) }
  }
}

spec fn spares_joined_pools(
  existing: Schedule,
  options: Place,
  new: NewJob,
  constraints: [Constraint],
) -> Bool {
  opaque
  every text in options.join { spares_pool(existing, text, new, constraints) }
}

// At an offset that these constraints leave, a pool that's joined holds the new job and all the
// members that run with it.
spec fn spares_pool(
  existing: Schedule,
  text: Text,
  new: NewJob,
  constraints: [Constraint],
) -> Bool {
  Join.parse(text) returns join
    and if existing.limits.get(join.name) is some(:pool(pool)) {
      every offset: Offset {
        placed = Timing { period: new.period, offset, duration: new.duration }
        every second: Second {
          if placement.is_safe(new, constraints, offset) and placed.is_running(second.time) {
            loads.load_at(pool.members, second.time) + (join.load else 1) <= pool.capacity
          }
        }
      }
    }
}

spec fn is_placement(
  lines: [Text],
  outcome: Outcome,
  new: NewJob,
  constraints: [Constraint],
  should_pick: Bool,
) -> Bool {
  match outcome {
    :clear if should_pick => reading.picks_offset(lines, new, constraints)
    :clear => reading.offers_safe_offsets(lines, new, constraints)
      and any offset: Offset { placement.is_safe(new, constraints, offset) }
    :conflict => reading.names_culprits(lines, new, constraints)
  }
}
