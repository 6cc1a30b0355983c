part of place_command

// What's printed is about the job and the limits that the command line asked for.
pub spec fn has_answered_place(existing: Schedule, options: Place, outcome: Outcome) -> Bool {
  any new: NewJob {
    seconds.parse(options.period) returns period
      and period == new.period
      and seconds.parse(options.duration) returns duration
      and duration == new.duration
      and any limits: List<Limit> {
        options.asks_for(existing, limits)
          and (every limit in limits { limit.is_drawn_from(existing.jobs) })
          and is_placement(printed_lines(), outcome, new, limits, options.pick)
          and (every name, job in existing.jobs {
            if options.avoids(name) { keeps_apart(new, job, limits) }
          })
          and spares_joined_pools(existing, options, new, limits)
      }
  }
}

// There are just the limits that the options ask for, or with no option, a group for each job.
spec fn Place.asks_for(self, existing: Schedule, limits: [Limit]) -> Bool {
  if @avoid.is_empty() and @join.is_empty() {
    limits.size == existing.jobs.size and every at, name in existing.jobs.keys() {
      limits[at] is :group(group) and group.names == [name]
    }
  } else {
    avoided = @avoid.flat_map(option => option.asked_names())
    limits.size == avoided.size + @join.size
      and (every at, names in avoided { limits[at] is :group(group) and group.names == names })
      and every at, text in @join { is_joined(existing, text, limits[avoided.size + at]) }
  }
}

// The name comes after some --avoid, by itself or in a list.
spec fn Place.avoids(self, name: [u8]) -> Bool {
  any option in @avoid { option is :each_of(names) and names.parts(',').has(name) }
}

// At an offset that these limits leave, the new job never runs at the same time as this one.
spec fn keeps_apart(new: NewJob, job: Timing, limits: [Limit]) -> Bool {
  every offset: Offset {
    placed = Timing { period: new.period, offset, duration: new.duration }
    if placement.is_safe(new, limits, offset) { collision.never_collide([job, placed]) }
  }
}

spec fn spares_joined_pools(
  existing: Schedule,
  options: Place,
  new: NewJob,
  limits: [Limit],
) -> Bool {
  opaque
  every text in options.join { spares_pool(existing, text, new, limits) }
}

// At an offset that these limits leave, a pool that's joined holds the new job and all the members
// that run with it.
spec fn spares_pool(existing: Schedule, text: Text, new: NewJob, limits: [Limit]) -> Bool {
  Join.parse(text) returns join
    and if existing.limits.get(join.name) is some(:pool(pool)) {
      every offset: Offset {
        placed = Timing { period: new.period, offset, duration: new.duration }
        every second: Second {
          if placement.is_safe(new, limits, offset) and placed.is_running(second.time) {
            loads.load_at(pool.members, second.time) + (join.load else 1) <= pool.capacity
          }
        }
      }
    }
}

spec fn is_placement(
  lines: [Text],
  outcome: Outcome,
  new: NewJob,
  limits: [Limit],
  should_pick: Bool,
) -> Bool {
  match outcome {
    :clear if should_pick => reading.picks_offset(lines, new, limits)
    :clear => reading.offers_safe_offsets(lines, new, limits)
      and any offset: Offset { placement.is_safe(new, limits, offset) }
    :conflict => reading.names_culprits(lines, new, limits)
  }
}
