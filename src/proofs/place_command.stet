part of place_command

// Each job that's named after --avoid is a group by itself.
proof fn avoided_jobs_are_kept_apart(
  existing: Schedule,
  options: Place,
  new: NewJob,
  constraints: [Constraint],
) {
  require options.asks_for(existing, constraints)
  require every constraint in constraints { constraint.is_drawn_from(existing.jobs) }
  claim every name, job in existing.jobs {
    if options.avoids(name) { keeps_apart(new, job, constraints) }
  } by {
    spec avoided = options.avoid.flat_map(option => option.asked_names())
    prove if options.avoids(name) {
      any names in avoided { names == [name] }
    }

    prove if options.avoids(name) {
      any constraint in constraints { constraint is :group(group) and group.jobs == [job] }
    }
  }
}

proof fn joined_pools_are_spared(
  existing: Schedule,
  options: Place,
  new: NewJob,
  constraints: [Constraint],
) {
  require options.asks_for(existing, constraints)
  claim spares_joined_pools(existing, options, new, constraints)
}
