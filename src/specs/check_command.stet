part of check_command

// The lines and the outcome are right for the horizon that the command line gave.
pub spec fn has_answered_check(existing: Schedule, options: Check, outcome: Outcome) -> Bool {
  match options.within {
    some(text) =>
      seconds.parse(text) returns end and are_verdicts(printed_lines(), outcome, existing, end)
    none => are_verdicts(printed_lines(), outcome, existing, none)
  }
}

// Each group and pool has a line, and one collision or overload anywhere makes a conflict.
spec fn are_verdicts(lines: [Text], outcome: Outcome, existing: Schedule, horizon: Int?) -> Bool {
  limits = existing.limits.entry_list()
  lines.size == limits.size
    and (every at, limit in limits {
      reading.is_true_verdict(lines[at], limit.key, limit.value, horizon)
    })
    and (outcome is :clear) == every limit in limits { limit.value.is_clear(horizon) }
}
