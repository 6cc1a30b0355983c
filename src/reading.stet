// What the schedule and the printed answers say to someone who reads them. Only claims use this,
// and it shares nothing with the code that parses or writes them.
import ./blame
import ./collision { no_collision_before }
import ./constraint { Constraint }
import ./loads { Pool, load_at, running_members }
import ./modular { mod }
import ./new_job { NewJob }
import ./pick { has_slack, is_pick }
import ./placement { is_safe }
import ./schedule { Group, Limit }
import ./timing { Offset, Period, Second, all_running }

part proofs/reading

pub spec fn printed_lines() -> [Text] { Console.print.calls.map(call => call.args.t) }

// No line was cut short, since each byte is a line end or has one somewhere after it.
pub spec fn has_whole_lines(file: [u8]) -> Bool {
  every at in 0..file.size { file[at..].has('\n') }
}

pub spec fn starts_comment(line: [u8], at: Int) -> Bool {
  0 <= at < line.size and line[at] == '#' and (at == 0 or line[at - 1].is_space())
}

// Each # starts a comment, or is in one.
pub spec fn has_no_stray_hash(line: [u8]) -> Bool {
  every at, byte in line {
    if byte == '#' {
      any start in 0..=at { starts_comment(line, start) }
    }
  }
}

// The line says one of three things about the group or the pool, and it's true.
pub spec fn is_true_verdict(line: [u8], name: [u8], limit: Limit, horizon: Int?) -> Bool {
  opaque

  label = name + ": "
  if line == label + "clear forever" { return limit.is_clear(none) }
  ((label + "clear for the first ").is_prefix_of(line)
      and horizon is not none
      and limit.is_clear(horizon))
    or any second: Second {
      match limit {
        :group(group) => is_first_collision(line, label, group, second.time)
        :pool(pool) => is_first_overload(line, label, pool, second.time)
      }
    }
}

pub spec fn is_first_collision(line: [u8], label: [u8], group: Group, time: Int) -> Bool {
  (label + group.names.join(" + ") + " collide at second {time} (").is_prefix_of(line)
    and all_running(group.jobs, time)
    and no_collision_before(group.jobs, time)
}

// The line gives the load at that second, and ends with just the members that are running then.
pub spec fn is_first_overload(line: [u8], label: [u8], pool: Pool, time: Int) -> Bool {
  load = load_at(pool.members, time)
  names = running_members(pool.members, time).map(member => member.name)
  ending = ", from ".bytes + names.join(" + ")
  (label + "load {load} of {pool.capacity} at second {time} (").is_prefix_of(line)
    and ending.size <= line.size
    and line[line.size - ending.size..] == ending
    and load > pool.capacity
    and pool.is_clear_before(time)
}

const digits = ascii_set("0123456789")

pub spec fn number_end(line: [u8], at: Int) -> Int {
  if 0 <= at <= line.size { line.skip(at, digits) } else { at }
}

pub spec fn number_at(line: [u8], at: Int) -> Int {
  if 0 <= at <= line.size { value_of_digits(line[at..number_end(line, at)], 10) } else { 0 }
}

// The first and last offsets of a line such as "  90 to 300 (1m30s to 5m)" or "  90 (1m30s)".
pub spec fn listed_range(line: [u8]) -> (Int, Int) {
  opaque

  (first, end) = (number_at(line, 2), number_end(line, 2))
  (first, if appears_at(line, " to ", end) { number_at(line, end + 4) } else { first })
}

pub spec fn lists(lines: [Text], offset: Int) -> Bool {
  any line in lines { listed_range(line).0 <= offset <= listed_range(line).1 }
}

pub spec fn states_cycle(line: [u8], cycle: Int) -> Bool {
  opaque
  "Safe offsets in seconds, repeating every {cycle} (".bytes.is_prefix_of(line)
}

// The lines offer every safe offset, and no other.
pub spec fn offers_safe_offsets(lines: [Text], new: NewJob, constraints: [Constraint]) -> Bool {
  if lines == ["Every offset is safe."] {
    return every offset: Offset { is_safe(new, constraints, offset) }
  }

  lines.size > 1 and any cycle: Period {
    states_cycle(lines[0], cycle) and every offset: Offset {
      is_safe(new, constraints, offset) == is_safe(new, constraints, mod(offset, cycle))
        and lists(lines[1..], offset) == (offset < cycle and is_safe(new, constraints, offset))
    }
  }
}

pub spec fn states_start(line: [u8], offset: Int) -> Bool {
  opaque
  "Start at second {offset} (".bytes.is_prefix_of(line)
}

// There's one line, and the offset in it is the one to pick, is safe and has slack.
pub spec fn picks_offset(lines: [Text], new: NewJob, constraints: [Constraint]) -> Bool {
  lines.size == 1 and any offset: Offset {
    states_start(lines[0], offset)
      and is_pick(new, constraints, offset)
      and is_safe(new, constraints, offset)
      and has_slack(new, constraints, offset)
  }
}

pub spec fn culprit_line(culprit: Constraint) -> [u8] {
  match culprit {
    :group(group) => group.names.join(" + ")
    :pool(joined) =>
      joined.pool.name.bytes + ": " + joined.pool.members.map(member => member.name).join(", ")
  }
}

// The answer names each culprit's jobs, on a line of their own.
pub spec fn blames(answer: [u8], culprits: [Constraint]) -> Bool {
  opaque
  answer
    == "No offset is safe. They're all ruled out by:".bytes
      + culprits.flat_map(culprit => "\n  ".bytes + culprit_line(culprit))
}

pub spec fn names_culprits(lines: [Text], new: NewJob, constraints: [Constraint]) -> Bool {
  lines.size == 1 and any culprits: List<Constraint> {
    blames(lines[0], culprits) and blame.are_culprits(new, constraints, culprits)
  }
}
