// The wording of the answers.
import big { Integer }
import ./collision
import ./constraint { Constraint }
import ./loads { Pool }
import ./reading
import ./schedule { Group, Limit }
import ./seconds
import ./spans { Span }
import ./timing
import ./verdict { Verdict }

fn job_names(group: Group) -> Text { group.names.join(" + ") }

pub fn verdict_line(name: Str, limit: Limit, found: Verdict) -> Text {
  proved require any horizon: Int? { limit.has_verdict(found, horizon) }
  claim every horizon: Int? {
    if limit.has_verdict(found, horizon) { reading.is_true_verdict(result, name, limit, horizon) }
  }

  match found {
    :clear_forever => "{name}: clear forever"
    :clear_until(end) => "{name}: clear for the first {seconds.format(end)}"
    :conflict_at(time) => match limit {
      :group(group) => collision_line(name, group, time)
      :pool(pool) => overload_line(name, pool, time)
    }
  }
}

fn collision_line(name: Str, group: Group, time: Integer) -> Text {
  proved require timing.all_running(group.jobs, time.value())
  claim if collision.no_collision_before(group.jobs, time.value()) {
    reading.is_first_collision(result, name.bytes + ": ", group, time.value())
  }

  length = timing.overlap_length(group.jobs, time)
  lasting = if length is some(count) { "for {seconds.format(count)}" } else { "and never stop" }
  "{name}: {job_names(group)} collide at second {time} ({seconds.format_big(time)}), {lasting}"
}

fn overload_line(name: Str, pool: Pool, time: Integer) -> Text {
  claim if pool.is_overloaded(time.value()) and pool.is_clear_before(time.value()) {
    reading.is_first_overload(result, name.bytes + ": ", pool, time.value())
  }

  running = loads.running_at(pool.members, time)
  length = pool.overload_length(time)
  lasting = if length is some(count) { "for at least {seconds.format(count)}" } else { "forever" }
  "{name}: load {loads.total_load(running)} of {pool.capacity}"
    + " at second {time} ({seconds.format_big(time)}), {lasting},"
    + " from {running.map(member => member.name).join(" + ")}"
}

pub fn still_searching(name: Str, clear_until: Integer) -> Text {
  "still searching {name}, which is clear for the first {seconds.format_big(clear_until)}"
    + " (--within sets where to stop)"
}

pub fn offsets_heading(cycle: Int) -> Text {
  claim reading.states_cycle(result, cycle)

  "Safe offsets in seconds, repeating every {cycle} ({seconds.format(cycle)}):"
}

// Both ends of a printed range are safe.
pub fn offsets(span: Span) -> Text {
  proved require span.start < span.end
  claim reading.listed_range(result) == (span.start, span.end - 1) by {
    reading.range_reads_back(result, span.start, span.end - 1)
  }

  (first, last) = (span.start, span.end - 1)
  if first == last { return "  {first} ({seconds.format(first)})" }
  "  {first} to {last} ({seconds.format(first)} to {seconds.format(last)})"
}

pub fn start(offset: Int) -> Text {
  claim reading.states_start(result, offset)

  "Start at second {offset} ({seconds.format(offset)})."
}

pub fn ruled_out(culprits: [Constraint]) -> Text {
  claim reading.blames(result, culprits)

  var answer = "No offset is safe. They're all ruled out by:"
  for culprit in culprits { answer.add("\n  {culprit_names(culprit)}") }
  answer
}

fn culprit_names(culprit: Constraint) -> Text {
  match culprit {
    :group(group) => job_names(group)
    :pool(joined) => "{joined.pool.name}: {joined.pool.members.map(one => one.name).join(", ")}"
  }
}
