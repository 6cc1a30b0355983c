// The wording of the answers.
import big { Integer }
import ./collision { Verdict }
import ./loads { Pool }
import ./reading
import ./schedule { Group, Limit }
import ./seconds
import ./spans { Span }

fn job_names(group: Group) -> Text { group.names.join(" + ") }

pub fn verdict(name: Str, limit: Limit, found: Verdict) -> Text {
  claim every horizon: Int? {
    if limit.has_verdict(found, horizon) { reading.is_true_verdict(result, name, limit, horizon) }
  }

  match found {
    :clear_forever => "{name}: clear forever"
    :clear_until(end) => "{name}: clear for the first {seconds.format(end)}"
    :collides(time, length) => match limit {
      :group(group) => collision_line(name, group, time, length)
      :pool(pool) => overload_line(name, pool, time, length)
    }
  }
}

fn collision_line(name: Str, group: Group, time: Integer, length: Int?) -> Text {
  lasting = if length is some(count) { "for {seconds.format(count)}" } else { "and never stop" }
  "{name}: {job_names(group)} collide at second {time} ({seconds.format_big(time)}), {lasting}"
}

fn overload_line(name: Str, pool: Pool, time: Integer, length: Int?) -> Text {
  running = loads.running_at(pool.members, time)
  lasting = if length is some(count) { "for at least {seconds.format(count)}" } else { "forever" }
  "{name}: load {loads.total_load(running)} of {pool.capacity}"
    + " at second {time} ({seconds.format_big(time)}), {lasting},"
    + " from {running.map(member => member.name).join(" + ")}"
}

pub fn still_searching(name: Str, clear_until: Integer) -> Text {
  "still searching {name}, which is clear for the first {seconds.format_big(clear_until)}"
    + " (--within sets where to stop)"
}

pub fn offsets_heading(cycle: Int) -> Text {
  claim reading.states_cycle(result, cycle)

  "Safe offsets in seconds, repeating every {cycle} ({seconds.format(cycle)}):"
}

// Both ends of a printed range are safe.
pub fn offsets(span: Span) -> Text {
  proved require span.start < span.end
  claim reading.listed_range(result) == (span.start, span.end - 1) by {
    reading.range_reads_back(result, span.start, span.end - 1)
  }

  (first, last) = (span.start, span.end - 1)
  if first == last { return "  {first} ({seconds.format(first)})" }
  "  {first} to {last} ({seconds.format(first)} to {seconds.format(last)})"
}

pub fn start(offset: Int) -> Text {
  claim reading.states_start(result, offset)

  "Start at second {offset} ({seconds.format(offset)})."
}

pub fn ruled_out(culprits: [Limit]) -> Text {
  claim reading.blames(result, culprits)

  var answer = "No offset is safe. They're all ruled out by:"
  for culprit in culprits { answer.add("\n  {culprit_names(culprit)}") }
  answer
}

fn culprit_names(culprit: Limit) -> Text {
  match culprit {
    :group(group) => job_names(group)
    :pool(pool) => "{pool.name}: {pool.members.map(member => member.name).join(", ")}"
  }
}
