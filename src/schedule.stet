// The schedule file, whose lines may come in any order:
//
//   job backup every 1d from 2h for 45m  # a comment
//   group disk: backup compact
//   pool db holds 10: backup 6, sync, report 4
import ./collision
import ./loads { Load, Member, Pool }
import ./overload
import ./reading
import ./seconds
import ./timing { Timing }
import ./verdict { Verdict }

// Jobs that must never all run at once.
pub data Group { names: List<Text>, jobs: List<Timing> }

// Each of the group's timings is the one that `jobs` has for the name in the same position.
pub spec fn Group.is_drawn_from(self, jobs: Map<Text, Timing>) -> Bool {
  @names.size == @jobs.size and every at, name in @names { jobs.get(name) == @jobs[at] }
}

// What a schedule asks of its jobs.
pub type Limit = group(Group) | pool(Pool)

pub spec fn Limit.is_drawn_from(self, jobs: Map<Text, Timing>) -> Bool {
  match self {
    :group(group) => group.is_drawn_from(jobs)
    :pool(pool) => pool.is_drawn_from(jobs)
  }
}

pub spec fn Limit.is_clear(self, horizon: Int?) -> Bool {
  match self {
    :group(group) => collision.is_clear(group.jobs, horizon)
    :pool(pool) => pool.is_clear(horizon)
  }
}

pub spec fn Limit.has_verdict(self, found: Verdict, horizon: Int?) -> Bool {
  match self {
    :group(group) => collision.is_right(found, group.jobs, horizon)
    :pool(pool) => overload.is_right(found, pool, horizon)
  }
}

pub type Schedule {
  pub readonly jobs: Map<Text, Timing> = Map(),
  // The groups and the pools, in the file's order.
  pub readonly limits: Map<Text, Limit> = Map(),
}
  claim every _, limit in @limits { limit.is_drawn_from(@jobs) }

pub data Mistake { message: Text }

// What's left of a line that was cut short may still make sense, as `for 45` does for `for 45m`.
pub fn check_last_line(file: [u8]) fails Mistake {
  if file.is_empty() or file.ends_with("\n") { return }
  fail Mistake {
    message: "line {file.count(byte => byte == '\n') + 1}: there's no line end,"
      + " so the schedule may have been cut short. Add one if it's whole",
  }
}

pub fn parse(text: Str) -> Schedule fails Mistake {
  claim if succeeds {
    every line in text.trim_prefix("\u{feff}").lines() { reading.has_no_stray_hash(line) }
  }

  var schedule = Schedule {}
  lines = text.trim_prefix("\u{feff}").lines()

  // Groups and pools are read in a second pass, so that they can name jobs from further down.
  for wants_limits in [false, true] {
    for index, line in lines {
      schedule.add_line(line, wants_limits) catch mistake {
        fail Mistake { message: "line {index + 1}: {mistake.message}" }
      }
    }
  }

  schedule
}

// An editor may start a new line at one of these, so what follows mustn't pass for a comment.
fn is_line_break(c: Char) -> Bool {
  c is '\r' | '\u{b}' | '\u{c}' | '\u{85}' | '\u{2028}' | '\u{2029}'
}

fn without_comment(line: Str) -> Str {
  claim if succeeds { reading.has_no_stray_hash(line) }

  (content, comment) = line.cut('#')
  if comment is not none and content.bytes.last() is some(before) and not before.is_space() {
    fail Mistake { message: "there's a '#' inside a word. A comment needs white space before it" }
  }

  content
}

fn Schedule.add_line(edit self, line: Str, wants_limits: Bool) {
  if line.trim().char_list().any(is_line_break) {
    fail Mistake { message: "there's a line break other than LF or CR LF" }
  }

  content = without_comment(line)
  keyword = content.words().first() else return
  if (keyword is "group" | "pool") != wants_limits { return }
  if content.char_list().any(c => c != '\t' and c.is_unsafe_to_print()) {
    fail Mistake { message: "there's a control character" }
  }

  match keyword {
    "job" => @add_job(content)
    "group" => @add_group(content)
    "pool" => @add_pool(content)
    else => fail Mistake { message: "expected 'job', 'group' or 'pool', but found '{keyword}'" }
  }
}

fn Schedule.add_job(edit self, line: Str) {
  [_, name, "every", period, "from", offset, "for", duration] = line.words().list()
    else fail Mistake { message: "expected 'job NAME every PERIOD from OFFSET for DURATION'" }

  // The command line puts commas between names.
  if name.has(',') {
    fail Mistake { message: "the name '{name}' has a comma in it" }
  }

  if @jobs.has(name) {
    fail Mistake { message: "there's already a job named '{name}'" }
  }

  @jobs[name] = Timing {
    period: parse_length("the period", period),
    offset: seconds.parse(offset) catch e { fail bad_time("the offset", offset, e) },
    duration: parse_length("the duration", duration),
  }
}

// Reads a time of at least one second. A mistake calls it by its role, such as "the period".
pub fn parse_length(role: Str, text: Str) -> Int {
  seconds.parse_positive(text) catch e { fail bad_time(role, text, e) }
}

fn bad_time(role: Str, text: Str, problem: seconds.Problem) -> Mistake {
  Mistake { message: "{role} '{text}' {problem.message}" }
}

fn Schedule.add_group(edit self, line: Str) {
  usage = Mistake { message: "expected 'group NAME: JOB JOB ...'" }
  (head, some(members)) = line.cut(':') else fail usage
  [_, name] = head.words().list() else fail usage
  @check_name_is_free(name)
  @limits[name] = :group(@group_of(members.words().list()))
}

fn Schedule.check_name_is_free(self, name: Str) {
  kind = match @limits.get(name) else return {
    :group(_) => "group"
    :pool(_) => "pool"
  }

  fail Mistake { message: "there's already a {kind} named '{name}'" }
}

fn Schedule.add_pool(edit self, line: Str) {
  usage = Mistake { message: "expected 'pool NAME holds CAPACITY: JOB LOAD, JOB, ...'" }
  (head, some(list)) = line.cut(':') else fail usage
  [_, name, "holds", capacity] = head.words().list() else fail usage
  @check_name_is_free(name)
  var pool = Pool { name, capacity: parse_load("the capacity", capacity), members: [] }
  if list.is_blank() { fail Mistake { message: "the pool has no jobs" } }
  for entry in list.split(',') {
    member = match entry.words().list() {
      [job] => @member(job, 1)
      [job, load] => @member(job, parse_load("the load", load))
      else => fail usage
    }

    if pool.members.any(earlier => earlier.name == member.name) {
      fail Mistake { message: "'{member.name}' is named twice" }
    }

    pool.members.push(member)
  }

  @limits[name] = :pool(pool)
}

fn Schedule.member(self, name: Str, load: Load) -> Member {
  job = @jobs.get(name) else fail Mistake { message: "there's no job named '{name}'" }
  Member { name, job, load }
}

pub fn parse_load(role: Str, text: Str) -> Load {
  if text.parse_digits(10) is some(number) and Load.of(number) is some(load) { return load }
  fail Mistake { message: "{role} '{text}' isn't a whole number from 1 to {loads.max_load}" }
}

pub fn Schedule.group_of(self, names: [Str]) -> Group {
  claim if succeeds { result.names == names and result.is_drawn_from(@jobs) }
  claim succeeds
    == (names.size > 0
      and every at, name in names { @jobs.has(name) and not names[..at].has(name) })

  if names.is_empty() { fail Mistake { message: "the group has no jobs" } }
  var group = Group { names: [], jobs: [] }
  for at, name in names {
    timing = @jobs.get(name) else fail Mistake { message: "there's no job named '{name}'" }
    if names[..at].has(name) { fail Mistake { message: "'{name}' is named twice" } }
    group.names.push(name)
    group.jobs.push(timing)
  }

  group
}

pub fn Schedule.limit_named(self, name: Str) -> Limit {
  claim succeeds == @limits.has(name)
  claim if succeeds { @limits.get(name) == result and result.is_drawn_from(@jobs) }

  @limits.get(name) else fail Mistake { message: "there's no group or pool named '{name}'" }
}
