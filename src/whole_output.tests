// These tests go from a random schedule's text to the whole output, and compare that with the
// model. They cover the reading and the wording, which the proofs leave out.
import random
import server/scenarios { CommandResult, run_command, write_file }
import ./constraint { JoinedPool }
import ./loads { Member, Pool }
import ./main { blame_heading, printed, refused_as_cut, with_tool }
import ./model
import ./new_job { NewJob }
import ./seconds
import ./timing { Timing }

// Random schedules

// Job 0 is named j0, and group 0 is named g0. A group lists the numbers of its jobs.
data Sample { jobs: List<Timing>, groups: List<List<Int>> }

// These share factors, so that many groups are clear and many offsets are safe.
const periods = [8, 12, 24, 30, 60, 72, 120]

fn pick_period(edit rng: random.Rng) -> Int { periods[rng.below(periods.size)] }

fn pick_members(edit rng: random.Rng) -> List<Int> {
  var members: List<Int> = [0, 1, 2, 3, 4]
  rng.shuffle(edit members)
  members.truncate(1 + rng.below(3))
  members
}

// Unlike a group's members, these may have the same job twice.
fn pick_avoided(edit rng: random.Rng) -> List<Int> {
  count = 1 + rng.below(4)
  List.filled_by(count, _ => rng.below(5))
}

fn Sample.new(edit rng: random.Rng) -> Sample {
  jobs = List.filled_by(5, _ => model.job(pick_period(edit rng), rng.below(150), 1 + rng.below(9)))
  count = 1 + rng.below(3)
  Sample { jobs, groups: List.filled_by(count, _ => pick_members(edit rng)) }
}

fn names_of(members: [Int], separator: Str) -> Text { members.map(at => "j{at}").join(separator) }
fn Sample.timings(self, members: [Int]) -> List<Timing> { members.map(at => @jobs[at]) }

// The groups stay in order, with the jobs scattered among them.
fn Sample.file(self, edit rng: random.Rng) -> Text {
  var lines = List.filled_by(@groups.size, at => "group g{at}: {names_of(@groups[at], " ")}")
  for at, job in @jobs {
    offset = "{job.offset / 60}m{job.offset % 60}s"
    line = "job j{at} every {job.period} from {offset} for {job.duration}"
    lines.insert(rng.below(lines.size + 1), line)
  }

  lines.join("\n") + "\n"
}

// The members are some of the sample's jobs, in any order.
fn Sample.pick_pool(self, name: Str, edit rng: random.Rng) -> Pool {
  var members =
    List.filled_by(5, at => Member { name: "j{at}", job: @jobs[at], load: 1 + rng.below(3) })
  rng.shuffle(edit members)
  members.truncate(1 + rng.below(5))
  Pool { name, capacity: 1 + rng.below(6), members }
}

fn pool_line(pool: Pool) -> Text {
  members = pool.members.map(member => {
    if member.load == 1 { member.name } else { "{member.name} {member.load}" }
  })

  "pool {pool.name} holds {pool.capacity}: {members.join(", ")}\n"
}

// Reading the schedule

// A cut may fall in a word, a comment or a character, or between a CR and its LF.
test "a schedule that's cut anywhere but between lines gets no answer" (seed: u64) with scenarios {
  var rng = random.new(seed), whole = List<u8>()
  sample = Sample(edit rng)
  pool = pool_line(sample.pick_pool("p", edit rng))
  for line in (sample.file(edit rng) + pool).lines() {
    whole.extend(line + ["\n", "\r\n", " # ✓✓✓\n", "\n  \n"][rng.below(4)])
  }

  cut = whole[..1 + rng.below(whole.size)]
  command = ["check", "place --every 60 --for 1", "place --every 60 --for 1 --pick"][rng.below(3)]
  is_piped = rng.below(2) == 0
  with_tool(() => {
    write_file("cut.txt", cut)
    answer = run_command(if is_piped { "{command} -" } else { "{command} cut.txt" }, input: cut)
    if cut.ends_with("\n") {
      expect not answer.stderr.contains("line end")
    } else {
      expect answer == refused_as_cut(cut.split('\n').count())
    }
  })
}

// check

test "check's whole output is the model's" (seed: u64) with scenarios {
  var rng = random.new(seed), expected = CommandResult { exit_code: 0 }
  sample = Sample(edit rng)
  for at, members in sample.groups {
    jobs = sample.timings(members)
    time = model.first_overlap(jobs) else {
      expected.stdout.add("g{at}: clear forever\n")
      continue
    }

    lasting = model.overlap_length(jobs, time).map(length => "for {length}s") else "and never stop"
    moment = "second {time} ({seconds.format(time)})"
    expected.stdout.add("g{at}: {names_of(members, " + ")} collide at {moment}, {lasting}\n")
    expected.exit_code = 1
  }

  input = sample.file(edit rng)
  with_tool(() => { expect run_command("check -", input: input) == expected })
}

fn model_overload_line(pool: Pool, time: Int) -> Text {
  lasting = model.overload_length(pool, time).map(length => "for at least {length}s") else "forever"
  names = model.running(pool, time).map(member => member.name).join(" + ")
  moment = "second {time} ({seconds.format(time)})"
  "{pool.name}: load {model.load(pool, time)} of {pool.capacity} at {moment}, {lasting}, from {names}"
}

test "check's whole output for pools is the model's" (seed: u64) with scenarios {
  var rng = random.new(seed), expected = CommandResult { exit_code: 0 }, input = ""
  sample = Sample { ..Sample(edit rng), groups: [] }
  horizon: Int? = if rng.below(2) == 0 { 1 + rng.below(200) } else { none }
  for at in 0..=rng.below(3) {
    pool = sample.pick_pool("p{at}", edit rng)
    input.add(pool_line(pool))
    match (model.first_overload(pool), horizon) {
      (none, _) => expected.stdout.add("p{at}: clear forever\n")
      (some(time), some(end)) if time >= end =>
        expected.stdout.add("p{at}: clear for the first {seconds.format(end)}\n")
      (some(time), _) => {
        expected.stdout.add("{model_overload_line(pool, time)}\n")
        expected.exit_code = 1
      }
    }
  }

  input.add(sample.file(edit rng))
  command = horizon.map(end => "check - --within {end}") else "check -"
  with_tool(() => { expect run_command(command, input: input) == expected })
}

// place

// What `place` is asked to keep the new job clear of. A job that's avoided is a group of one.
data Request { new: NewJob, groups: List<List<Int>>, pools: List<JoinedPool> }

fn Sample.safe_offsets(self, request: Request) -> List<Int> {
  new = request.new
  List.filled_by(new.period, offset => offset).filter(offset => {
    placed = model.job(new.period, offset, new.duration)
    request.groups.all(group => model.is_safe(@timings(group), new.period, offset, new.duration))
      and request.pools.all(joined => model.fits_in(joined, placed))
  })
}

fn heading_cycle(answer: CommandResult) -> Int {
  answer.stdout.words().get(6)?.to_int() else panic("the heading has no cycle")
}

// Any cycle will do, as long as the safe offsets do repeat after it.
fn expect_offsets(answer: CommandResult, safe: [Int], period: Int) {
  cycle = heading_cycle(answer)
  expect period % cycle == 0 and safe.all(offset => safe.has((offset + cycle) % period))

  var stdout = "Safe offsets in seconds, repeating every {cycle} ({seconds.format(cycle)}):\n"
  for first in safe.filter(offset => offset < cycle and not safe.has(offset - 1)) {
    var last = first
    while last + 1 < cycle and safe.has(last + 1) { last += 1 }
    ends: List<Int> = if first == last { [first] } else { [first, last] }
    in_units = ends.map(end => seconds.format(end)).join(" to ")
    stdout.add("  {ends.map(end => "{end}").join(" to ")} ({in_units})\n")
  }

  expect answer == CommandResult { exit_code: 0, stdout }
}

// `listed` is the answer without --pick. Its heading gives the cycle.
fn expect_pick(picked: CommandResult, listed: CommandResult, safe: [Int]) {
  if safe.is_empty() {
    expect picked == listed
    return
  }

  cycle = if listed.stdout == "Every offset is safe.\n" { 1 } else { heading_cycle(listed) }
  offset = model.picked_offset(safe.filter(one => one < cycle), cycle)
  expect picked == printed(0, ["Start at second {offset} ({seconds.format(offset)})."])
}

// Reads the lines that blame groups and then pools, which have to be some of those asked about.
fn read_blame(answer: CommandResult, asked: Request) -> Request {
  lines = answer.stdout.lines()
  expect answer.exit_code == 1 and lines[0] == blame_heading

  var culprits = Request { new: asked.new, groups: [], pools: [] }
  for line in lines[1..] {
    group = asked.groups.first_where(members => line == "  {names_of(members, " + ")}") else break
    culprits.groups.push(group)
  }

  for one in asked.pools {
    names = lines.filter_map(line => line.strip_prefix("  {one.pool.name}: ")).first() else continue
    members = one.pool.members.filter(member => names.split_text(", ").has(member.name))
    culprits.pools.push(JoinedPool { ..one, pool: Pool { ..one.pool, members } })
  }

  expect lines[1 + culprits.groups.size..].map(line => "{line}") == culprits.pools.map(
    one => "  {one.pool.name}: {one.pool.members.map(member => member.name).join(", ")}"
  )
  culprits
}

// The culprits leave no offset, but would without any one group, or any one member of a pool.
fn expect_blame(answer: CommandResult, sample: Sample, asked: Request) {
  culprits = read_blame(answer, asked)
  expect sample.safe_offsets(culprits).is_empty()
  for at in 0..culprits.groups.size {
    var fewer = copy culprits
    _ = fewer.groups.remove(at)
    expect not sample.safe_offsets(fewer).is_empty()
  }

  for at, one in culprits.pools {
    expect not one.pool.members.is_empty()
    for index in 0..one.pool.members.size {
      var fewer = copy culprits
      _ = fewer.pools[at].pool.members.remove(index)
      expect not sample.safe_offsets(fewer).is_empty()
    }
  }
}

// Runs `place` with these options, and then with --pick as well.
fn expect_placement(options: Str, input: Str, sample: Sample, asked: Request) {
  command = "place - --every {asked.new.period} --for {asked.new.duration}{options}"
  safe = sample.safe_offsets(asked)
  with_tool(() => {
    answer = run_command(command, input: input)
    if safe.is_empty() {
      expect_blame(answer, sample, asked)
    } else if safe.size == asked.new.period {
      expect answer == printed(0, ["Every offset is safe."])
    } else {
      expect_offsets(answer, safe, asked.new.period)
    }

    expect_pick(run_command("{command} --pick", input: input), answer, safe)
  })
}

test "place's whole output is the model's, for any mix of options" (seed: u64) with scenarios {
  var rng = random.new(seed), asked = List<List<Int>>()
  sample = Sample(edit rng)
  new = NewJob { period: pick_period(edit rng), duration: 1 + rng.below(3) }
  var options = ""
  for _ in 0..rng.below(5) {
    match rng.below(3) {
      0 => {
        avoided = pick_avoided(edit rng)
        options.add(" --avoid {names_of(avoided, ",")}")
        for at in avoided { asked.push([at]) }
      }
      1 => {
        members = pick_members(edit rng)
        options.add(" --avoid-together {names_of(members, ",")}")
        asked.push(members)
      }
      else => {
        at = rng.below(sample.groups.size)
        options.add(" --join g{at}")
        asked.push(sample.groups[at])
      }
    }
  }

  if asked.is_empty() { asked = List.filled_by(sample.jobs.size, at => [at]) }
  expect_placement(options, sample.file(edit rng), sample, Request {
    new,
    groups: asked,
    pools: [],
  })
}

test "place's whole output is the model's, when pools are joined" (seed: u64) with scenarios {
  var rng = random.new(seed), joined = List<JoinedPool>(), input = ""
  sample = Sample(edit rng)
  new = NewJob { period: pick_period(edit rng), duration: 1 + rng.below(3) }
  var options = ""
  for at in 0..=rng.below(3) {
    pool = sample.pick_pool("p{at}", edit rng)
    load = 1 + rng.below(pool.capacity)
    input = pool_line(pool) + input
    options.add(if load == 1 { " --join p{at}" } else { " --join p{at}:{load}" })
    joined.push(JoinedPool { pool, load })
  }

  count = rng.below(3)
  avoided = List.filled_by(count, _ => rng.below(5))
  for at in avoided { options.add(" --avoid j{at}") }
  input.add(sample.file(edit rng))
  groups = avoided.map(at => List.filled(1, at))
  expect_placement(options, input, sample, Request { new, groups, pools: joined })
}

test "it makes no difference how --avoid's names are split up" (seed: u64) with scenarios {
  var rng = random.new(seed)
  sample = Sample(edit rng)
  request = "place - --every {pick_period(edit rng)} --for {1 + rng.below(9)}"
  avoided = pick_avoided(edit rng) + pick_avoided(edit rng)
  var mixed = "j{avoided[0]}"
  for at in avoided[1..] {
    mixed.add(if rng.below(2) == 0 { ",j{at}" } else { " --avoid j{at}" })
  }

  input = sample.file(edit rng)
  with_tool(() => {
    separate = run_command("{request} --avoid {names_of(avoided, " --avoid ")}", input: input)
    expect separate.exit_code <= 1
    expect run_command("{request} --avoid {names_of(avoided, ",")}", input: input) == separate
    expect run_command("{request} --avoid {mixed}", input: input) == separate
  })
}
