// These tests run the real main on a simulated machine.
import clock { FakeClock }
import random
import server/scenarios { CommandResult, run_command, write_file }
import ./model
import ./timing { Timing }

const example: [u8] = embed "../examples/ops.txt"

fn with_tool(scene: fn()) {
  scenarios.run(main, autostart: false, () => {
    write_file("ops.txt", example)
    scene()
  })
}

fn printed(exit_code: u8, lines: [Str]) -> CommandResult {
  CommandResult { exit_code, stdout: lines.join("\n") + "\n" }
}

fn refused(message: Str) -> CommandResult {
  CommandResult { exit_code: 2, stderr: "collide: {message}\n" }
}

test "check reports each group" with scenarios {
  with_tool(() => {
    expect run_command("check ops.txt") == printed(1, [
      "disk: clear forever",
      "database: backup + sync + report collide at second 93600 (1d2h), for 1m30s",
      "keys: rotate + renew collide at second 7464960000 (236y260d), for 1s",
    ])
    expect run_command(
      "check -",
      input: "job a every 1 from 0 for 1\njob b every 2 from 5 for 3\ngroup g: a b",
    ) == printed(1, ["g: a + b collide at second 5 (5s), and never stop"])
  })
}

test "check exits with 1 if any group collides, wherever it's listed" with scenarios {
  with_tool(() => {
    var input = "job a every 2 from 0 for 1\njob b every 2 from 1 for 1\njob c every 3 from 1 for 1"
    var stdout = ""
    collisions = [each(false, true), each(false, true), each(false, true)]
    for at, collides in collisions {
      input.add(if collides { "\ngroup g{at}: a c" } else { "\ngroup g{at}: a b" })
      verdict = if collides { "a + c collide at second 4 (4s), for 1s" } else { "clear forever" }
      stdout.add("g{at}: {verdict}\n")
    }

    expect run_command(each("check -", "check - --within 5"), input: input)
      == CommandResult { exit_code: if collisions.has(true) { 1 } else { 0 }, stdout }
  })
}

test "a group that's clear only within the horizon doesn't hide an earlier one" with scenarios {
  with_tool(() => {
    expect run_command("check ops.txt --within 100y") == printed(1, [
      "disk: clear forever",
      "database: backup + sync + report collide at second 93600 (1d2h), for 1m30s",
      "keys: clear for the first 100y",
    ])
  })
}

test "check --within leaves out later collisions" with scenarios {
  with_tool(() => {
    expect run_command("check ops.txt --within 26h") == printed(0, [
      "disk: clear forever",
      "database: clear for the first 1d2h",
      "keys: clear for the first 1d2h",
    ])
  })
}

test "a slow search says once how far it's clear" with Clock = FakeClock { step: 2000 } {
  jobs: List<Timing> = [model.job(86_400, 0, 1), model.job(86_401, 1, 1)]
  Stderr.write.answer_next(:done)
  expect search("keys", Group { names: ["rotate", "renew"], jobs }, none) is :collides(_, _)
  expect Stderr.write.calls.size == 1

  note = Stderr.write.calls[0].args.bytes.utf8_lossy()
  time = note.words().get(10) else panic("the note has no time")
  expect note
    == "collide: still searching keys, which is clear for the first {time}"
      + " (--within sets where to stop)\n"
  expect 0 < seconds.parse(time) <= 86_400 * 86_400
}

test "check refuses what it can't read" with scenarios {
  with_tool(() => {
    write_file("binary", [u8(255)])
    expect run_command("check binary") == refused("the schedule isn't UTF-8")
    expect run_command("check x") == refused("\"x\": no such file or folder")
    expect run_command("check -", input: "") == refused("the schedule has no groups to check")
    expect run_command("check -", input: "group g: a")
      == refused("line 1: there's no job named 'a'")
    expect run_command("check ops.txt --within 0")
      == refused("--within '0' has to be at least one second")
  })
}

test "a comment that ends in a lone CR doesn't hide the group after it" with scenarios {
  with_tool(() => {
    input = "job a every 2 from 0 for 1\njob b every 2 from 1 for 1\njob c every 2 from 0 for 1\n"
      + "group clear: a b  # these take turns\rgroup colliding: a c\n"
    expect run_command("check -", input: input)
      == refused("line 4: there's a line break other than LF or CR LF")
  })
}

test "place lists the safe offsets" with scenarios {
  with_tool(() => {
    expect run_command("place ops.txt --every 1h --for 10m --avoid backup --avoid sync")
      == printed(0, [
        "Safe offsets in seconds, repeating every 3600 (1h):",
        "  2790 to 3000 (46m30s to 50m)",
      ])
    expect run_command("place ops.txt --every 1d --for 810 --avoid sync")
      == printed(0, ["Safe offsets in seconds, repeating every 900 (15m):", "  90 (1m30s)"])
  })
}

test "a list after --avoid means each job in it" with scenarios {
  with_tool(() => {
    request = "place ops.txt --every 1h --for 10m"
    expect run_command("{request} --avoid backup,compact")
      == printed(1, ["No offset is safe. They're all ruled out by:", "  compact"])
    expect run_command("{request} --avoid backup,sync") == printed(0, [
      "Safe offsets in seconds, repeating every 3600 (1h):",
      "  2790 to 3000 (46m30s to 50m)",
    ])
  })
}

test "the shortest cycles aren't taken to mean that every offset is safe" with scenarios {
  with_tool(() => {
    input = "job a every 2 from 1 for 1"
    expect run_command("place - --every 2 --for 1", input: input)
      == printed(0, ["Safe offsets in seconds, repeating every 2 (2s):", "  0 (0s)"])
    expect run_command("place - --every 1 --for 1", input: input)
      == printed(1, ["No offset is safe. They're all ruled out by:", "  a"])
  })
}

test "a group only rules out the times when all its jobs run" with scenarios {
  with_tool(() => {
    group = each("--join database", "--avoid-together backup,sync,report")
    expect run_command("place ops.txt --every 1h --for 10m {group}") == printed(0, [
      "Safe offsets in seconds, repeating every 3600 (1h):",
      "  90 to 300 (1m30s to 5m)",
      "  990 to 3000 (16m30s to 50m)",
    ])
    expect run_command("place ops.txt --every 1h --for 10m --join disk")
      == printed(0, ["Every offset is safe."])
  })
}

test "--avoid-together lets the new job overlap some of the jobs" with scenarios {
  with_tool(() => {
    request = "place ops.txt --every 1h --for 10m"
    expect run_command("{request} --avoid-together backup,sync") == printed(0, [
      "Safe offsets in seconds, repeating every 3600 (1h):",
      "  90 to 300 (1m30s to 5m)",
      "  990 to 1200 (16m30s to 20m)",
      "  1890 to 3000 (31m30s to 50m)",
    ])
    expect run_command("{request} --avoid-together backup,compact")
      == printed(0, ["Every offset is safe."])
    expect run_command("{request} --avoid-together sync") == run_command("{request} --avoid sync")
  })
}

const staggered = "job a every 20 from 0 for 12\njob b every 20 from 4 for 12\n"

test "the jobs in a list after --avoid are blamed on a line each" with scenarios {
  with_tool(() => {
    names = each("a,b", "a,b,a,b")
    expect run_command("place - --every 20 --for 6 --avoid {names}", input: staggered)
      == printed(1, ["No offset is safe. They're all ruled out by:", "  a", "  b"])
  })
}

test "--avoid-together is blamed on one line, in its turn" with scenarios {
  with_tool(() => {
    heading = "No offset is safe. They're all ruled out by:"
    expect run_command("place - --every 20 --for 13 --avoid-together a,b", input: staggered)
      == printed(1, [heading, "  a + b"])

    input = staggered + "job c every 20 from 12 for 12"
    expect run_command("place - --every 20 --for 1 --avoid-together a,b --avoid c", input: input)
      == printed(1, [heading, "  a + b", "  c"])
    expect run_command("place - --every 20 --for 1 --avoid c --avoid-together a,b", input: input)
      == printed(1, [heading, "  c", "  a + b"])
  })
}

test "--avoid and --join add up, in any order" with scenarios {
  with_tool(() => {
    options = each(
      "--avoid compact --join database --join keys",
      "--join keys --avoid compact --join database",
      "--join database --join keys --avoid compact --avoid compact",
    )
    expect run_command("place ops.txt --every 1d --for 10m {options}") == printed(0, [
      "Safe offsets in seconds, repeating every 86400 (1d):",
      "  1 to 6600 (1s to 1h50m)",
      "  7290 to 7500 (2h1m30s to 2h5m)",
      "  8190 to 10200 (2h16m30s to 2h50m)",
      "  14400 to 31800 (4h to 8h50m)",
      "  36000 to 53400 (10h to 14h50m)",
      "  57600 to 75000 (16h to 20h50m)",
      "  79200 to 85800 (22h to 23h50m)",
    ])
  })
}

test "all three options count when they're mixed, and other jobs don't" with scenarios {
  with_tool(() => {
    input = """
      job a every 60 from 0 for 5
      job b every 60 from 10 for 5
      job c every 60 from 20 for 10
      job d every 60 from 25 for 10
      job e every 60 from 40 for 10
      job f every 60 from 45 for 10
      job z every 60 from 55 for 5
      group g: e f
      """
    options = "--avoid a,b,a --avoid-together c,d --join g"
    expect run_command("place - --every 60 --for 2 {options}", input: input) == printed(0, [
      "Safe offsets in seconds, repeating every 60 (1m):",
      "  5 to 8 (5s to 8s)",
      "  15 to 23 (15s to 23s)",
      "  30 to 43 (30s to 43s)",
      "  50 to 58 (50s to 58s)",
    ])
  })
}

test "an --avoid and a --join may only rule everything out together" with scenarios {
  with_tool(() => {
    request = "place ops.txt --every 2h --for 59m"
    expect run_command("{request} {each("--avoid compact", "--join database")}").exit_code == 0
    expect run_command("{request} --avoid compact --join disk --join database") == printed(1, [
      "No offset is safe. They're all ruled out by:",
      "  compact",
      "  backup + sync + report",
    ])
  })
}

test "place names the jobs that rule out every offset" with scenarios {
  with_tool(() => {
    heading = "No offset is safe. They're all ruled out by:"
    expect run_command("place ops.txt --every 1h --for 10m") == printed(1, [heading, "  compact"])
    expect run_command("place ops.txt --every 1h1s --for 1 --join disk --join keys")
      == printed(1, [heading, "  rotate + renew"])
    expect run_command(
      "place - --every 4 --for 1",
      input: "job a every 2 from 0 for 1\njob b every 2 from 1 for 1",
    ) == printed(1, [heading, "  a", "  b"])
  })
}

test "place refuses a bad request" with scenarios {
  with_tool(() => {
    expect run_command("place ops.txt --every 1h --for 1 --avoid sync,x")
      == refused("there's no job named 'x'")
    expect run_command("place ops.txt --every 1h --for 1 --join x")
      == refused("there's no group named 'x'")
    expect run_command("place ops.txt --every 0 --for 1")
      == refused("--every '0' has to be at least one second")
    expect run_command("place - --every 1h --for 1", input: "")
      == refused("the schedule has no jobs to avoid")
    expect run_command("place ops.txt --every 1h").exit_code == 2
  })
}

test "place refuses a bad list of jobs" with scenarios {
  with_tool(() => {
    request = "place ops.txt --every 1h --for 10m"
    option = each("--avoid", "--avoid-together")
    expect run_command("{request} {option} backup,nope") == refused("there's no job named 'nope'")
    expect run_command("{request} {option} {each("''", ",", "backup,", ",sync", "backup,,sync")}")
      == refused("there's no job named ''")
    expect run_command("{request} --avoid-together backup,sync,backup")
      == refused("'backup' is named twice")
  })
}

// The remaining tests go from a random schedule's text to the whole output, and compare that with
// the model. They cover the reading and the wording, which the proofs leave out.

// Job 0 is named j0, and group 0 is named g0. A group lists the numbers of its jobs.
data Sample { jobs: List<Timing>, groups: List<List<Int>> }

// These share factors, so that many groups are clear and many offsets are safe.
const periods = [8, 12, 24, 30, 60, 72, 120]

fn pick_period(edit rng: random.Rng) -> Int { periods[rng.below(periods.size)] }

fn pick_members(edit rng: random.Rng) -> List<Int> {
  var members: List<Int> = [0, 1, 2, 3, 4]
  rng.shuffle(edit members)
  members.truncate(1 + rng.below(3))
  members
}

// Unlike a group's members, these may have the same job twice.
fn pick_avoided(edit rng: random.Rng) -> List<Int> {
  count = 1 + rng.below(4)
  List.filled_by(count, _ => rng.below(5))
}

fn Sample.new(edit rng: random.Rng) -> Sample {
  jobs = List.filled_by(5, _ => model.job(pick_period(edit rng), rng.below(150), 1 + rng.below(9)))
  count = 1 + rng.below(3)
  Sample { jobs, groups: List.filled_by(count, _ => pick_members(edit rng)) }
}

fn names_of(members: [Int], separator: Str) -> Text { members.map(at => "j{at}").join(separator) }
fn Sample.timings(self, members: [Int]) -> List<Timing> { members.map(at => @jobs[at]) }

// The groups stay in order, with the jobs scattered among them.
fn Sample.file(self, edit rng: random.Rng) -> Text {
  var lines = List.filled_by(@groups.size, at => "group g{at}: {names_of(@groups[at], " ")}")
  for at, job in @jobs {
    offset = "{job.offset / 60}m{job.offset % 60}s"
    line = "job j{at} every {job.period} from {offset} for {job.duration}"
    lines.insert(rng.below(lines.size + 1), line)
  }

  lines.join("\n")
}

test "check's whole output is the model's" (seed: u64) with scenarios {
  var rng = random.new(seed), expected = CommandResult { exit_code: 0 }
  sample = Sample(edit rng)
  for at, members in sample.groups {
    jobs = sample.timings(members)
    time = model.first_overlap(jobs) else {
      expected.stdout.add("g{at}: clear forever\n")
      continue
    }

    lasting = model.overlap_length(jobs, time).map(length => "for {length}s") else "and never stop"
    moment = "second {time} ({seconds.format(time)})"
    expected.stdout.add("g{at}: {names_of(members, " + ")} collide at {moment}, {lasting}\n")
    expected.exit_code = 1
  }

  input = sample.file(edit rng)
  with_tool(() => { expect run_command("check -", input: input) == expected })
}

fn Sample.safe_offsets(self, new: NewJob, groups: [List<Int>]) -> List<Int> {
  List.filled_by(new.period, offset => offset).filter(offset => {
    groups.all(members => model.is_safe(@timings(members), new.period, offset, new.duration))
  })
}

// Any cycle will do, as long as the safe offsets do repeat after it.
fn expect_offsets(answer: CommandResult, safe: [Int], period: Int) {
  cycle = answer.stdout.words().get(6)?.to_int() else panic("the heading has no cycle")
  expect period % cycle == 0 and safe.all(offset => safe.has((offset + cycle) % period))

  var stdout = "Safe offsets in seconds, repeating every {cycle} ({seconds.format(cycle)}):\n"
  for first in safe.filter(offset => offset < cycle and not safe.has(offset - 1)) {
    var last = first
    while last + 1 < cycle and safe.has(last + 1) { last += 1 }
    ends: List<Int> = if first == last { [first] } else { [first, last] }
    in_units = ends.map(end => seconds.format(end)).join(" to ")
    stdout.add("  {ends.map(end => "{end}").join(" to ")} ({in_units})\n")
  }

  expect answer == CommandResult { exit_code: 0, stdout }
}

fn expect_culprits(answer: CommandResult, sample: Sample, new: NewJob, asked: [List<Int>]) {
  lines = answer.stdout.lines()
  expect answer.exit_code == 1 and lines[0] == "No offset is safe. They're all ruled out by:"

  var culprits = List<List<Int>>()
  for line in lines[1..] {
    named = asked.first_where(members => line == "  {names_of(members, " + ")}")
    culprits.push(named else panic("a culprit wasn't asked about"))
  }

  expect sample.safe_offsets(new, culprits).is_empty()
  for at in 0..culprits.size {
    expect not sample.safe_offsets(new, culprits[..at] + culprits[at + 1..]).is_empty()
  }
}

test "place's whole output is the model's, for any mix of options" (seed: u64) with scenarios {
  var rng = random.new(seed), asked = List<List<Int>>()
  sample = Sample(edit rng)
  new = NewJob { period: pick_period(edit rng), duration: 1 + rng.below(3) }
  var command = "place - --every {new.period} --for {new.duration}"
  for _ in 0..rng.below(5) {
    match rng.below(3) {
      0 => {
        avoided = pick_avoided(edit rng)
        command.add(" --avoid {names_of(avoided, ",")}")
        for at in avoided { asked.push([at]) }
      }
      1 => {
        members = pick_members(edit rng)
        command.add(" --avoid-together {names_of(members, ",")}")
        asked.push(members)
      }
      else => {
        at = rng.below(sample.groups.size)
        command.add(" --join g{at}")
        asked.push(sample.groups[at])
      }
    }
  }

  if asked.is_empty() { asked = List.filled_by(sample.jobs.size, at => [at]) }
  safe = sample.safe_offsets(new, asked)
  input = sample.file(edit rng)
  with_tool(() => {
    answer = run_command(command, input: input)
    if safe.is_empty() {
      expect_culprits(answer, sample, new, asked)
    } else if safe.size == new.period {
      expect answer == printed(0, ["Every offset is safe."])
    } else {
      expect_offsets(answer, safe, new.period)
    }
  })
}

test "it makes no difference how --avoid's names are split up" (seed: u64) with scenarios {
  var rng = random.new(seed)
  sample = Sample(edit rng)
  request = "place - --every {pick_period(edit rng)} --for {1 + rng.below(9)}"
  avoided = pick_avoided(edit rng) + pick_avoided(edit rng)
  var mixed = "j{avoided[0]}"
  for at in avoided[1..] {
    mixed.add(if rng.below(2) == 0 { ",j{at}" } else { " --avoid j{at}" })
  }

  input = sample.file(edit rng)
  with_tool(() => {
    separate = run_command("{request} --avoid {names_of(avoided, " --avoid ")}", input: input)
    expect separate.exit_code <= 1
    expect run_command("{request} --avoid {names_of(avoided, ",")}", input: input) == separate
    expect run_command("{request} --avoid {mixed}", input: input) == separate
  })
}
