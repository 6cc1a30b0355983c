import random
import ./model { job }

const sample = "\u{feff}# Nightly\r\ngroup disk: b a\n\njob a every 1d from 2h for 45m # é\n\tjob b every 60 from 0 for 5\npool db holds 7: b 3, a\n"

fn Schedule.group_named(self, name: Str) -> Group {
  :group(group) = @limit_named(name) else panic("it's a pool")
  group
}

fn mistake(line: Str) -> Text {
  _ = parse("job a every 9 from 0 for 1\ngroup g: a\n{line}\n") catch e {
    return e.message.strip_prefix("line 3: ") else "the wrong line"
  }

  "no mistake"
}

test "jobs, groups, comments and blank lines, in any order" {
  schedule = parse(sample)
  expect schedule.jobs.keys() == ["a", "b"]
  expect schedule.group_named("disk").names == ["b", "a"]
  expect schedule.group_named("disk").jobs == [job(60, 0, 5), job(86_400, 7200, 2700)]
}

test "each mistake in a job is explained" {
  expect mistake("task b") == "expected 'job', 'group' or 'pool', but found 'task'"
  expect mistake("job b every 9 for 1")
    == "expected 'job NAME every PERIOD from OFFSET for DURATION'"
  expect mistake("job a every 9 from 0 for 1") == "there's already a job named 'a'"
  expect mistake("job b,c every 9 from 0 for 1") == "the name 'b,c' has a comma in it"
  expect mistake("job b\u{1b} every 9 from 0 for 1") == "there's a control character"
  expect mistake("job b every 0 from 0 for 1") == "the period '0' has to be at least one second"
  expect mistake("job b every 9 from -1 for 1")
    == "the offset '-1' isn't a time such as 90, 45m or 1d12h"
  expect mistake("job b every 9 from 0 for 0") == "the duration '0' has to be at least one second"
}

test "each mistake in a group is explained" {
  expect mistake(each("group h a", "group : a", "group h i: a"))
    == "expected 'group NAME: JOB JOB ...'"
  expect mistake("group g: a") == "there's already a group named 'g'"
  expect mistake("group h:") == "the group has no jobs"
  expect mistake("group h: a b") == "there's no job named 'b'"
  expect mistake("group h: a a") == "'a' is named twice"
}

test "a pool keeps its place among the groups, and its members' order" {
  schedule = parse("""
    group first: a
    pool a holds 1000000000 :c:d 1000000000,a ,\t7  2 # not b
    group last: a
    job a every 2 from 0 for 1
    job 7 every 3 from 0 for 1
    job c:d every 4 from 0 for 1

    """)
  expect schedule.limits.keys() == ["first", "a", "last"]
  expect schedule.limits.get("a") == :pool(Pool {
    name: "a",
    capacity: 1_000_000_000,
    members: [
      Member { name: "c:d", job: job(4, 0, 1), load: 1_000_000_000 },
      Member { name: "a", job: job(2, 0, 1), load: 1 },
      Member { name: "7", job: job(3, 0, 1), load: 2 },
    ],
  })
}

test "each mistake in a pool is explained" {
  usage = "expected 'pool NAME holds CAPACITY: JOB LOAD, JOB, ...'"
  expect mistake(each("pool p holds 2 a", "pool p: a", "pool holds 2: a", "pool p has 2: a"))
    == usage
  expect mistake("pool p holds 2: {each("a,", ", a", ",", "a 1 2")}") == usage
  expect mistake("pool p holds 2: ") == "the pool has no jobs"
  expect mistake("pool p holds 2: a, b") == "there's no job named 'b'"
  expect mistake("pool p holds 2: a, a 2") == "'a' is named twice"
  expect mistake("pool p holds 2: a 3") == "no mistake"
}

test "a capacity or a load is a whole number from 1 to a billion" {
  bad = each("0", "-1", "+1", "1.5", "1k", "1_0", "a", "1000000001", "18446744073709551617")
  problem = "'{bad}' isn't a whole number from 1 to 1000000000"
  expect mistake("pool p holds {bad}: a") == "the capacity {problem}"
  expect mistake("pool p holds 2: a {bad}") == "the load {problem}"
}

test "a pool can't share its name with a group or another pool" {
  expect mistake("pool g holds 1: a") == "there's already a group named 'g'"
  second = each("group p: a", "pool p holds 2: a")
  expect parse("job a every 9 from 0 for 1\npool p holds 1: a\n{second}\n") fails Mistake {
    message: "line 3: there's already a pool named 'p'",
  }
}

test "a damaged file is read or refused" (position: u8, byte: u8) {
  var bytes = copy sample.bytes
  bytes[Int(position) % bytes.size] = byte
  _ = parse(bytes.utf8_lossy()) catch e { expect e.message.starts_with("line ") }
}

fn outcome(text: Str) -> Text {
  schedule = parse(text) catch e { return e.message }
  "{schedule.jobs} {schedule.limits}"
}

test "wherever a # is put, it hides only what a reader would take for a comment" {
  lines = sample.lines()
  number = each(0..lines.size)
  line = lines[number].char_list()
  at = each(0..=line.size)
  before = line[..at].map(c => "{c}").join("")
  above = lines[..number].map(one => "{one}\n").join("")
  below = lines[number + 1..].map(one => "{one}\n").join("")
  marked = "{above}{before}#{lines[number][before.size..]}\n{below}"
  if at == 0 or line[at - 1].is_space() or before.has('#') {
    expect outcome(marked) == outcome("{above}{before}\n{below}")
  } else {
    expect outcome(marked).starts_with("line {number + 1}: there's a '#' inside a word")
  }
}

// Each of these ends a line in some editor. Only the first two have to be accepted.
const line_ends = ["\n", "\r\n", "\r", "\u{b}", "\u{c}", "\u{85}", "\u{2028}", "\u{2029}"]

test "every line that an editor shows is read, or else the file is refused" (seed: u64) {
  var rng = random.new(seed), text = "", has_odd_end = false
  var lines: List<Str> = [
    "job a every 9 from 0 for 1",
    "job b every 7 from 2 for 3",
    "group g: a",
    "group h: a b",
    "",
  ]
  rng.shuffle(edit lines)
  for line in lines {
    end = if rng.below(4) == 0 { rng.below(line_ends.size) } else { rng.below(2) }
    if end >= 2 { has_odd_end = true }
    text.add(line + ["", "\t#", " # a note"][rng.below(3)] + line_ends[end])
  }

  schedule = parse(text) catch _ {
    expect has_odd_end
    return
  }

  expect schedule.jobs == Map.of_pairs([("a", job(9, 0, 1)), ("b", job(7, 2, 3))])
  expect schedule.group_named("g").names == ["a"] and schedule.group_named("h").names == ["a", "b"]
}
