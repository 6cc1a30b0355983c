import random
import ./model { job }

const sample = "\u{feff}# Nightly\r\ngroup disk: b a\n\njob a every 1d from 2h for 45m # é\n\tjob b every 60 from 0 for 5"

fn mistake(line: Str) -> Text {
  _ = parse("job a every 9 from 0 for 1\ngroup g: a\n{line}") catch e {
    return e.message.strip_prefix("line 3: ") else "the wrong line"
  }

  "no mistake"
}

test "jobs, groups, comments and blank lines, in any order" {
  schedule = parse(sample)
  expect schedule.jobs.keys() == ["a", "b"]
  expect schedule.groups.get("disk")?.names == ["b", "a"]
  expect schedule.groups.get("disk")?.jobs == [job(60, 0, 5), job(86_400, 7200, 2700)]
}

test "each mistake in a job is explained" {
  expect mistake("task b") == "expected 'job' or 'group', but found 'task'"
  expect mistake("job b every 9 for 1")
    == "expected 'job NAME every PERIOD from OFFSET for DURATION'"
  expect mistake("job a every 9 from 0 for 1") == "there's already a job named 'a'"
  expect mistake("job b,c every 9 from 0 for 1") == "the name 'b,c' has a comma in it"
  expect mistake("job b\u{1b} every 9 from 0 for 1") == "there's a control character"
  expect mistake("job b every 0 from 0 for 1") == "the period '0' has to be at least one second"
  expect mistake("job b every 9 from -1 for 1")
    == "the offset '-1' isn't a time such as 90, 45m or 1d12h"
  expect mistake("job b every 9 from 0 for 0") == "the duration '0' has to be at least one second"
}

test "each mistake in a group is explained" {
  expect mistake(each("group h a", "group : a", "group h i: a"))
    == "expected 'group NAME: JOB JOB ...'"
  expect mistake("group g: a") == "there's already a group named 'g'"
  expect mistake("group h:") == "the group has no jobs"
  expect mistake("group h: a b") == "there's no job named 'b'"
  expect mistake("group h: a a") == "'a' is named twice"
}

test "a damaged file is read or refused" (position: u8, byte: u8) {
  var bytes = copy sample.bytes
  bytes[Int(position) % bytes.size] = byte
  _ = parse(bytes.utf8_lossy()) catch e { expect e.message.starts_with("line ") }
}

// Each of these ends a line in some editor. Only the first two have to be accepted.
const line_ends = ["\n", "\r\n", "\r", "\u{b}", "\u{c}", "\u{85}", "\u{2028}", "\u{2029}"]

test "every line that an editor shows is read, or else the file is refused" (seed: u64) {
  var rng = random.new(seed), text = "", has_odd_end = false
  var lines: List<Str> = [
    "job a every 9 from 0 for 1",
    "job b every 7 from 2 for 3",
    "group g: a",
    "group h: a b",
    "",
  ]
  rng.shuffle(edit lines)
  for line in lines {
    end = if rng.below(4) == 0 { rng.below(line_ends.size) } else { rng.below(2) }
    if end >= 2 { has_odd_end = true }
    text.add(line + ["", "#", " # a note"][rng.below(3)] + line_ends[end])
  }

  schedule = parse(text) catch _ {
    expect has_odd_end
    return
  }

  expect schedule.jobs == Map.of_pairs([("a", job(9, 0, 1)), ("b", job(7, 2, 3))])
  expect schedule.groups.get("g")?.names == ["a"] and schedule.groups.get("h")?.names == ["a", "b"]
}
