// The helpers here run the real main on a simulated machine, for the tests of both commands. The
// tests here are of reading the schedule.
import server/scenarios { CommandResult, run_command, write_file }

const example: [u8] = embed "../examples/ops.txt"
pub const databases: Str = embed "../examples/pools.txt"

pub fn with_tool(scene: fn()) {
  scenarios.run(main, autostart: false, () => {
    write_file("ops.txt", example)
    scene()
  })
}

pub fn printed(exit_code: u8, lines: [Str]) -> CommandResult {
  CommandResult { exit_code, stdout: lines.join("\n") + "\n" }
}

pub const blame_heading = "No offset is safe. They're all ruled out by:"

pub fn blamed(culprits: [Str]) -> CommandResult {
  lines = culprits.map(culprit => "  {culprit}\n").join("")
  CommandResult { exit_code: 1, stdout: "{blame_heading}\n{lines}" }
}

pub fn refused(message: Str) -> CommandResult {
  CommandResult { exit_code: 2, stderr: "collide: {message}\n" }
}

pub fn refused_as_cut(line: Int) -> CommandResult {
  refused(
    "line {line}: there's no line end, so the schedule may have been cut short."
      + " Add one if it's whole"
  )
}

test "check refuses what it can't read" with scenarios {
  with_tool(() => {
    write_file("binary", [u8(255), '\n'])
    expect run_command("check binary") == refused("the schedule isn't UTF-8")
    expect run_command("check x") == refused("\"x\": no such file or folder")
    expect run_command("check -", input: "")
      == refused("the schedule has no groups or pools to check")
    expect run_command("check -", input: "group g: a\n")
      == refused("line 1: there's no job named 'a'")
    expect run_command("check ops.txt --within 0")
      == refused("--within '0' has to be at least one second")
  })
}

test "groups may come before their jobs, in a file with CR LF line ends" with scenarios {
  with_tool(() => {
    input = """
      group keys: rotate renew
      group handover: early late
      group delayed: wide early
      group always: agent daemon
      group alone: late
      job rotate every 1d from 0s for 1s
      job renew every 1d1s from 1s for 1s
      job early every 1m from 0s for 30s
      job late every 1m from 30s for 30s
      job wide every 10m from 1h39m55s for 8s
      job daemon every 10s from 1m17s for 25s
      job agent every 20s from 5s for 20s

      """
    expect run_command("check -", input: input.replace("\n", "\r\n")) == printed(1, [
      "keys: rotate + renew collide at second 7464960000 (236y260d), for 1s",
      "handover: clear forever",
      "delayed: wide + early collide at second 6000 (1h40m), for 3s",
      "always: agent + daemon collide at second 77 (1m17s), and never stop",
      "alone: late collide at second 30 (30s), for 30s",
    ])
  })
}

test "a comment that ends in a lone CR doesn't hide the group after it" with scenarios {
  with_tool(() => {
    input = "job a every 2 from 0 for 1\njob b every 2 from 1 for 1\njob c every 2 from 0 for 1\n"
      + "group clear: a b  # these take turns\rgroup colliding: a c\n"
    expect run_command("check -", input: input)
      == refused("line 4: there's a line break other than LF or CR LF")
  })
}

const overlapping = "job a every 1h from 0 for 10m\njob b every 1h from 5m for 10m\n"

test "a schedule that has lost a load or a unit from its end is refused" with scenarios {
  with_tool(() => {
    write_file("jobs.txt", overlapping + "pool p holds 10: a 6, b")
    expect run_command("check jobs.txt") == refused_as_cut(3)
    expect run_command("place - --every 1h --for 10m --pick", input: "job a every 1h from 0 for 45")
      == refused_as_cut(1)
  })
}

test "a # inside a word doesn't drop the members after it" with scenarios {
  with_tool(() => {
    expect run_command("check -", input: overlapping + "pool p holds 1: a#1, b\n")
      == refused("line 3: there's a '#' inside a word. A comment needs white space before it")
  })
}
