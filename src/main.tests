// These tests run the real main on a simulated machine.
import random
import server/scenarios { CommandResult, run_command, write_file }
import ./constraint { JoinedPool }
import ./loads { Member, Pool }
import ./model
import ./new_job { NewJob }
import ./seconds
import ./timing { Timing }

const example: [u8] = embed "../examples/ops.txt"

fn with_tool(scene: fn()) {
  scenarios.run(main, autostart: false, () => {
    write_file("ops.txt", example)
    scene()
  })
}

fn printed(exit_code: u8, lines: [Str]) -> CommandResult {
  CommandResult { exit_code, stdout: lines.join("\n") + "\n" }
}

fn refused(message: Str) -> CommandResult {
  CommandResult { exit_code: 2, stderr: "collide: {message}\n" }
}

test "check reports each group" with scenarios {
  with_tool(() => {
    expect run_command("check ops.txt") == printed(1, [
      "disk: clear forever",
      "database: backup + sync + report collide at second 93600 (1d2h), for 1m30s",
      "keys: rotate + renew collide at second 7464960000 (236y260d), for 1s",
    ])
    expect run_command(
      "check -",
      input: "job a every 1 from 0 for 1\njob b every 2 from 5 for 3\ngroup g: a b\n",
    ) == printed(1, ["g: a + b collide at second 5 (5s), and never stop"])
  })
}

test "check exits with 1 if any group collides, wherever it's listed" with scenarios {
  with_tool(() => {
    var input =
      "job a every 2 from 0 for 1\njob b every 2 from 1 for 1\njob c every 3 from 1 for 1\n"
    var stdout = ""
    collisions = [each(false, true), each(false, true), each(false, true)]
    for at, collides in collisions {
      input.add(if collides { "group g{at}: a c\n" } else { "group g{at}: a b\n" })
      verdict = if collides { "a + c collide at second 4 (4s), for 1s" } else { "clear forever" }
      stdout.add("g{at}: {verdict}\n")
    }

    expect run_command(each("check -", "check - --within 5"), input: input)
      == CommandResult { exit_code: if collisions.has(true) { 1 } else { 0 }, stdout }
  })
}

test "a group that's clear only within the horizon doesn't hide an earlier one" with scenarios {
  with_tool(() => {
    expect run_command("check ops.txt --within 100y") == printed(1, [
      "disk: clear forever",
      "database: backup + sync + report collide at second 93600 (1d2h), for 1m30s",
      "keys: clear for the first 100y",
    ])
  })
}

test "check --within leaves out later collisions" with scenarios {
  with_tool(() => {
    expect run_command("check ops.txt --within 26h") == printed(0, [
      "disk: clear forever",
      "database: clear for the first 1d2h",
      "keys: clear for the first 1d2h",
    ])
  })
}

test "check refuses what it can't read" with scenarios {
  with_tool(() => {
    write_file("binary", [u8(255), '\n'])
    expect run_command("check binary") == refused("the schedule isn't UTF-8")
    expect run_command("check x") == refused("\"x\": no such file or folder")
    expect run_command("check -", input: "")
      == refused("the schedule has no groups or pools to check")
    expect run_command("check -", input: "group g: a\n")
      == refused("line 1: there's no job named 'a'")
    expect run_command("check ops.txt --within 0")
      == refused("--within '0' has to be at least one second")
  })
}

test "a comment that ends in a lone CR doesn't hide the group after it" with scenarios {
  with_tool(() => {
    input = "job a every 2 from 0 for 1\njob b every 2 from 1 for 1\njob c every 2 from 0 for 1\n"
      + "group clear: a b  # these take turns\rgroup colliding: a c\n"
    expect run_command("check -", input: input)
      == refused("line 4: there's a line break other than LF or CR LF")
  })
}

fn refused_as_cut(line: Int) -> CommandResult {
  refused(
    "line {line}: there's no line end, so the schedule may have been cut short."
      + " Add one if it's whole"
  )
}

const overlapping = "job a every 1h from 0 for 10m\njob b every 1h from 5m for 10m\n"

test "a schedule that has lost a load or a unit from its end is refused" with scenarios {
  with_tool(() => {
    write_file("jobs.txt", overlapping + "pool p holds 10: a 6, b")
    expect run_command("check jobs.txt") == refused_as_cut(3)
    expect run_command("place - --every 1h --for 10m --pick", input: "job a every 1h from 0 for 45")
      == refused_as_cut(1)
  })
}

test "a # inside a word doesn't drop the members after it" with scenarios {
  with_tool(() => {
    expect run_command("check -", input: overlapping + "pool p holds 1: a#1, b\n")
      == refused("line 3: there's a '#' inside a word. A comment needs white space before it")
  })
}

test "place lists the safe offsets" with scenarios {
  with_tool(() => {
    expect run_command("place ops.txt --every 1h --for 10m --avoid backup --avoid sync")
      == printed(0, [
        "Safe offsets in seconds, repeating every 3600 (1h):",
        "  2790 to 3000 (46m30s to 50m)",
      ])
    expect run_command("place ops.txt --every 1d --for 810 --avoid sync")
      == printed(0, ["Safe offsets in seconds, repeating every 900 (15m):", "  90 (1m30s)"])
  })
}

test "a list after --avoid means each job in it" with scenarios {
  with_tool(() => {
    request = "place ops.txt --every 1h --for 10m"
    expect run_command("{request} --avoid backup,compact")
      == printed(1, ["No offset is safe. They're all ruled out by:", "  compact"])
    expect run_command("{request} --avoid backup,sync") == printed(0, [
      "Safe offsets in seconds, repeating every 3600 (1h):",
      "  2790 to 3000 (46m30s to 50m)",
    ])
  })
}

test "the shortest cycles aren't taken to mean that every offset is safe" with scenarios {
  with_tool(() => {
    input = "job a every 2 from 1 for 1\n"
    expect run_command("place - --every 2 --for 1", input: input)
      == printed(0, ["Safe offsets in seconds, repeating every 2 (2s):", "  0 (0s)"])
    expect run_command("place - --every 1 --for 1", input: input)
      == printed(1, ["No offset is safe. They're all ruled out by:", "  a"])
  })
}

test "a group only rules out the times when all its jobs run" with scenarios {
  with_tool(() => {
    group = each("--join database", "--avoid-together backup,sync,report")
    expect run_command("place ops.txt --every 1h --for 10m {group}") == printed(0, [
      "Safe offsets in seconds, repeating every 3600 (1h):",
      "  90 to 300 (1m30s to 5m)",
      "  990 to 3000 (16m30s to 50m)",
    ])
    expect run_command("place ops.txt --every 1h --for 10m --join disk")
      == printed(0, ["Every offset is safe."])
  })
}

test "--avoid-together lets the new job overlap some of the jobs" with scenarios {
  with_tool(() => {
    request = "place ops.txt --every 1h --for 10m"
    expect run_command("{request} --avoid-together backup,sync") == printed(0, [
      "Safe offsets in seconds, repeating every 3600 (1h):",
      "  90 to 300 (1m30s to 5m)",
      "  990 to 1200 (16m30s to 20m)",
      "  1890 to 3000 (31m30s to 50m)",
    ])
    expect run_command("{request} --avoid-together backup,compact")
      == printed(0, ["Every offset is safe."])
    expect run_command("{request} --avoid-together sync") == run_command("{request} --avoid sync")
  })
}

const staggered = "job a every 20 from 0 for 12\njob b every 20 from 4 for 12\n"

test "the jobs in a list after --avoid are blamed on a line each" with scenarios {
  with_tool(() => {
    names = each("a,b", "a,b,a,b")
    expect run_command("place - --every 20 --for 6 --avoid {names}", input: staggered)
      == printed(1, ["No offset is safe. They're all ruled out by:", "  a", "  b"])
  })
}

test "--avoid-together is blamed on one line, in its turn" with scenarios {
  with_tool(() => {
    heading = "No offset is safe. They're all ruled out by:"
    expect run_command("place - --every 20 --for 13 --avoid-together a,b", input: staggered)
      == printed(1, [heading, "  a + b"])

    input = staggered + "job c every 20 from 12 for 12\n"
    expect run_command("place - --every 20 --for 1 --avoid-together a,b --avoid c", input: input)
      == printed(1, [heading, "  a + b", "  c"])
    expect run_command("place - --every 20 --for 1 --avoid c --avoid-together a,b", input: input)
      == printed(1, [heading, "  c", "  a + b"])
  })
}

test "--avoid and --join add up, in any order" with scenarios {
  with_tool(() => {
    options = each(
      "--avoid compact --join database --join keys",
      "--join keys --avoid compact --join database",
      "--join database --join keys --avoid compact --avoid compact",
    )
    expect run_command("place ops.txt --every 1d --for 10m {options}") == printed(0, [
      "Safe offsets in seconds, repeating every 86400 (1d):",
      "  1 to 6600 (1s to 1h50m)",
      "  7290 to 7500 (2h1m30s to 2h5m)",
      "  8190 to 10200 (2h16m30s to 2h50m)",
      "  14400 to 31800 (4h to 8h50m)",
      "  36000 to 53400 (10h to 14h50m)",
      "  57600 to 75000 (16h to 20h50m)",
      "  79200 to 85800 (22h to 23h50m)",
    ])
  })
}

test "all three options count when they're mixed, and other jobs don't" with scenarios {
  with_tool(() => {
    input = """
      job a every 60 from 0 for 5
      job b every 60 from 10 for 5
      job c every 60 from 20 for 10
      job d every 60 from 25 for 10
      job e every 60 from 40 for 10
      job f every 60 from 45 for 10
      job z every 60 from 55 for 5
      group g: e f

      """
    options = "--avoid a,b,a --avoid-together c,d --join g"
    expect run_command("place - --every 60 --for 2 {options}", input: input) == printed(0, [
      "Safe offsets in seconds, repeating every 60 (1m):",
      "  5 to 8 (5s to 8s)",
      "  15 to 23 (15s to 23s)",
      "  30 to 43 (30s to 43s)",
      "  50 to 58 (50s to 58s)",
    ])
  })
}

test "an --avoid and a --join may only rule everything out together" with scenarios {
  with_tool(() => {
    request = "place ops.txt --every 2h --for 59m"
    expect run_command("{request} {each("--avoid compact", "--join database")}").exit_code == 0
    expect run_command("{request} --avoid compact --join disk --join database") == printed(1, [
      "No offset is safe. They're all ruled out by:",
      "  compact",
      "  backup + sync + report",
    ])
  })
}

test "place names the jobs that rule out every offset" with scenarios {
  with_tool(() => {
    heading = "No offset is safe. They're all ruled out by:"
    expect run_command("place ops.txt --every 1h --for 10m") == printed(1, [heading, "  compact"])
    expect run_command("place ops.txt --every 1h1s --for 1 --join disk --join keys")
      == printed(1, [heading, "  rotate + renew"])
    expect run_command(
      "place - --every 4 --for 1",
      input: "job a every 2 from 0 for 1\njob b every 2 from 1 for 1\n",
    ) == printed(1, [heading, "  a", "  b"])
  })
}

test "place refuses a bad request" with scenarios {
  with_tool(() => {
    expect run_command("place ops.txt --every 1h --for 1 --avoid sync,x")
      == refused("there's no job named 'x'")
    expect run_command("place ops.txt --every 1h --for 1 --join x")
      == refused("there's no group or pool named 'x'")
    expect run_command("place ops.txt --every 0 --for 1")
      == refused("--every '0' has to be at least one second")
    expect run_command("place - --every 1h --for 1", input: "")
      == refused("the schedule has no jobs to avoid")
    expect run_command("place ops.txt --every 1h").exit_code == 2
  })
}

test "place refuses a bad list of jobs" with scenarios {
  with_tool(() => {
    request = "place ops.txt --every 1h --for 10m"
    option = each("--avoid", "--avoid-together")
    expect run_command("{request} {option} backup,nope") == refused("there's no job named 'nope'")
    expect run_command("{request} {option} {each("''", ",", "backup,", ",sync", "backup,,sync")}")
      == refused("there's no job named ''")
    expect run_command("{request} --avoid-together backup,sync,backup")
      == refused("'backup' is named twice")
  })
}

const databases: Str = embed "../examples/pools.txt"

test "pools and groups get a line each, in the file's order" with scenarios {
  with_tool(() => {
    expect run_command("check -", input: databases) == printed(1, [
      "db: load 11 of 10 at second 93600 (1d2h), for at least 1m30s, from backup + sync + report",
      "disk: clear forever",
      "net: clear forever",
    ])
  })
}

test "an overload names all that's running, and how long those runs keep it up" with scenarios {
  with_tool(() => {
    input = """
      job a every 1m from 0 for 30s
      job b every 1m from 10s for 40s
      job c every 1m from 10s for 15s
      job blip every 1m from 10s for 1s
      job late every 5s from 1h for 2s
      job next every 1m from 30s for 30s
      job daemon every 10s from 0 for 25s
      job agent every 20s from 7s for 20s
      pool many holds 2: late, blip, c, b, a
      pool handover holds 1: a, next
      pool once holds 3: daemon 2, a
      pool stuck holds 3: daemon 2, agent 2, a
      pool relay holds 2: daemon 2, a, next
      pool small holds 4: late 5

      """
    expect run_command("check -", input: input) == printed(1, [
      "many: load 4 of 2 at second 10 (10s), for at least 15s, from blip + c + b + a",
      "handover: clear forever",
      "once: clear forever",
      "stuck: load 5 of 3 at second 7 (7s), forever, from daemon + agent + a",
      "relay: load 3 of 2 at second 0 (0s), for at least 30s, from daemon + a",
      "small: load 5 of 4 at second 3600 (1h), for at least 2s, from late",
    ])
  })
}

test "a small pool's overload is found a million years away, up to the horizon" with scenarios {
  with_tool(() => {
    input = """
      job p every 1d from 0 for 1s
      job q every 1d1s from 1s for 1s
      job r every 1d3h46m43s from 5s for 2s
      job s every 1d3h46m59s from 1m10s for 3s
      job u every 1d3h46m31s from 15m for 2s
      pool far holds 2: p, q, r, s, u
      pool later holds 2: p, q, r

      """
    expect run_command("check - --within 298460020032000", input: input) == printed(1, [
      "far: load 3 of 2 at second 31127306291180 (987040y148d17h46m20s), for at least 1s, from q + r + u",
      "later: clear for the first 9464105y55d",
    ])
  })
}

const forty_jobs = """
  job j1 every 1h from 9m for 19m
  job j2 every 1d from 1h38m for 3h3m
  job j3 every 7d from 6d2h19m for 4h
  job j4 every 1h from 37m for 7m
  job j5 every 6h from 1h49m for 41m
  job j6 every 10m from 6m for 2m
  job j7 every 10m from 3m for 1m
  job j8 every 6h from 3h37m for 44m
  job j9 every 7d from 6d10h24m for 4h
  job j10 every 30m from 20m for 4m
  job j11 every 12h from 9h59m for 3h
  job j12 every 5m from 1m for 1m
  job j13 every 6h from 1h8m for 1h15m
  job j14 every 2h from 18m for 20m
  job j15 every 12h from 5h15m for 3h44m
  job j16 every 7d from 2d1h21m for 4h
  job j17 every 12h from 9h44m for 4h
  job j18 every 30m from 11m for 4m
  job j19 every 6h from 32m for 1h53m
  job j20 every 5m from 4m for 1m
  job j21 every 4h from 2h54m for 1h22m
  job j22 every 1d from 10h43m for 4h
  job j23 every 12h from 7h44m for 2h50m
  job j24 every 1h from 15m for 12m
  job j25 every 1d from 8h19m for 3h8m
  job j26 every 12h from 5h7m for 3h35m
  job j27 every 4h from 3h44m for 1h10m
  job j28 every 1d from 15h19m for 4h
  job j29 every 12h from 1h14m for 1h44m
  job j30 every 6h from 3h34m for 58m
  job j31 every 1d from 11h40m for 3h47m
  job j32 every 4h from 1h47m for 29m
  job j33 every 1d from 2h38m for 4h
  job j34 every 6h from 4h53m for 2h23m
  job j35 every 7d from 3d13h40m for 4h
  job j36 every 1d from 11h57m for 4h
  job j37 every 4h from 2h28m for 1h26m
  job j38 every 10m from 1m for 2m
  job j39 every 4h from 2h58m for 32m
  job j40 every 5m from 2m for 1m

  """

fn pool_of_forty(name: Str, capacity: Int) -> Text {
  "pool {name} holds {capacity}: {List.filled_by(40, at => "j{at + 1}").join(", ")}\n"
}

test "a pool of forty jobs is checked" with scenarios {
  with_tool(() => {
    input = forty_jobs + pool_of_forty("roomy", 14) + pool_of_forty("tight", 13)
    expect run_command("check -", input: input) == printed(1, [
      "roomy: clear forever",
      "tight: load 14 of 13 at second 30060 (8h21m), for at least 1m, from j1 + j5 + j10 + j12 + j13 + j14 + j15 + j19 + j23 + j24 + j25 + j26 + j27 + j38",
    ])
  })
}

test "a new job joins a pool of forty" with scenarios {
  with_tool(() => {
    input = forty_jobs + pool_of_forty("workers", 14)
    expect run_command("place - --every 1d --for 90m --join workers:4", input: input)
      == printed(0, [
        "Safe offsets in seconds, repeating every 86400 (1d):",
        "  0 to 2460 (0s to 41m)",
        "  15780 to 20460 (4h23m to 5h41m)",
        "  30420 to 31260 (8h27m to 8h41m)",
        "  57180 to 63540 (15h53m to 17h39m)",
        "  73440 to 78660 (20h24m to 21h51m)",
        "  84180 to 86399 (23h23m to 23h59m59s)",
      ])
  })
}

test "pools mix with the other options, and count only while the new job runs" with scenarios {
  with_tool(() => {
    input = """
      job a every 1m from 0 for 20s
      job b every 1m from 10s for 20s
      job c every 2m from 1m25s for 10s
      job d every 1m from 40s for 3s
      job e every 1m from 50s for 4s
      job f every 1m from 52s for 4s
      pool cpu holds 5: a 3, b 3, c
      pool net holds 2: e, f

      """
    request = "place - --every 60 --for 4 --join cpu:2 --avoid d --join net"
    expect run_command(request, input: input) == printed(0, [
      "Safe offsets in seconds, repeating every 60 (1m):",
      "  0 to 6 (0s to 6s)",
      "  20 to 21 (20s to 21s)",
      "  30 to 36 (30s to 36s)",
      "  43 to 48 (43s to 48s)",
      "  54 to 59 (54s to 59s)",
    ])
  })
}

test "a pool is blamed after the others, with only the members that it takes" with scenarios {
  with_tool(() => {
    input = """
      job a every 1m from 0 for 25s
      job b every 1m from 5s for 30s
      job c every 1m from 20s for 20s
      job idle every 1m from 10s for 2s
      job d every 1m from 50s for 5s
      pool cpu holds 4: c 2, idle, a 2, b 2

      """
    expect run_command("place - --every 60 --for 16 --join cpu --avoid d", input: input)
      == printed(1, ["No offset is safe. They're all ruled out by:", "  d", "  cpu: c, a, b"])
  })
}

test "pools are blamed in the order joined" with scenarios {
  with_tool(() => {
    input = "job a every 8 from 0 for 2\njob b every 4 from 2 for 2\njob c every 8 from 4 for 2\n"
      + "pool p holds 1: c, a\npool q holds 1: b\npool spare holds 1: b\n"
    request = "place - --every 8 --for 1"
    heading = "No offset is safe. They're all ruled out by:"
    expect run_command("{request} --join p --join q --join spare", input: input)
      == printed(1, [heading, "  p: c, a", "  q: b"])
    expect run_command("{request} --join q --join p", input: input)
      == printed(1, [heading, "  q: b", "  p: c, a"])
  })
}

test "with no options, place avoids every job, however much the pools hold" with scenarios {
  with_tool(() => {
    expect run_command("place - --every 1h --for 10m", input: databases)
      == printed(1, ["No offset is safe. They're all ruled out by:", "  compact"])
  })
}

test "place refuses a bad --join" with scenarios {
  with_tool(() => {
    write_file("s.txt", databases)
    request = "place s.txt --every 1h --for 10m"
    expect run_command("{request} --join db:10").exit_code == 1
    expect run_command("{request} --join db:11")
      == refused("the pool 'db' holds 10, so it can't take a load of 11")
    expect run_command("{request} --join disk:1")
      == refused("'disk' is a group, so it takes no load")
    expect run_command("{request} --join db:2 --join net --join {each("db", "db:2")}")
      == refused("the pool 'db' is joined twice")
    expect run_command("{request} --join disk --join disk") == printed(0, ["Every offset is safe."])
    expect run_command("{request} --join x:1") == refused("there's no group or pool named 'x'")

    bad = each("", "0", "-1", "x", "1:1", "1000000001")
    expect run_command("{request} --join db:{bad}")
      == refused("--join db: the load '{bad}' isn't a whole number from 1 to 1000000000")
  })
}

const four_jobs = """
  job backup every 1d from 2h for 45m
  job compact every 6h from 3h for 1h
  job sync every 15m from 0s for 1m30s
  job report every 7d from 1d2h for 20m

  """

test "--pick prints one offset in place of the list" with scenarios {
  with_tool(() => {
    expect run_command("place - --every 1h --for 10m --avoid backup,sync --pick", input: four_jobs)
      == printed(0, ["Start at second 2880 (48m)."])
    expect run_command(
      "place - --every 1d --for 30m --join db:3 --avoid compact --pick",
      input: four_jobs + "pool db holds 10: backup 6, sync, report 4\n",
    ) == printed(0, ["Start at second 22500 (6h15m)."])

    input = """
      job poll every 1h from 0s for 5m
      job flush every 1h from 15m for 5m
      job index every 1h from 50m for 2m10s

      """
    expect run_command("place - --every 1d --for 3m --pick", input: input)
      == printed(0, ["Start at second 1980 (33m)."])
  })
}

test "--pick joins the ranges around midnight, and takes the earliest of a tie" with scenarios {
  with_tool(() => {
    expect run_command(
      "place - --every 1d --for 30m --pick",
      input: "job export every 1d from 10h for 1h\njob vacuum every 1d from 19h for 1h\n",
    ) == printed(0, ["Start at second 9900 (2h45m)."])
    expect run_command(
      "place - --every 1d --for 1h --pick",
      input: "job morning every 1d from 8h for 1h\njob evening every 1d from 20h for 1h\n",
    ) == printed(0, ["Start at second 7200 (2h)."])
  })
}

test "--pick doesn't round an offset into a collision" with scenarios {
  with_tool(() => {
    expect run_command("place ops.txt --every 1d --for 810 --avoid sync --pick")
      == printed(0, ["Start at second 90 (1m30s)."])
  })
}

test "--pick doesn't round an offset to where it has no slack" with scenarios {
  with_tool(() => {
    request = "place - --every 5m --for 10 --pick"
    input = "job a every 5m from 165 for 195\njob b every 5m from 70 for 10\n"
    expect run_command(request, input: input) == printed(0, ["Start at second 117 (1m57s)."])
    expect run_command(request, input: "job a every 5m from 188 for 172\n")
      == printed(0, ["Start at second 119 (1m59s)."])

    noted = "#Busy most of the time, see note#4\njob a every 5m from 160 for 250 #was a#1\n"
    expect run_command(request, input: noted) == printed(0, ["Start at second 120 (2m)."])
  })
}

test "--pick gives 0 if every offset is safe, and the blame if none is" with scenarios {
  with_tool(() => {
    request = "place - --every 1h --for 10m"
    expect run_command("{request} --avoid-together backup,compact --pick", input: four_jobs)
      == printed(0, ["Start at second 0 (0s)."])
    expect run_command("{request} --pick", input: four_jobs)
      == printed(1, ["No offset is safe. They're all ruled out by:", "  compact"])
  })
}

test "--pick takes no value, and check refuses it" with scenarios {
  with_tool(() => {
    expect run_command("place --pick ops.txt --every 1h --for 10m --avoid backup,sync")
      == printed(0, ["Start at second 2880 (48m)."])

    answer = run_command(
      each("check ops.txt --pick", "place ops.txt --every 1h --for 10m --avoid sync --pick=true")
    )
    expect answer.exit_code == 2 and answer.stdout == "" and answer.stderr.contains("--pick")
  })
}

test "groups may come before their jobs, in a file with CR LF line ends" with scenarios {
  with_tool(() => {
    input = """
      group keys: rotate renew
      group handover: early late
      group delayed: wide early
      group always: agent daemon
      group alone: late
      job rotate every 1d from 0s for 1s
      job renew every 1d1s from 1s for 1s
      job early every 1m from 0s for 30s
      job late every 1m from 30s for 30s
      job wide every 10m from 1h39m55s for 8s
      job daemon every 10s from 1m17s for 25s
      job agent every 20s from 5s for 20s

      """
    expect run_command("check -", input: input.replace("\n", "\r\n")) == printed(1, [
      "keys: rotate + renew collide at second 7464960000 (236y260d), for 1s",
      "handover: clear forever",
      "delayed: wide + early collide at second 6000 (1h40m), for 3s",
      "always: agent + daemon collide at second 77 (1m17s), and never stop",
      "alone: late collide at second 30 (30s), for 30s",
    ])
  })
}

test "a collision that's too far away for 128 bits is printed in full" with scenarios {
  with_tool(() => {
    input = """
      job a every 1000000000000000000 from 5 for 2
      job b every 999999999999999999 from 7 for 1
      job c every 999999999999999989 from 0 for 3
      group g: a b c

      """
    expect run_command("check -", input: input) == printed(1, [
      "g: a + b + c collide at second 36363636363636362963636363636363639000000000000000005"
        + " (1153083344864166760642959273096259481227803145y223d3h33m25s), for 1s",
    ])
  })
}

test "the last --within counts, and leaves out its own second" with scenarios {
  with_tool(() => {
    input = """
      job a every 3m from 2m for 1s
      job b every 5m from 3m for 1s
      job c every 7m from 2m for 1s
      group g: a b c
      pool p holds 2: a, b, c

      """
    expect run_command("check - --within 1y --within 23m", input: input)
      == printed(0, ["g: clear for the first 23m", "p: clear for the first 23m"])
  })
}

test "a range of one offset is listed among longer ones" with scenarios {
  with_tool(() => {
    input = "job a every 15m from 1m40s for 3m20s\njob b every 15m from 6m for 5m40s\n"
    expect run_command("place - --every 1d --for 1m", input: input) == printed(0, [
      "Safe offsets in seconds, repeating every 900 (15m):",
      "  0 to 40 (0s to 40s)",
      "  300 (5m)",
      "  700 to 899 (11m40s to 14m59s)",
    ])
  })
}

test "a new job joins a pool whose members drift" with scenarios {
  with_tool(() => {
    input = """
      job rotate every 1d from 0s for 2m
      job renew every 1d1s from 1s for 1s
      job poll every 10m from 1m for 2m
      job mail every 1h from 1m40s for 5m
      pool p holds 6: rotate 2, renew 1, poll 2, mail 1

      """
    expect run_command("place - --every 1h --for 30 --join p:3", input: input) == printed(0, [
      "Safe offsets in seconds, repeating every 3600 (1h):",
      "  0 to 30 (0s to 30s)",
      "  180 to 3599 (3m to 59m59s)",
    ])
  })
}

test "jobs and groups are blamed with the shortest cycle first, and then pools" with scenarios {
  with_tool(() => {
    input = """
      job slow every 2m from 0s for 10s
      job x every 1m from 10s for 15s
      job y every 1m from 5s for 15s
      job fast every 30s from 20s for 10s
      job u every 2m from 30s for 20s
      job v every 2m from 1m for 10s
      job w every 2m from 1m30s for 20s
      group g: y x
      pool p holds 1: w, u
      pool q holds 2: v 2

      """
    options = "--join q --avoid slow --join p --join g --avoid fast"
    expect run_command("place - --every 2m --for 1 {options}", input: input) == printed(1, [
      "No offset is safe. They're all ruled out by:",
      "  fast",
      "  y + x",
      "  slow",
      "  q: v",
      "  p: w, u",
    ])
  })
}

// The remaining tests go from a random schedule's text to the whole output, and compare that with
// the model. They cover the reading and the wording, which the proofs leave out.

// Job 0 is named j0, and group 0 is named g0. A group lists the numbers of its jobs.
data Sample { jobs: List<Timing>, groups: List<List<Int>> }

// These share factors, so that many groups are clear and many offsets are safe.
const periods = [8, 12, 24, 30, 60, 72, 120]

fn pick_period(edit rng: random.Rng) -> Int { periods[rng.below(periods.size)] }

fn pick_members(edit rng: random.Rng) -> List<Int> {
  var members: List<Int> = [0, 1, 2, 3, 4]
  rng.shuffle(edit members)
  members.truncate(1 + rng.below(3))
  members
}

// Unlike a group's members, these may have the same job twice.
fn pick_avoided(edit rng: random.Rng) -> List<Int> {
  count = 1 + rng.below(4)
  List.filled_by(count, _ => rng.below(5))
}

fn Sample.new(edit rng: random.Rng) -> Sample {
  jobs = List.filled_by(5, _ => model.job(pick_period(edit rng), rng.below(150), 1 + rng.below(9)))
  count = 1 + rng.below(3)
  Sample { jobs, groups: List.filled_by(count, _ => pick_members(edit rng)) }
}

fn names_of(members: [Int], separator: Str) -> Text { members.map(at => "j{at}").join(separator) }
fn Sample.timings(self, members: [Int]) -> List<Timing> { members.map(at => @jobs[at]) }

// The groups stay in order, with the jobs scattered among them.
fn Sample.file(self, edit rng: random.Rng) -> Text {
  var lines = List.filled_by(@groups.size, at => "group g{at}: {names_of(@groups[at], " ")}")
  for at, job in @jobs {
    offset = "{job.offset / 60}m{job.offset % 60}s"
    line = "job j{at} every {job.period} from {offset} for {job.duration}"
    lines.insert(rng.below(lines.size + 1), line)
  }

  lines.join("\n") + "\n"
}

test "check's whole output is the model's" (seed: u64) with scenarios {
  var rng = random.new(seed), expected = CommandResult { exit_code: 0 }
  sample = Sample(edit rng)
  for at, members in sample.groups {
    jobs = sample.timings(members)
    time = model.first_overlap(jobs) else {
      expected.stdout.add("g{at}: clear forever\n")
      continue
    }

    lasting = model.overlap_length(jobs, time).map(length => "for {length}s") else "and never stop"
    moment = "second {time} ({seconds.format(time)})"
    expected.stdout.add("g{at}: {names_of(members, " + ")} collide at {moment}, {lasting}\n")
    expected.exit_code = 1
  }

  input = sample.file(edit rng)
  with_tool(() => { expect run_command("check -", input: input) == expected })
}

// A cut may fall in a word, a comment or a character, or between a CR and its LF.
test "a schedule that's cut anywhere but between lines gets no answer" (seed: u64) with scenarios {
  var rng = random.new(seed), whole = List<u8>()
  sample = Sample(edit rng)
  pool = pool_line(sample.pick_pool("p", edit rng))
  for line in (sample.file(edit rng) + pool).lines() {
    whole.extend(line + ["\n", "\r\n", " # ✓✓✓\n", "\n  \n"][rng.below(4)])
  }

  cut = whole[..1 + rng.below(whole.size)]
  command = ["check", "place --every 60 --for 1", "place --every 60 --for 1 --pick"][rng.below(3)]
  is_piped = rng.below(2) == 0
  with_tool(() => {
    write_file("cut.txt", cut)
    answer = run_command(if is_piped { "{command} -" } else { "{command} cut.txt" }, input: cut)
    if cut.ends_with("\n") {
      expect not answer.stderr.contains("line end")
    } else {
      expect answer == refused_as_cut(cut.split('\n').count())
    }
  })
}

// The members are some of the sample's jobs, in any order.
fn Sample.pick_pool(self, name: Str, edit rng: random.Rng) -> Pool {
  var members =
    List.filled_by(5, at => Member { name: "j{at}", job: @jobs[at], load: 1 + rng.below(3) })
  rng.shuffle(edit members)
  members.truncate(1 + rng.below(5))
  Pool { name, capacity: 1 + rng.below(6), members }
}

fn pool_line(pool: Pool) -> Text {
  members = pool.members.map(member => {
    if member.load == 1 { member.name } else { "{member.name} {member.load}" }
  })

  "pool {pool.name} holds {pool.capacity}: {members.join(", ")}\n"
}

fn model_overload_line(pool: Pool, time: Int) -> Text {
  lasting = model.overload_length(pool, time).map(length => "for at least {length}s") else "forever"
  names = model.running(pool, time).map(member => member.name).join(" + ")
  moment = "second {time} ({seconds.format(time)})"
  "{pool.name}: load {model.load(pool, time)} of {pool.capacity} at {moment}, {lasting}, from {names}"
}

test "check's whole output for pools is the model's" (seed: u64) with scenarios {
  var rng = random.new(seed), expected = CommandResult { exit_code: 0 }, input = ""
  sample = Sample { ..Sample(edit rng), groups: [] }
  horizon: Int? = if rng.below(2) == 0 { 1 + rng.below(200) } else { none }
  for at in 0..=rng.below(3) {
    pool = sample.pick_pool("p{at}", edit rng)
    input.add(pool_line(pool))
    match (model.first_overload(pool), horizon) {
      (none, _) => expected.stdout.add("p{at}: clear forever\n")
      (some(time), some(end)) if time >= end =>
        expected.stdout.add("p{at}: clear for the first {seconds.format(end)}\n")
      (some(time), _) => {
        expected.stdout.add("{model_overload_line(pool, time)}\n")
        expected.exit_code = 1
      }
    }
  }

  input.add(sample.file(edit rng))
  command = horizon.map(end => "check - --within {end}") else "check -"
  with_tool(() => { expect run_command(command, input: input) == expected })
}

fn Sample.safe_offsets(self, new: NewJob, groups: [List<Int>]) -> List<Int> {
  List.filled_by(new.period, offset => offset).filter(offset => {
    groups.all(members => model.is_safe(@timings(members), new.period, offset, new.duration))
  })
}

fn heading_cycle(answer: CommandResult) -> Int {
  answer.stdout.words().get(6)?.to_int() else panic("the heading has no cycle")
}

// Any cycle will do, as long as the safe offsets do repeat after it.
fn expect_offsets(answer: CommandResult, safe: [Int], period: Int) {
  cycle = heading_cycle(answer)
  expect period % cycle == 0 and safe.all(offset => safe.has((offset + cycle) % period))

  var stdout = "Safe offsets in seconds, repeating every {cycle} ({seconds.format(cycle)}):\n"
  for first in safe.filter(offset => offset < cycle and not safe.has(offset - 1)) {
    var last = first
    while last + 1 < cycle and safe.has(last + 1) { last += 1 }
    ends: List<Int> = if first == last { [first] } else { [first, last] }
    in_units = ends.map(end => seconds.format(end)).join(" to ")
    stdout.add("  {ends.map(end => "{end}").join(" to ")} ({in_units})\n")
  }

  expect answer == CommandResult { exit_code: 0, stdout }
}

// `listed` is the answer without --pick. Its heading gives the cycle.
fn expect_pick(picked: CommandResult, listed: CommandResult, safe: [Int]) {
  if safe.is_empty() {
    expect picked == listed
    return
  }

  cycle = if listed.stdout == "Every offset is safe.\n" { 1 } else { heading_cycle(listed) }
  offset = model.picked_offset(safe.filter(one => one < cycle), cycle)
  expect picked == printed(0, ["Start at second {offset} ({seconds.format(offset)})."])
}

fn expect_culprits(answer: CommandResult, sample: Sample, new: NewJob, asked: [List<Int>]) {
  lines = answer.stdout.lines()
  expect answer.exit_code == 1 and lines[0] == "No offset is safe. They're all ruled out by:"

  var culprits = List<List<Int>>()
  for line in lines[1..] {
    named = asked.first_where(members => line == "  {names_of(members, " + ")}")
    culprits.push(named else panic("a culprit wasn't asked about"))
  }

  expect sample.safe_offsets(new, culprits).is_empty()
  for at in 0..culprits.size {
    expect not sample.safe_offsets(new, culprits[..at] + culprits[at + 1..]).is_empty()
  }
}

test "place's whole output is the model's, for any mix of options" (seed: u64) with scenarios {
  var rng = random.new(seed), asked = List<List<Int>>()
  sample = Sample(edit rng)
  new = NewJob { period: pick_period(edit rng), duration: 1 + rng.below(3) }
  var command = "place - --every {new.period} --for {new.duration}"
  for _ in 0..rng.below(5) {
    match rng.below(3) {
      0 => {
        avoided = pick_avoided(edit rng)
        command.add(" --avoid {names_of(avoided, ",")}")
        for at in avoided { asked.push([at]) }
      }
      1 => {
        members = pick_members(edit rng)
        command.add(" --avoid-together {names_of(members, ",")}")
        asked.push(members)
      }
      else => {
        at = rng.below(sample.groups.size)
        command.add(" --join g{at}")
        asked.push(sample.groups[at])
      }
    }
  }

  if asked.is_empty() { asked = List.filled_by(sample.jobs.size, at => [at]) }
  safe = sample.safe_offsets(new, asked)
  input = sample.file(edit rng)
  with_tool(() => {
    answer = run_command(command, input: input)
    if safe.is_empty() {
      expect_culprits(answer, sample, new, asked)
    } else if safe.size == new.period {
      expect answer == printed(0, ["Every offset is safe."])
    } else {
      expect_offsets(answer, safe, new.period)
    }

    expect_pick(run_command("{command} --pick", input: input), answer, safe)
  })
}

// The new job's load is added to the pool's, a second at a time.
fn Sample.offsets_in_pools(
  self,
  new: NewJob,
  groups: [List<Int>],
  pools: [JoinedPool],
) -> List<Int> {
  @safe_offsets(new, groups).filter(offset => {
    placed = model.job(new.period, offset, new.duration)
    pools.all(one => model.fits_in(one, placed))
  })
}

// Reads the lines that blame jobs and then pools, and tries leaving off each line and each member.
fn expect_blame(
  answer: CommandResult,
  sample: Sample,
  new: NewJob,
  avoided: [Int],
  joined: [JoinedPool],
) {
  lines = answer.stdout.lines()
  expect answer.exit_code == 1 and lines[0] == "No offset is safe. They're all ruled out by:"

  groups = lines[1..].filter_map(
    line => avoided.first_where(at => line == "  j{at}").map(at => List.filled(1, at))
  )
  var pools = List<JoinedPool>()
  for one in joined {
    names = lines.filter_map(line => line.strip_prefix("  {one.pool.name}: ")).first() else continue
    members = one.pool.members.filter(member => names.split_text(", ").has(member.name))
    pools.push(JoinedPool { ..one, pool: Pool { ..one.pool, members } })
  }

  expect lines[1 + groups.size..].map(line => "{line}") == pools.map(
    one => "  {one.pool.name}: {one.pool.members.map(member => member.name).join(", ")}"
  )
  expect sample.offsets_in_pools(new, groups, pools).is_empty()
  for at in 0..groups.size {
    expect not sample.offsets_in_pools(new, groups[..at] + groups[at + 1..], pools).is_empty()
  }

  for at, one in pools {
    expect not one.pool.members.is_empty()
    for index in 0..one.pool.members.size {
      var fewer = copy pools
      _ = fewer[at].pool.members.remove(index)
      expect not sample.offsets_in_pools(new, groups, fewer).is_empty()
    }
  }
}

test "place's whole output is the model's, when pools are joined" (seed: u64) with scenarios {
  var rng = random.new(seed), joined = List<JoinedPool>(), input = ""
  sample = Sample(edit rng)
  new = NewJob { period: pick_period(edit rng), duration: 1 + rng.below(3) }
  var command = "place - --every {new.period} --for {new.duration}"
  for at in 0..=rng.below(3) {
    pool = sample.pick_pool("p{at}", edit rng)
    load = 1 + rng.below(pool.capacity)
    input = pool_line(pool) + input
    command.add(if load == 1 { " --join p{at}" } else { " --join p{at}:{load}" })
    joined.push(JoinedPool { pool, load })
  }

  count = rng.below(3)
  avoided = List.filled_by(count, _ => rng.below(5))
  for at in avoided { command.add(" --avoid j{at}") }
  safe = sample.offsets_in_pools(new, avoided.map(at => List.filled(1, at)), joined)
  input.add(sample.file(edit rng))
  with_tool(() => {
    answer = run_command(command, input: input)
    if safe.is_empty() {
      expect_blame(answer, sample, new, avoided, joined)
    } else if safe.size == new.period {
      expect answer == printed(0, ["Every offset is safe."])
    } else {
      expect_offsets(answer, safe, new.period)
    }

    expect_pick(run_command("{command} --pick", input: input), answer, safe)
  })
}

test "it makes no difference how --avoid's names are split up" (seed: u64) with scenarios {
  var rng = random.new(seed)
  sample = Sample(edit rng)
  request = "place - --every {pick_period(edit rng)} --for {1 + rng.below(9)}"
  avoided = pick_avoided(edit rng) + pick_avoided(edit rng)
  var mixed = "j{avoided[0]}"
  for at in avoided[1..] {
    mixed.add(if rng.below(2) == 0 { ",j{at}" } else { " --avoid j{at}" })
  }

  input = sample.file(edit rng)
  with_tool(() => {
    separate = run_command("{request} --avoid {names_of(avoided, " --avoid ")}", input: input)
    expect separate.exit_code <= 1
    expect run_command("{request} --avoid {names_of(avoided, ",")}", input: input) == separate
    expect run_command("{request} --avoid {mixed}", input: input) == separate
  })
}
