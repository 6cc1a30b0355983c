// Worked examples of `collide check`.
import clock { FakeClock }
import server/scenarios { CommandResult, run_command }
import ./main { databases, printed, with_tool }
import ./model
import ./schedule { Group }
import ./timing { Timing }

// Groups

test "check reports each group" with scenarios {
  with_tool(() => {
    expect run_command("check ops.txt") == printed(1, [
      "disk: clear forever",
      "database: backup + sync + report collide at second 93600 (1d2h), for 1m30s",
      "keys: rotate + renew collide at second 7464960000 (236y260d), for 1s",
    ])
    expect run_command(
      "check -",
      input: "job a every 1 from 0 for 1\njob b every 2 from 5 for 3\ngroup g: a b\n",
    ) == printed(1, ["g: a + b collide at second 5 (5s), and never stop"])
  })
}

test "check exits with 1 if any group collides, wherever it's listed" with scenarios {
  with_tool(() => {
    var input =
      "job a every 2 from 0 for 1\njob b every 2 from 1 for 1\njob c every 3 from 1 for 1\n"
    var stdout = ""
    collisions = [each(false, true), each(false, true), each(false, true)]
    for at, collides in collisions {
      input.add(if collides { "group g{at}: a c\n" } else { "group g{at}: a b\n" })
      verdict = if collides { "a + c collide at second 4 (4s), for 1s" } else { "clear forever" }
      stdout.add("g{at}: {verdict}\n")
    }

    expect run_command(each("check -", "check - --within 5"), input: input)
      == CommandResult { exit_code: if collisions.has(true) { 1 } else { 0 }, stdout }
  })
}

test "a collision that's too far away for 128 bits is printed in full" with scenarios {
  with_tool(() => {
    input = """
      job a every 1000000000000000000 from 5 for 2
      job b every 999999999999999999 from 7 for 1
      job c every 999999999999999989 from 0 for 3
      group g: a b c

      """
    expect run_command("check -", input: input) == printed(1, [
      "g: a + b + c collide at second 36363636363636362963636363636363639000000000000000005"
        + " (1153083344864166760642959273096259481227803145y223d3h33m25s), for 1s",
    ])
  })
}

// Pools

test "pools and groups get a line each, in the file's order" with scenarios {
  with_tool(() => {
    expect run_command("check -", input: databases) == printed(1, [
      "db: load 11 of 10 at second 93600 (1d2h), for at least 1m30s, from backup + sync + report",
      "disk: clear forever",
      "net: clear forever",
    ])
  })
}

test "an overload names all that's running, and how long those runs keep it up" with scenarios {
  with_tool(() => {
    input = """
      job a every 1m from 0 for 30s
      job b every 1m from 10s for 40s
      job c every 1m from 10s for 15s
      job blip every 1m from 10s for 1s
      job late every 5s from 1h for 2s
      job next every 1m from 30s for 30s
      job daemon every 10s from 0 for 25s
      job agent every 20s from 7s for 20s
      pool many holds 2: late, blip, c, b, a
      pool handover holds 1: a, next
      pool once holds 3: daemon 2, a
      pool stuck holds 3: daemon 2, agent 2, a
      pool relay holds 2: daemon 2, a, next
      pool small holds 4: late 5

      """
    expect run_command("check -", input: input) == printed(1, [
      "many: load 4 of 2 at second 10 (10s), for at least 15s, from blip + c + b + a",
      "handover: clear forever",
      "once: clear forever",
      "stuck: load 5 of 3 at second 7 (7s), forever, from daemon + agent + a",
      "relay: load 3 of 2 at second 0 (0s), for at least 30s, from daemon + a",
      "small: load 5 of 4 at second 3600 (1h), for at least 2s, from late",
    ])
  })
}

// Long searches, and --within

test "check --within leaves out later collisions" with scenarios {
  with_tool(() => {
    expect run_command("check ops.txt --within 26h") == printed(0, [
      "disk: clear forever",
      "database: clear for the first 1d2h",
      "keys: clear for the first 1d2h",
    ])
  })
}

test "a group that's clear only within the horizon doesn't hide an earlier one" with scenarios {
  with_tool(() => {
    expect run_command("check ops.txt --within 100y") == printed(1, [
      "disk: clear forever",
      "database: backup + sync + report collide at second 93600 (1d2h), for 1m30s",
      "keys: clear for the first 100y",
    ])
  })
}

test "the last --within counts, and leaves out its own second" with scenarios {
  with_tool(() => {
    input = """
      job a every 3m from 2m for 1s
      job b every 5m from 3m for 1s
      job c every 7m from 2m for 1s
      group g: a b c
      pool p holds 2: a, b, c

      """
    expect run_command("check - --within 1y --within 23m", input: input)
      == printed(0, ["g: clear for the first 23m", "p: clear for the first 23m"])
  })
}

test "a small pool's overload is found a million years away, up to the horizon" with scenarios {
  with_tool(() => {
    input = """
      job p every 1d from 0 for 1s
      job q every 1d1s from 1s for 1s
      job r every 1d3h46m43s from 5s for 2s
      job s every 1d3h46m59s from 1m10s for 3s
      job u every 1d3h46m31s from 15m for 2s
      pool far holds 2: p, q, r, s, u
      pool later holds 2: p, q, r

      """
    expect run_command("check - --within 298460020032000", input: input) == printed(1, [
      "far: load 3 of 2 at second 31127306291180 (987040y148d17h46m20s), for at least 1s, from q + r + u",
      "later: clear for the first 9464105y55d",
    ])
  })
}

test "a slow search says once how far it's clear" with Clock = FakeClock { step: 2000 } {
  jobs: List<Timing> = [model.job(86_400, 0, 1), model.job(86_401, 1, 1)]
  limit = each(
    Limit.group(Group { names: ["rotate", "renew"], jobs }),
    Limit.pool(model.pool_of(1, jobs.map(job => (job, 1)))),
  )
  Stderr.write.answer_next(:done)
  expect search("keys", limit, none) is :conflict_at(_)
  expect Stderr.write.calls.size == 1

  note = Stderr.write.calls[0].args.bytes.utf8_lossy()
  time = note.words().get(10) else panic("the note has no time")
  expect note
    == "collide: still searching keys, which is clear for the first {time}"
      + " (--within sets where to stop)\n"
  expect 0 < seconds.parse(time) <= 86_400 * 86_400
}
