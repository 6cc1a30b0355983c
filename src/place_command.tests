// Worked examples of `collide place`.
import server/scenarios { run_command, write_file }
import ./main { blamed, databases, printed, refused, with_tool }

// The list of offsets

test "place lists the safe offsets" with scenarios {
  with_tool(() => {
    expect run_command("place ops.txt --every 1h --for 10m --avoid backup --avoid sync")
      == printed(0, [
        "Safe offsets in seconds, repeating every 3600 (1h):",
        "  2790 to 3000 (46m30s to 50m)",
      ])
    expect run_command("place ops.txt --every 1d --for 810 --avoid sync")
      == printed(0, ["Safe offsets in seconds, repeating every 900 (15m):", "  90 (1m30s)"])
  })
}

test "a range of one offset is listed among longer ones" with scenarios {
  with_tool(() => {
    input = "job a every 15m from 1m40s for 3m20s\njob b every 15m from 6m for 5m40s\n"
    expect run_command("place - --every 1d --for 1m", input: input) == printed(0, [
      "Safe offsets in seconds, repeating every 900 (15m):",
      "  0 to 40 (0s to 40s)",
      "  300 (5m)",
      "  700 to 899 (11m40s to 14m59s)",
    ])
  })
}

test "the shortest cycles aren't taken to mean that every offset is safe" with scenarios {
  with_tool(() => {
    input = "job a every 2 from 1 for 1\n"
    expect run_command("place - --every 2 --for 1", input: input)
      == printed(0, ["Safe offsets in seconds, repeating every 2 (2s):", "  0 (0s)"])
    expect run_command("place - --every 1 --for 1", input: input) == blamed(["a"])
  })
}

// --avoid, --avoid-together and --join

test "a list after --avoid means each job in it" with scenarios {
  with_tool(() => {
    request = "place ops.txt --every 1h --for 10m"
    expect run_command("{request} --avoid backup,compact") == blamed(["compact"])
    expect run_command("{request} --avoid backup,sync") == printed(0, [
      "Safe offsets in seconds, repeating every 3600 (1h):",
      "  2790 to 3000 (46m30s to 50m)",
    ])
  })
}

test "a group only rules out the times when all its jobs run" with scenarios {
  with_tool(() => {
    group = each("--join database", "--avoid-together backup,sync,report")
    expect run_command("place ops.txt --every 1h --for 10m {group}") == printed(0, [
      "Safe offsets in seconds, repeating every 3600 (1h):",
      "  90 to 300 (1m30s to 5m)",
      "  990 to 3000 (16m30s to 50m)",
    ])
    expect run_command("place ops.txt --every 1h --for 10m --join disk")
      == printed(0, ["Every offset is safe."])
  })
}

test "--avoid-together lets the new job overlap some of the jobs" with scenarios {
  with_tool(() => {
    request = "place ops.txt --every 1h --for 10m"
    expect run_command("{request} --avoid-together backup,sync") == printed(0, [
      "Safe offsets in seconds, repeating every 3600 (1h):",
      "  90 to 300 (1m30s to 5m)",
      "  990 to 1200 (16m30s to 20m)",
      "  1890 to 3000 (31m30s to 50m)",
    ])
    expect run_command("{request} --avoid-together backup,compact")
      == printed(0, ["Every offset is safe."])
    expect run_command("{request} --avoid-together sync") == run_command("{request} --avoid sync")
  })
}

test "--avoid and --join add up, in any order" with scenarios {
  with_tool(() => {
    options = each(
      "--avoid compact --join database --join keys",
      "--join keys --avoid compact --join database",
      "--join database --join keys --avoid compact --avoid compact",
    )
    expect run_command("place ops.txt --every 1d --for 10m {options}") == printed(0, [
      "Safe offsets in seconds, repeating every 86400 (1d):",
      "  1 to 6600 (1s to 1h50m)",
      "  7290 to 7500 (2h1m30s to 2h5m)",
      "  8190 to 10200 (2h16m30s to 2h50m)",
      "  14400 to 31800 (4h to 8h50m)",
      "  36000 to 53400 (10h to 14h50m)",
      "  57600 to 75000 (16h to 20h50m)",
      "  79200 to 85800 (22h to 23h50m)",
    ])
  })
}

test "all three options count when they're mixed, and other jobs don't" with scenarios {
  with_tool(() => {
    input = """
      job a every 60 from 0 for 5
      job b every 60 from 10 for 5
      job c every 60 from 20 for 10
      job d every 60 from 25 for 10
      job e every 60 from 40 for 10
      job f every 60 from 45 for 10
      job z every 60 from 55 for 5
      group g: e f

      """
    options = "--avoid a,b,a --avoid-together c,d --join g"
    expect run_command("place - --every 60 --for 2 {options}", input: input) == printed(0, [
      "Safe offsets in seconds, repeating every 60 (1m):",
      "  5 to 8 (5s to 8s)",
      "  15 to 23 (15s to 23s)",
      "  30 to 43 (30s to 43s)",
      "  50 to 58 (50s to 58s)",
    ])
  })
}

test "pools mix with the other options, and count only while the new job runs" with scenarios {
  with_tool(() => {
    input = """
      job a every 1m from 0 for 20s
      job b every 1m from 10s for 20s
      job c every 2m from 1m25s for 10s
      job d every 1m from 40s for 3s
      job e every 1m from 50s for 4s
      job f every 1m from 52s for 4s
      pool cpu holds 5: a 3, b 3, c
      pool net holds 2: e, f

      """
    request = "place - --every 60 --for 4 --join cpu:2 --avoid d --join net"
    expect run_command(request, input: input) == printed(0, [
      "Safe offsets in seconds, repeating every 60 (1m):",
      "  0 to 6 (0s to 6s)",
      "  20 to 21 (20s to 21s)",
      "  30 to 36 (30s to 36s)",
      "  43 to 48 (43s to 48s)",
      "  54 to 59 (54s to 59s)",
    ])
  })
}

test "a new job joins a pool whose members drift" with scenarios {
  with_tool(() => {
    input = """
      job rotate every 1d from 0s for 2m
      job renew every 1d1s from 1s for 1s
      job poll every 10m from 1m for 2m
      job mail every 1h from 1m40s for 5m
      pool p holds 6: rotate 2, renew 1, poll 2, mail 1

      """
    expect run_command("place - --every 1h --for 30 --join p:3", input: input) == printed(0, [
      "Safe offsets in seconds, repeating every 3600 (1h):",
      "  0 to 30 (0s to 30s)",
      "  180 to 3599 (3m to 59m59s)",
    ])
  })
}

test "with no options, place avoids every job, however much the pools hold" with scenarios {
  with_tool(() => {
    expect run_command("place - --every 1h --for 10m", input: databases) == blamed(["compact"])
  })
}

// Who is blamed

test "place names the jobs that rule out every offset" with scenarios {
  with_tool(() => {
    expect run_command("place ops.txt --every 1h --for 10m") == blamed(["compact"])
    expect run_command("place ops.txt --every 1h1s --for 1 --join disk --join keys")
      == blamed(["rotate + renew"])
    expect run_command(
      "place - --every 4 --for 1",
      input: "job a every 2 from 0 for 1\njob b every 2 from 1 for 1\n",
    ) == blamed(["a", "b"])
  })
}

const staggered = "job a every 20 from 0 for 12\njob b every 20 from 4 for 12\n"

test "the jobs in a list after --avoid are blamed on a line each" with scenarios {
  with_tool(() => {
    names = each("a,b", "a,b,a,b")
    expect run_command("place - --every 20 --for 6 --avoid {names}", input: staggered)
      == blamed(["a", "b"])
  })
}

test "--avoid-together is blamed on one line, in its turn" with scenarios {
  with_tool(() => {
    expect run_command("place - --every 20 --for 13 --avoid-together a,b", input: staggered)
      == blamed(["a + b"])

    input = staggered + "job c every 20 from 12 for 12\n"
    expect run_command("place - --every 20 --for 1 --avoid-together a,b --avoid c", input: input)
      == blamed(["a + b", "c"])
    expect run_command("place - --every 20 --for 1 --avoid c --avoid-together a,b", input: input)
      == blamed(["c", "a + b"])
  })
}

test "an --avoid and a --join may only rule everything out together" with scenarios {
  with_tool(() => {
    request = "place ops.txt --every 2h --for 59m"
    expect run_command("{request} {each("--avoid compact", "--join database")}").exit_code == 0
    expect run_command("{request} --avoid compact --join disk --join database")
      == blamed(["compact", "backup + sync + report"])
  })
}

test "a pool is blamed after the others, with only the members that it takes" with scenarios {
  with_tool(() => {
    input = """
      job a every 1m from 0 for 25s
      job b every 1m from 5s for 30s
      job c every 1m from 20s for 20s
      job idle every 1m from 10s for 2s
      job d every 1m from 50s for 5s
      pool cpu holds 4: c 2, idle, a 2, b 2

      """
    expect run_command("place - --every 60 --for 16 --join cpu --avoid d", input: input)
      == blamed(["d", "cpu: c, a, b"])
  })
}

test "pools are blamed in the order joined" with scenarios {
  with_tool(() => {
    input = "job a every 8 from 0 for 2\njob b every 4 from 2 for 2\njob c every 8 from 4 for 2\n"
      + "pool p holds 1: c, a\npool q holds 1: b\npool spare holds 1: b\n"
    request = "place - --every 8 --for 1"
    expect run_command("{request} --join p --join q --join spare", input: input)
      == blamed(["p: c, a", "q: b"])
    expect run_command("{request} --join q --join p", input: input) == blamed(["q: b", "p: c, a"])
  })
}

test "jobs and groups are blamed with the shortest cycle first, and then pools" with scenarios {
  with_tool(() => {
    input = """
      job slow every 2m from 0s for 10s
      job x every 1m from 10s for 15s
      job y every 1m from 5s for 15s
      job fast every 30s from 20s for 10s
      job u every 2m from 30s for 20s
      job v every 2m from 1m for 10s
      job w every 2m from 1m30s for 20s
      group g: y x
      pool p holds 1: w, u
      pool q holds 2: v 2

      """
    options = "--join q --avoid slow --join p --join g --avoid fast"
    expect run_command("place - --every 2m --for 1 {options}", input: input)
      == blamed(["fast", "y + x", "slow", "q: v", "p: w, u"])
  })
}

// --pick

const four_jobs = """
  job backup every 1d from 2h for 45m
  job compact every 6h from 3h for 1h
  job sync every 15m from 0s for 1m30s
  job report every 7d from 1d2h for 20m

  """

test "--pick prints one offset in place of the list" with scenarios {
  with_tool(() => {
    expect run_command("place - --every 1h --for 10m --avoid backup,sync --pick", input: four_jobs)
      == printed(0, ["Start at second 2880 (48m)."])
    expect run_command(
      "place - --every 1d --for 30m --join db:3 --avoid compact --pick",
      input: four_jobs + "pool db holds 10: backup 6, sync, report 4\n",
    ) == printed(0, ["Start at second 22500 (6h15m)."])

    input = """
      job poll every 1h from 0s for 5m
      job flush every 1h from 15m for 5m
      job index every 1h from 50m for 2m10s

      """
    expect run_command("place - --every 1d --for 3m --pick", input: input)
      == printed(0, ["Start at second 1980 (33m)."])
  })
}

test "--pick joins the ranges around midnight, and takes the earliest of a tie" with scenarios {
  with_tool(() => {
    expect run_command(
      "place - --every 1d --for 30m --pick",
      input: "job export every 1d from 10h for 1h\njob vacuum every 1d from 19h for 1h\n",
    ) == printed(0, ["Start at second 9900 (2h45m)."])
    expect run_command(
      "place - --every 1d --for 1h --pick",
      input: "job morning every 1d from 8h for 1h\njob evening every 1d from 20h for 1h\n",
    ) == printed(0, ["Start at second 7200 (2h)."])
  })
}

test "--pick doesn't round an offset into a collision" with scenarios {
  with_tool(() => {
    expect run_command("place ops.txt --every 1d --for 810 --avoid sync --pick")
      == printed(0, ["Start at second 90 (1m30s)."])
  })
}

test "--pick doesn't round an offset to where it has no slack" with scenarios {
  with_tool(() => {
    request = "place - --every 5m --for 10 --pick"
    input = "job a every 5m from 165 for 195\njob b every 5m from 70 for 10\n"
    expect run_command(request, input: input) == printed(0, ["Start at second 117 (1m57s)."])
    expect run_command(request, input: "job a every 5m from 188 for 172\n")
      == printed(0, ["Start at second 119 (1m59s)."])

    noted = "#Busy most of the time, see note#4\njob a every 5m from 160 for 250 #was a#1\n"
    expect run_command(request, input: noted) == printed(0, ["Start at second 120 (2m)."])
  })
}

test "--pick gives 0 if every offset is safe, and the blame if none is" with scenarios {
  with_tool(() => {
    request = "place - --every 1h --for 10m"
    expect run_command("{request} --avoid-together backup,compact --pick", input: four_jobs)
      == printed(0, ["Start at second 0 (0s)."])
    expect run_command("{request} --pick", input: four_jobs) == blamed(["compact"])
  })
}

// Refusals

test "place refuses a bad request" with scenarios {
  with_tool(() => {
    expect run_command("place ops.txt --every 1h --for 1 --avoid sync,x")
      == refused("there's no job named 'x'")
    expect run_command("place ops.txt --every 1h --for 1 --join x")
      == refused("there's no group or pool named 'x'")
    expect run_command("place ops.txt --every 0 --for 1")
      == refused("--every '0' has to be at least one second")
    expect run_command("place - --every 1h --for 1", input: "")
      == refused("the schedule has no jobs to avoid")
    expect run_command("place ops.txt --every 1h").exit_code == 2
  })
}

test "place refuses a bad list of jobs" with scenarios {
  with_tool(() => {
    request = "place ops.txt --every 1h --for 10m"
    option = each("--avoid", "--avoid-together")
    expect run_command("{request} {option} backup,nope") == refused("there's no job named 'nope'")
    expect run_command("{request} {option} {each("''", ",", "backup,", ",sync", "backup,,sync")}")
      == refused("there's no job named ''")
    expect run_command("{request} --avoid-together backup,sync,backup")
      == refused("'backup' is named twice")
  })
}

test "place refuses a bad --join" with scenarios {
  with_tool(() => {
    write_file("s.txt", databases)
    request = "place s.txt --every 1h --for 10m"
    expect run_command("{request} --join db:10").exit_code == 1
    expect run_command("{request} --join db:11")
      == refused("the pool 'db' holds 10, so it can't take a load of 11")
    expect run_command("{request} --join disk:1")
      == refused("'disk' is a group, so it takes no load")
    expect run_command("{request} --join db:2 --join net --join {each("db", "db:2")}")
      == refused("the pool 'db' is joined twice")
    expect run_command("{request} --join disk --join disk") == printed(0, ["Every offset is safe."])
    expect run_command("{request} --join x:1") == refused("there's no group or pool named 'x'")

    bad = each("", "0", "-1", "x", "1:1", "1000000001")
    expect run_command("{request} --join db:{bad}")
      == refused("--join db: the load '{bad}' isn't a whole number from 1 to 1000000000")
  })
}

test "--pick takes no value, and check refuses it" with scenarios {
  with_tool(() => {
    expect run_command("place --pick ops.txt --every 1h --for 10m --avoid backup,sync")
      == printed(0, ["Start at second 2880 (48m)."])

    answer = run_command(
      each("check ops.txt --pick", "place ops.txt --every 1h --for 10m --avoid sync --pick=true")
    )
    expect answer.exit_code == 2 and answer.stdout == "" and answer.stderr.contains("--pick")
  })
}
