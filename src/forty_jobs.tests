// Worked examples of both commands on a pool that stands for too many groups to split.
import server/scenarios { run_command }
import ./main { printed, with_tool }

const forty_jobs = """
  job j1 every 1h from 9m for 19m
  job j2 every 1d from 1h38m for 3h3m
  job j3 every 7d from 6d2h19m for 4h
  job j4 every 1h from 37m for 7m
  job j5 every 6h from 1h49m for 41m
  job j6 every 10m from 6m for 2m
  job j7 every 10m from 3m for 1m
  job j8 every 6h from 3h37m for 44m
  job j9 every 7d from 6d10h24m for 4h
  job j10 every 30m from 20m for 4m
  job j11 every 12h from 9h59m for 3h
  job j12 every 5m from 1m for 1m
  job j13 every 6h from 1h8m for 1h15m
  job j14 every 2h from 18m for 20m
  job j15 every 12h from 5h15m for 3h44m
  job j16 every 7d from 2d1h21m for 4h
  job j17 every 12h from 9h44m for 4h
  job j18 every 30m from 11m for 4m
  job j19 every 6h from 32m for 1h53m
  job j20 every 5m from 4m for 1m
  job j21 every 4h from 2h54m for 1h22m
  job j22 every 1d from 10h43m for 4h
  job j23 every 12h from 7h44m for 2h50m
  job j24 every 1h from 15m for 12m
  job j25 every 1d from 8h19m for 3h8m
  job j26 every 12h from 5h7m for 3h35m
  job j27 every 4h from 3h44m for 1h10m
  job j28 every 1d from 15h19m for 4h
  job j29 every 12h from 1h14m for 1h44m
  job j30 every 6h from 3h34m for 58m
  job j31 every 1d from 11h40m for 3h47m
  job j32 every 4h from 1h47m for 29m
  job j33 every 1d from 2h38m for 4h
  job j34 every 6h from 4h53m for 2h23m
  job j35 every 7d from 3d13h40m for 4h
  job j36 every 1d from 11h57m for 4h
  job j37 every 4h from 2h28m for 1h26m
  job j38 every 10m from 1m for 2m
  job j39 every 4h from 2h58m for 32m
  job j40 every 5m from 2m for 1m

  """

fn pool_of_forty(name: Str, capacity: Int) -> Text {
  "pool {name} holds {capacity}: {List.filled_by(40, at => "j{at + 1}").join(", ")}\n"
}

test "a pool of forty jobs is checked" with scenarios {
  with_tool(() => {
    input = forty_jobs + pool_of_forty("roomy", 14) + pool_of_forty("tight", 13)
    expect run_command("check -", input: input) == printed(1, [
      "roomy: clear forever",
      "tight: load 14 of 13 at second 30060 (8h21m), for at least 1m, from j1 + j5 + j10 + j12 + j13 + j14 + j15 + j19 + j23 + j24 + j25 + j26 + j27 + j38",
    ])
  })
}

test "a new job joins a pool of forty" with scenarios {
  with_tool(() => {
    input = forty_jobs + pool_of_forty("workers", 14)
    expect run_command("place - --every 1d --for 90m --join workers:4", input: input)
      == printed(0, [
        "Safe offsets in seconds, repeating every 86400 (1d):",
        "  0 to 2460 (0s to 41m)",
        "  15780 to 20460 (4h23m to 5h41m)",
        "  30420 to 31260 (8h27m to 8h41m)",
        "  57180 to 63540 (15h53m to 17h39m)",
        "  73440 to 78660 (20h24m to 21h51m)",
        "  84180 to 86399 (23h23m to 23h59m59s)",
      ])
  })
}
