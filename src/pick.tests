import random
import ./model { job }
import ./modular
import ./new_job { NewJob }
import ./schedule { Group }

// Picks from a cycle whose safe offsets are just these ranges, each from its first to its last.
fn pick_from(cycle: Int, ranges: [(Int, Int)]) -> Int {
  var constraints = List<Constraint>(), from = 0
  for (first, last) in ranges + [(cycle, cycle)] {
    if first > from {
      constraints.push(:group(Group { names: ["j{from}"], jobs: [job(cycle, from, first - from)] }))
    }

    from = last + 1
  }

  :possible(offsets) = placement.place(NewJob { period: cycle, duration: 1 }, constraints)
    else panic("the ranges are safe")
  best_offset(offsets)
}

test "the widest range's middle is rounded down to a minute" {
  expect pick_from(3600, [(2790, 3000)]) == 2880
  expect pick_from(3600, [(100, 300), (1000, 1201), (2000, 2200)]) == 1080
  expect pick_from(3600, [(60, 180)]) == 120
}

test "ranges at both ends of the cycle count as one" {
  expect pick_from(3600, [(0, 299), (1000, 1599), (3000, 3599)]) == 3420
  expect pick_from(3600, [(0, 599), (1000, 1599), (3300, 3599)]) == 120
  expect pick_from(3600, [(0, 300), (3300, 3599)]) == 0
  expect pick_from(3600, [(0, 299), (3300, 3599)]) == 3540
}

test "ranges that stop short of either end stay apart" {
  expect pick_from(3600, [(1, 499), (1000, 1599), (3100, 3599)]) == 1260
  expect pick_from(3600, [(0, 499), (1000, 1599), (3100, 3598)]) == 1260
}

test "the cycle comes off a middle before it's rounded" {
  expect pick_from(1000, [(0, 300), (900, 999)]) == 60
}

test "the earliest middle wins a tie" {
  expect pick_from(3600, [(600, 1200), (2400, 3000)]) == 900
  expect pick_from(3600, [(0, 480), (1200, 1800), (3480, 3599)]) == 180
  expect pick_from(3600, [(0, 120), (1200, 1800), (3120, 3599)]) == 1500
}

test "a minute that isn't safe gives way to the middle itself" {
  expect pick_from(900, [(90, 90)]) == 90
  expect pick_from(900, [(90, 110)]) == 100
  expect pick_from(900, [(61, 170)]) == 115
  expect pick_from(30, [(10, 19)]) == 14
  expect pick_from(3600, [(0, 5), (3570, 3599)]) == 3587
}

test "a minute in another range isn't used" { expect pick_from(900, [(60, 60), (90, 110)]) == 100 }

test "a minute is used only if it's no further from the middle than from the range's start" {
  expect pick_from(300, [(110, 150)]) == 120
  expect pick_from(300, [(111, 149)]) == 130
  expect pick_from(300, [(60, each(178, 179))]) == 119
}

test "a joined range's slack is counted across the cycle's end" {
  expect pick_from(3600, [(0, 30), (3590, 3599)]) == 0
  expect pick_from(3600, [(0, 31), (3591, 3599)]) == 11
}

test "a minute that's only in the range after the middle isn't used" {
  expect pick_from(60, [(0, 2), (30, 59)]) == 46
}

test "0 is picked if every offset is safe" { expect pick_from(3600, [(0, 3599)]) == 0 }

test "the longest cycle is picked from" {
  longest = modular.max_modulus
  expect pick_from(longest, [(0, longest - 3), (longest - 1, longest - 1)]) == longest / 2 - 20
}

// Every range is a multiple of `grain` wide, so that there are many ties.
test "picking agrees with the model" (seed: u64) {
  var rng = random.new(seed), ranges = List<(Int, Int)>(), safe = List<Int>()
  grain = [1, 7, 20, 45][rng.below(4)]
  var cycle = grain * rng.below(2)
  for _ in 0..=rng.below(5) {
    width = grain * (1 + rng.below(3))
    ranges.push((cycle, cycle + width - 1))
    for offset in cycle..cycle + width { safe.push(offset) }
    cycle += width + 1 + rng.below(40)
  }

  if rng.below(2) == 0 { cycle = ranges[ranges.size - 1].1 + 1 }
  expect pick_from(cycle, ranges) == model.picked_offset(safe, cycle)
}
