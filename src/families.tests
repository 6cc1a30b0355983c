import random
import ./model { job }

test "a pair that drifts past the rest folds away" {
  round: List<Timing> = [job(60, 0, 5), job(60, 2, 5)]
  expect fold(round + [job(101, 0, 9), job(each(101, 202), 3, 9)], 60) == round
}

test "a family keeps the factor that it shares, with just the seconds at which it overlaps" {
  expect fold([job(7 * 60, 100, 200), job(7 * 60, 290, 200)], 60) == [job(60, 50, 10)]
}

test "long runs may overlap at both ends" {
  halves = [job(7 * 60, 10, 225), job(7 * 60, 230, 205)]
  expect fold(halves, 60) == [job(60, 50, 25), job(60, 10, 45)]
}

test "a family that never overlaps settles it" {
  expect fold([job(60, 0, 5), job(101, 0, 9), job(101, 9, 9)], 60) is none
}

test "a family that runs too often in its cycle is left as it is" {
  longest = modular.max_modulus
  jobs: List<Timing> = [job(2, 0, 1), job(longest, 0, 9), job(longest, 3, 9), job(2 * 1009, 0, 9)]
  expect fold(jobs, longest) == jobs
}

// Most of these share a factor of 5 or 7 with some of the others.
const periods = [4, 5, 6, 7, 7, 10, 12, 14, 15, 21, 28]

fn random_jobs(edit rng: random.Rng) -> List<Timing> {
  count = 1 + rng.below(6)
  List.filled_by(count, _ => {
    period = periods[rng.below(periods.size)]
    job(period, rng.below(40), 1 + rng.below(period))
  })
}

test "a new job can't tell the folded jobs from the real ones" (seed: u64) {
  var rng = random.new(seed)
  jobs = random_jobs(edit rng)
  period = [1, 2, 4, 6, 12, 14][rng.below(6)]
  folded = fold(jobs, period)
  for offset in 0..period {
    expect model.is_safe(jobs, period, offset, 1)
      == (folded.map(core => model.is_safe(core, period, offset, 1)) else true)
  }
}

test "a pair is merged into the one job that it amounts to" {
  expect merge([job(101, 95, 30), job(60, 0, 5), job(101, 5, 30)])
    == [job(60, 0, 5), job(101, 5, 19)]
}

test "merged jobs overlap at just the same seconds" (seed: u64) {
  var rng = random.new(seed)
  jobs = random_jobs(edit rng)
  merged = merge(jobs)
  for time in 420..2 * 420 {
    expect model.are_all_running(merged, time) == model.are_all_running(jobs, time)
  }
}
