import random
import ./loads { Pool }
import ./model { SmallGroup, SmallJob, job, pool_of }
import ./schedule { Group }
import ./timing { Timing }

fn group(label: Str, jobs: [Timing]) -> Constraint { :group(Group { names: [label], jobs }) }

// The pool's members may take its whole capacity, and the new job's load comes on top.
fn beside(pool: Pool) -> Constraint { :pool(model.enlarged_for(2, pool)) }

fn runs(offsets: SafeOffsets) -> List<(Int, Int)> {
  var found = List<(Int, Int)>(), from = 0
  while offsets.next(from) is some(run) {
    found.push((run.start, run.end))
    from = run.end
  }

  found
}

fn culprit_names(new: NewJob, constraints: [Constraint]) -> List<Text> {
  :ruled_out_by(culprits) = place(new, constraints) else return []
  culprits.flat_map(culprit => match culprit {
    :group(one) => one.names
    :pool(joined) => joined.pool.members.map(member => member.name)
  })
}

fn model_offsets(new: NewJob, constraints: [Constraint]) -> List<Int> {
  List.filled_by(new.period, offset => offset).filter(offset => {
    constraints.all(constraint => match constraint {
      :group(one) => model.is_safe(one.jobs, new.period, offset, new.duration)
      :pool(joined) => model.fits_in(joined, job(new.period, offset, new.duration))
    })
  })
}

fn expect_model(new: NewJob, constraints: [Constraint]) {
  match place(new, constraints) {
    :possible(offsets) => {
      found = runs(offsets)
      listed = List.filled_by(new.period, offset => offset).filter(offset => {
        found.any(((start, end)) => start <= offset % offsets.cycle < end)
      })

      expect not listed.is_empty() and listed == model_offsets(new, constraints)
      expect new.period % offsets.cycle == 0
      for at in 1..found.size { expect found[at - 1].1 < found[at].0 }
    }
    :ruled_out_by(culprits) => {
      expect model_offsets(new, culprits).is_empty()
      for at in 0..culprits.size {
        others = culprits[..at] + culprits[at + 1..]
        expect not model_offsets(new, others).is_empty()
        :pool(joined) = culprits[at] else continue
        for member in joined.pool.members {
          var smaller = copy joined
          smaller.pool.members.retain(other => other != member)
          expect not model_offsets(new, others + [:pool(smaller)]).is_empty()
        }
      }
    }
  }
}

type FewGroups = List<SmallGroup> where it.size <= 4

test "placing agrees with the model" (small: SmallJob, groups: FewGroups) {
  new = NewJob { period: small.period, duration: small.duration }
  expect_model(new, groups.map(one => group("", model.timings(one))))
}

// Unrelated periods nearly always rule everything out, so these share their factors.
test "placing agrees with the model when periods are related" (seed: u64) {
  var rng = random.new(seed), groups = List<Constraint>()
  periods = [4, 6, 8, 12, 18, 24, 36, 60]
  for _ in 0..=rng.below(5) {
    jobs = List.filled_by(
      1 + rng.below(3),
      _ => job(periods[rng.below(8)], rng.below(40), 1 + rng.below(5)),
    )
    groups.push(group("", jobs))
  }

  expect_model(NewJob { period: periods[rng.below(8)], duration: 1 + rng.below(3) }, groups)
}

test "a gap of just the right length is used" {
  groups = [group("a", [job(60, 0, 20)]), group("b", [job(60, 30, 30)])]
  :possible(offsets) =
    place(NewJob { period: 60, duration: 10 }, groups) else panic("there's a gap")
  expect runs(offsets) == [(20, 21)]
  expect culprit_names(NewJob { period: 60, duration: 11 }, groups) == ["a", "b"]
}

test "a bystander isn't named, and its long cycle isn't walked" {
  longest = modular.max_modulus
  groups = [
    group("rare", [job(longest, 7, 1)]),
    group("even", [job(2, 0, 1)]),
    group("odd", [job(2, 1, 1)]),
  ]
  expect culprit_names(NewJob { period: longest, duration: 1 }, groups) == ["even", "odd"]
}

test "placing agrees with the model for a mix of pools and groups" (seed: u64) {
  var rng = random.new(seed), constraints = List<Constraint>()
  for _ in 0..=rng.below(3) {
    constraints.push(
      if rng.below(3) == 0 {
        group("", [job(12 * (1 + rng.below(2)), rng.below(24), 1 + rng.below(6))])
      } else {
        beside(model.random_pool(edit rng))
      }
    )
  }

  expect_model(NewJob { period: 12 * (1 + rng.below(2)), duration: 1 + rng.below(3) }, constraints)
}

test "a pool is cut down to the members that it takes" {
  members = [(job(60, 20, 20), 2), (job(60, 10, 2), 1), (job(60, 0, 25), 2), (job(60, 5, 30), 2)]
  constraints = [beside(pool_of(3, members)), group("d", [job(60, 50, 5)])]
  expect culprit_names(NewJob { period: 60, duration: 16 }, constraints) == ["d", "j0", "j2", "j3"]
}

test "a pool's bystander isn't named, and its long cycle isn't walked" {
  longest = modular.max_modulus
  members = [(job(2, 0, 1), 1), (job(longest, 7, 1), 1), (job(2, 1, 1), 1)]
  expect culprit_names(NewJob { period: longest, duration: 1 }, [beside(pool_of(0, members))])
    == ["j0", "j2"]
}

test "a small pool with a long cycle leaves what its groups do" {
  longest = modular.max_modulus
  members = [(job(2, 0, 1), 1), (job(longest, 0, 4), 2), (job(longest, 2, 6), 2)]
  :possible(offsets) = place(NewJob { period: longest, duration: 1 }, [beside(pool_of(3, members))])
    else panic("the pool is seldom full")
  expect runs(offsets) == [(0, 2), (4, longest)]
}
