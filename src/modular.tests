test "first_hit agrees with walking, on every small circle" {
  for modulus in 1..=14 {
    for start in 0..modulus {
      for stride in 0..modulus {
        walk = List.filled_by(2 * modulus, count => (start + count * stride) % modulus)
        for width in 1..=modulus + 1 {
          expect first_hit(start, stride, modulus, width) == walk.find_where(at => at < width)
        }
      }
    }
  }
}

test "first_hit doesn't walk the largest circle" {
  expect first_hit(1, 1, max_modulus, 1) == max_modulus - 1
  expect first_hit(max_modulus - 1, max_modulus - 1, max_modulus, 5) == max_modulus - 5
  expect first_hit(1, 2, max_modulus, 1) is none
}

test "a remainder is never negative" {
  expect remainder(Integer.from_int(-1), 7) == 6
  expect remainder(Integer.from_int(10).pow(30).add_int(4), 1000) == 4
}

test "the least common multiple counts a shared factor once" {
  expect lcm(Integer.from_int(12), 18) == Integer.from_int(36)
  expect lcm(Integer.from_int(max_modulus), max_modulus - 1)
    == Integer.from_int(max_modulus).mul_int(max_modulus - 1)
}
