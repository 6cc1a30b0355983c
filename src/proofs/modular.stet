part of modular

// The quotient that goes with `mod`.
pub spec fn div(n: Int, modulus: Int) -> Int {
  opaque
  if modulus > 0 { n.floor_div(modulus) } else { 0 }
}

pub proof fn div_and_mod(n: Int, modulus: Int) {
  require modulus > 0
  claim n == div(n, modulus) * modulus + mod(n, modulus)
  claim (div(n, modulus) >= 0) == (n >= 0)
}

pub proof fn mod_is(n: Int, modulus: Int, quotient: Int, rest: Int) {
  require 0 <= rest < modulus, n == quotient * modulus + rest
  claim mod(n, modulus) == rest and div(n, modulus) == quotient

  div_and_mod(n, modulus)
}

pub proof fn add_multiple(n: Int, times: Int, modulus: Int) {
  require modulus > 0
  claim mod(n + times * modulus, modulus) == mod(n, modulus)

  div_and_mod(n, modulus)
  mod_is(n + times * modulus, modulus, div(n, modulus) + times, mod(n, modulus))
}

// Only the remainders of a walk's start and stride matter.
pub proof fn reduce_walk(start: Int, stride: Int, modulus: Int, count: Int) {
  require modulus > 0
  claim position(mod(start, modulus), mod(stride, modulus), modulus, count)
    == mod(start + count * stride, modulus)

  div_and_mod(start, modulus)
  div_and_mod(stride, modulus)
  multiply_both_sides(stride, div(stride, modulus) * modulus + mod(stride, modulus), count)
  add_multiple(
    mod(start, modulus) + count * mod(stride, modulus),
    div(start, modulus) + count * div(stride, modulus),
    modulus,
  )
}

proof fn hit_is_in_a_hit_lap(start: Int, stride: Int, modulus: Int, width: Int, count: Int) {
  require 1 <= width <= start < modulus, 0 < stride < modulus, 0 <= count < modulus
  require position(start, stride, modulus, count) < width

  spec lap = div(start + count * stride, modulus) - 1
  spec reach = modulus - start + width - 1
  claim 0 <= lap < stride and start + count * stride >= (lap + 1) * modulus
  claim position(reach % stride, modulus % stride, stride, lap) < width

  div_and_mod(start + count * stride, modulus)
  mul_monotonic(count, modulus, stride)
  reduce_walk(reach, modulus, stride, lap)
  spec slack = width - 1 - position(start, stride, modulus, count)
  add_multiple(slack, count, stride)
  prove mod(slack, stride) < width
  prove mod(reach, stride) == reach % stride and mod(modulus, stride) == modulus % stride
}

proof fn hit_lap_has_a_hit(
  start: Int,
  stride: Int,
  modulus: Int,
  width: Int,
  lap: Int,
  count: Int,
) {
  spec reach = modulus - start + width - 1
  spec distance = (lap + 1) * modulus - start

  require 1 <= width <= start < modulus, 0 <= lap < stride < modulus
  require position(reach % stride, modulus % stride, stride, lap) < width
  require count == (distance + stride - 1) / stride

  claim 0 <= count < modulus and position(start, stride, modulus, count) < width
  claim every fewer in 0..count { fewer * stride < distance }

  spec landing = count * stride - distance
  prove 0 <= landing < stride
  prove mod(reach, stride) == reach % stride and mod(modulus, stride) == modulus % stride
  reduce_walk(reach, modulus, stride, lap)
  if landing >= width {
    mod_is(reach + lap * modulus, stride, count - 1, stride + width - 1 - landing)
  }

  mod_is(start + count * stride, modulus, lap + 1, landing)
  mul_monotonic(lap + 1, stride, modulus)
  if count >= modulus { mul_monotonic(modulus, count, stride) }
}

pub proof fn add_multiple_of_multiple(n: Int, multiple: Int, times: Int, modulus: Int) {
  require modulus > 0, mod(multiple, modulus) == 0
  claim mod(n + times * multiple, modulus) == mod(n, modulus)

  div_and_mod(multiple, modulus)
  multiply_both_sides(multiple, div(multiple, modulus) * modulus, times)
  add_multiple(n, times * div(multiple, modulus), modulus)
}

pub proof fn mod_by_divisor(n: Int, modulus: Int, divisor: Int) {
  require modulus > 0, divisor > 0, mod(modulus, divisor) == 0
  claim mod(n, divisor) <= mod(n, modulus)

  div_and_mod(n, modulus)
  add_multiple_of_multiple(mod(n, modulus), modulus, div(n, modulus), divisor)
}

// Bézout's coefficients: `x * a + y * b` divides both `a` and `b`.
pub spec fn bezout(a: Int, b: Int) -> (Int, Int) {
  opaque

  decreases max(b, 0)

  if b <= 0 { return (1, 0) }
  (x, y) = bezout(b, mod(a, b))
  (y, x - div(a, b) * y)
}

proof fn bezout_divides(a: Int, b: Int) {
  require b > 0 or (b == 0 and a > 0)
  decreases b

  spec divisor = bezout(a, b).0 * a + bezout(a, b).1 * b
  claim divisor > 0 and mod(a, divisor) == 0 and mod(b, divisor) == 0

  unfold bezout(a, b)
  if b == 0 {
    mod_is(a, a, 1, 0)
  } else {
    spec (x, y) = bezout(b, mod(a, b))
    bezout_divides(b, mod(a, b))
    div_and_mod(a, b)
    multiply_both_sides(a, div(a, b) * b + mod(a, b), y)
    prove divisor == x * b + y * mod(a, b)
    add_multiple_of_multiple(mod(a, b), b, div(a, b), divisor)
  }
}

proof fn divisor_is_no_larger(divisor: Int, n: Int) {
  require divisor > 0, n > 0, n % divisor == 0
  claim divisor <= n
}

proof fn gcd_of_remainder(n: Int, modulus: Modulus, shared: Int) {
  require shared > 0, modulus % shared == 0, mod(n, modulus) % shared == 0
  require every d: Int {
    if d > 0 and mod(n, modulus) % d == 0 and modulus % d == 0 { shared % d == 0 }
  }

  claim is_gcd(shared, n, modulus)

  spec (x, y) = bezout(n, modulus)
  spec divisor = x * n + y * modulus
  bezout_divides(n, modulus)
  div_and_mod(n, modulus)
  add_multiple_of_multiple(mod(n, modulus), modulus, div(n, modulus), divisor)
  prove divisor <= modulus and mod(n, modulus) % divisor == 0 and modulus % divisor == 0
  prove shared % divisor == 0
  divisor_is_no_larger(divisor, shared)
  add_multiple_of_multiple(mod(n, modulus), modulus, div(n, modulus), shared)
  add_multiple_of_multiple(0, n, x, shared)
  add_multiple_of_multiple(x * n, modulus, y, shared)
}

proof fn cycle_closes(n: Int, modulus: Int, shared: Int) {
  require modulus >= 1, shared >= 1, modulus % shared == 0, mod(n, modulus) % shared == 0

  spec cycle = modulus / shared
  claim 1 <= cycle <= modulus and mod(n * cycle, modulus) == 0

  div_and_mod(n, modulus)
  spec times = mod(n, modulus) / shared
  multiply_both_sides(n, div(n, modulus) * modulus + times * shared, cycle)
  multiply_both_sides(cycle * shared, modulus, times)
  mod_is(n * cycle, modulus, div(n, modulus) * cycle + times, 0)
}
