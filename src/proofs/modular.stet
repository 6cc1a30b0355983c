part of modular

// The quotient that goes with `mod`.
pub spec fn div(n: Int, modulus: Int) -> Int {
  opaque
  if modulus > 0 { n.floor_div(modulus) } else { 0 }
}

pub proof fn div_and_mod(n: Int, modulus: Int) {
  require modulus > 0
  claim n == div(n, modulus) * modulus + mod(n, modulus)
  claim (div(n, modulus) >= 0) == (n >= 0)
}

pub proof fn mod_is(n: Int, modulus: Int, quotient: Int, rest: Int) {
  require 0 <= rest < modulus, n == quotient * modulus + rest
  claim mod(n, modulus) == rest and div(n, modulus) == quotient
}

pub proof fn add_multiple(n: Int, times: Int, modulus: Int) {
  require modulus > 0
  claim mod(n + times * modulus, modulus) == mod(n, modulus)
}

// Only the remainders of a walk's start and stride matter.
pub proof fn reduce_walk(start: Int, stride: Int, modulus: Int, count: Int) {
  require modulus > 0
  claim position(mod(start, modulus), mod(stride, modulus), modulus, count)
    == mod(start + count * stride, modulus)

  add_multiple(
    mod(start, modulus) + count * mod(stride, modulus),
    div(start, modulus) + count * div(stride, modulus),
    modulus,
  )
}

proof fn hit_is_in_a_hit_lap(start: Int, stride: Int, modulus: Int, width: Int, count: Int) {
  require 1 <= width <= start < modulus, 0 < stride < modulus, 0 <= count < modulus
  require position(start, stride, modulus, count) < width

  spec lap = div(start + count * stride, modulus) - 1
  spec reach = modulus - start + width - 1
  claim 0 <= lap < stride and start + count * stride >= (lap + 1) * modulus
  claim position(reach % stride, modulus % stride, stride, lap) < width

  div_and_mod(start + count * stride, modulus)
  reduce_walk(reach, modulus, stride, lap)
}

proof fn hit_lap_has_a_hit(
  start: Int,
  stride: Int,
  modulus: Int,
  width: Int,
  lap: Int,
  count: Int,
) {
  spec reach = modulus - start + width - 1
  spec distance = (lap + 1) * modulus - start

  require 1 <= width <= start < modulus, 0 <= lap < stride < modulus
  require position(reach % stride, modulus % stride, stride, lap) < width
  require count == (distance + stride - 1) / stride

  claim 0 <= count < modulus and position(start, stride, modulus, count) < width
  claim every fewer in 0..count { fewer * stride < distance }

  spec landing = count * stride - distance
  prove 0 <= landing < stride
  prove mod(reach, stride) == reach % stride and mod(modulus, stride) == modulus % stride
  reduce_walk(reach, modulus, stride, lap)
}

pub proof fn add_multiple_of_multiple(n: Int, multiple: Int, times: Int, modulus: Int) {
  require modulus > 0, mod(multiple, modulus) == 0
  claim mod(n + times * multiple, modulus) == mod(n, modulus)

  add_multiple(n, times * div(multiple, modulus), modulus)
}

pub proof fn mod_by_divisor(n: Int, modulus: Int, divisor: Int) {
  require modulus > 0, divisor > 0, mod(modulus, divisor) == 0
  claim mod(n, divisor) <= mod(n, modulus)

  add_multiple_of_multiple(mod(n, modulus), modulus, div(n, modulus), divisor)
}

// Bézout's coefficients: `x * a + y * b` divides both `a` and `b`.
pub spec fn bezout(a: Int, b: Int) -> (Int, Int) {
  opaque

  decreases max(b, 0)

  if b <= 0 { return (1, 0) }
  (x, y) = bezout(b, mod(a, b))
  (y, x - div(a, b) * y)
}

proof fn bezout_divides(a: Int, b: Int) {
  require b > 0 or (b == 0 and a > 0)
  decreases b

  spec divisor = bezout(a, b).0 * a + bezout(a, b).1 * b
  claim divisor > 0 and mod(a, divisor) == 0 and mod(b, divisor) == 0

  if b == 0 {} else {
    bezout_divides(b, mod(a, b))
    div_and_mod(a, b)
  }
}

proof fn divisor_is_no_larger(divisor: Int, n: Int) {
  require divisor > 0, n > 0, n % divisor == 0
  claim divisor <= n
}

proof fn gcd_of_remainder(n: Int, modulus: Modulus, shared: Int) {
  require shared > 0, modulus % shared == 0, mod(n, modulus) % shared == 0
  require every d: Int {
    if d > 0 and mod(n, modulus) % d == 0 and modulus % d == 0 { shared % d == 0 }
  }

  claim is_gcd(shared, n, modulus)

  spec (x, y) = bezout(n, modulus)
  spec divisor = x * n + y * modulus
  bezout_divides(n, modulus)
  divisor_is_no_larger(divisor, shared)
  add_multiple_of_multiple(x * n, modulus, y, shared)
}

pub proof fn gcd_divides(n: Int, modulus: Int, divisor: Int) {
  require is_gcd(divisor, n, modulus)
  claim mod(n, divisor) == 0

  bezout_divides(n, modulus)
}
