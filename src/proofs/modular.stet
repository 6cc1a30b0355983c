part of modular

// The quotient that goes with `mod`.
pub spec fn div(n: Int, modulus: Int) -> Int {
  opaque
  if modulus > 0 { n.floor_div(modulus) } else { 0 }
}

pub proof fn div_and_mod(n: Int, modulus: Int) {
  require modulus > 0
  claim n == div(n, modulus) * modulus + mod(n, modulus)
  claim (div(n, modulus) >= 0) == (n >= 0)
}

pub proof fn mod_is(n: Int, modulus: Int, quotient: Int, rest: Int) {
  require 0 <= rest < modulus, n == quotient * modulus + rest
  claim mod(n, modulus) == rest and div(n, modulus) == quotient

  div_and_mod(n, modulus)
}

pub proof fn add_multiple(n: Int, times: Int, modulus: Int) {
  require modulus > 0
  claim mod(n + times * modulus, modulus) == mod(n, modulus)

  div_and_mod(n, modulus)
  mod_is(n + times * modulus, modulus, div(n, modulus) + times, mod(n, modulus))
}

// Only the remainders of a walk's start and stride matter.
pub proof fn reduce_walk(start: Int, stride: Int, modulus: Int, count: Int) {
  require modulus > 0
  claim position(mod(start, modulus), mod(stride, modulus), modulus, count)
    == mod(start + count * stride, modulus)

  div_and_mod(start, modulus)
  div_and_mod(stride, modulus)
  multiply_both_sides(stride, div(stride, modulus) * modulus + mod(stride, modulus), count)
  add_multiple(
    mod(start, modulus) + count * mod(stride, modulus),
    div(start, modulus) + count * div(stride, modulus),
    modulus,
  )
}

proof fn hit_is_in_a_hit_lap(start: Int, stride: Int, modulus: Int, width: Int, count: Int) {
  require 1 <= width <= start < modulus, 0 < stride < modulus, 0 <= count < modulus
  require position(start, stride, modulus, count) < width

  spec lap = div(start + count * stride, modulus) - 1
  spec reach = modulus - start + width - 1
  claim 0 <= lap < stride and start + count * stride >= (lap + 1) * modulus
  claim position(reach % stride, modulus % stride, stride, lap) < width

  div_and_mod(start + count * stride, modulus)
  mul_monotonic(count, modulus, stride)
  reduce_walk(reach, modulus, stride, lap)
  spec slack = width - 1 - position(start, stride, modulus, count)
  add_multiple(slack, count, stride)
  prove mod(slack, stride) < width
  prove mod(reach, stride) == reach % stride and mod(modulus, stride) == modulus % stride
}

proof fn hit_lap_has_a_hit(
  start: Int,
  stride: Int,
  modulus: Int,
  width: Int,
  lap: Int,
  count: Int,
) {
  spec reach = modulus - start + width - 1
  spec distance = (lap + 1) * modulus - start

  require 1 <= width <= start < modulus, 0 <= lap < stride < modulus
  require position(reach % stride, modulus % stride, stride, lap) < width
  require count == (distance + stride - 1) / stride

  claim 0 <= count < modulus and position(start, stride, modulus, count) < width
  claim every fewer in 0..count { fewer * stride < distance }

  spec landing = count * stride - distance
  prove 0 <= landing < stride
  prove mod(reach, stride) == reach % stride and mod(modulus, stride) == modulus % stride
  reduce_walk(reach, modulus, stride, lap)
  if landing >= width {
    mod_is(reach + lap * modulus, stride, count - 1, stride + width - 1 - landing)
  }

  mod_is(start + count * stride, modulus, lap + 1, landing)
  mul_monotonic(lap + 1, stride, modulus)
  if count >= modulus { mul_monotonic(modulus, count, stride) }
}
