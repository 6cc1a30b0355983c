// Arithmetic on remainders.
import big { Integer }

part proofs/modular

// Small enough that a few of them add up in an Int. As seconds, it's over 30 billion years.
pub const max_modulus = 1_000_000_000_000_000_000

pub type Modulus = Int where 1 <= it <= max_modulus

// The remainder that's never negative.
pub spec fn mod(n: Int, modulus: Int) -> Int {
  opaque

  claim if modulus > 0 { 0 <= result < modulus }
  claim if 0 <= n < modulus { result == n }

  if modulus > 0 { n.floor_mod(modulus) } else { 0 }
}

pub fn remainder(n: Integer, modulus: Modulus) -> Int {
  claim result == mod(n.value(), modulus)

  division = n.div_rem_floor(Integer.from_int(modulus)) else panic("a modulus isn't 0")
  proof mod_is(n.value(), modulus, division.quotient.value(), division.remainder.value())
  division.remainder.to_int() else panic("a remainder is below its modulus")
}

// A divisor of `modulus` that's a sum of multiples of both numbers, as their greatest common one
// is.
pub spec fn is_gcd(divisor: Int, n: Int, modulus: Int) -> Bool {
  (x, y) = bezout(n, modulus)
  1 <= divisor <= modulus and mod(modulus, divisor) == 0 and divisor == x * n + y * modulus
}

pub fn gcd(n: Integer, modulus: Modulus) -> Modulus {
  claim is_gcd(result, n.value(), modulus)
  claim 1 <= modulus / result <= modulus and mod(n.value() * (modulus / result), modulus) == 0

  shared = remainder(n, modulus).gcd(modulus)
  proof gcd_of_remainder(n.value(), modulus, shared)
  shared
}

// Returns the least common multiple.
pub fn lcm(n: Integer, modulus: Modulus) -> Integer {
  proved require n.value() >= 1
  claim result.value() >= 1 and mod(result.value(), modulus) == 0
  claim every divisor: Modulus {
    if mod(n.value(), divisor) == 0 { mod(result.value(), divisor) == 0 }
  }

  factor = modulus / gcd(n, modulus)
  n.mul_int(factor)
}

// Where a walk around a circle of `modulus` places stands after `count` strides from `start`.
pub spec fn position(start: Int, stride: Int, modulus: Int, count: Int) -> Int {
  mod(start + count * stride, modulus)
}

// Returns the fewest strides after which the walk stands below `width`, or none if it never does.
// It takes as many steps as Euclid's algorithm, however large the answer is.
pub fn first_hit(start: Int, stride: Int, modulus: Modulus, width: Int) -> Int? {
  require 0 <= start < modulus, 0 <= stride < modulus, width >= 1
  decreases modulus
  claim if result is some(count) {
    0 <= count < modulus and position(start, stride, modulus, count) < width
  }

  // The walk repeats after `modulus` strides.
  claim every count in 0..(result else modulus) { position(start, stride, modulus, count) >= width }

  if start < width { return 0 }
  if stride == 0 { return none }

  // A lap has a hit if a multiple of the stride falls in the `width` places that end at `reach`.
  // Each lap moves `reach` on by `modulus`, which is the same problem on a circle of `stride`
  // places.
  reach = modulus - start + width - 1
  laps = first_hit(reach % stride, modulus % stride, stride, width)
  prove every count in 0..modulus {
    if position(start, stride, modulus, count) < width {
      laps is some(lap) and start + count * stride >= (lap + 1) * modulus
    }
  } by {
    hit_is_in_a_hit_lap(start, stride, modulus, width, count)
  }

  lap = try laps
  distance = i128(lap + 1) * modulus - start
  strides = (distance + stride - 1) / stride
  proof hit_lap_has_a_hit(start, stride, modulus, width, lap, strides)
  Int(strides)
}
