// Integer arithmetic on up to 64 rows at once, one in each lane. The loops here become vector
// instructions when they're inlined in a `simd fn`.
//
// Vectors can't test for overflow, so a lane's arithmetic is modulo 2^64. A caller tests once for
// all the lanes that their answers are within `max_size`, and then those answers are exact.
part proofs/lanes

pub const lane_count = 64

pub type Lane = Int where 0 <= it < lane_count
pub type Lanes = [Int; lane_count]

// A set of lanes, with one bit for each.
pub type Mask = u64

// How many groups of eight lanes are in use.
pub type Groups = Int where 1 <= it <= 8

// This leaves room to add two numbers.
pub const max_size = 1 << 61

pub type Magnitude = Int where 0 <= it <= max_size
pub type Factor = Int where 1 <= it <= max_size

// The largest quotient that `divide` can find.
pub const max_quotient = 1 << 49

// `divide_scaled` rounds a float once more than that, so it can't go quite as far.
pub const max_scaled_quotient = 7 << 46

pub fn first_lanes(count: Size) -> Mask {
  require 1 <= count <= lane_count

  u64.max_value() >> (lane_count - count)
}

pub inline fn is_in(mask: Mask, lane: Lane) -> Bool { (mask >> lane) & 1 != 0 }

pub inline fn first_in(mask: Mask) -> Lane {
  require mask != 0

  mask.trailing_zeros()
}

pub inline fn for_each_in(mask: Mask, visit: fn(Lane)) {
  var rest = mask
  while rest != 0 {
    visit(first_in(rest))
    rest &= rest - 1
  }
}

pub inline fn fill(edit out: Lanes, groups: Groups, value: fn(Lane) -> Int) {
  claim every k in 0..8 * groups { out[k] == value(k) }

  for group in 0..groups {
    var row = [0; 8]
    for k in 0..8 { row[k] = value(8 * group + k) }
    for k in 0..8 { out[8 * group + k] = row[k] }
  }
}

pub inline fn fill_pair(edit out: [Lanes; 2], groups: Groups, value: fn(Lane) -> (Int, Int)) {
  claim every k in 0..8 * groups { out[0][k] == value(k).0 and out[1][k] == value(k).1 }

  for group in 0..groups {
    invariant every k in 0..8 * group { out[0][k] == value(k).0 and out[1][k] == value(k).1 }

    var firsts = [0; 8], seconds = [0; 8]
    for k in 0..8 {
      invariant every j in 0..k { (firsts[j], seconds[j]) == value(8 * group + j) }

      (firsts[k], seconds[k]) = value(8 * group + k)
    }

    store(edit out[0], group, firsts)
    store(edit out[1], group, seconds)
  }
}

pub inline fn store(edit out: Lanes, group: Int, row: [Int; 8]) {
  require 0 <= group < 8
  claim every k in 0..lane_count {
    out[k] == if 8 * group <= k < 8 * group + 8 { row[k - 8 * group] } else { (old out)[k] }
  }

  for k in 0..8 { out[8 * group + k] = row[k] }
}

pub spec fn has_bit(bits: u8, k: Int) -> Bool { 0 <= k < 8 and (bits >> k) & 1 != 0 }

pub inline fn group_bits(holds: fn(Int) -> Bool) -> u8 {
  claim every k in 0..8 { has_bit(result, k) == holds(k) }

  var bits: u8 = 0
  for k in 0..8 {
    invariant every j in 0..8 { has_bit(bits, j) == (j < k and holds(j)) }

    bits |= if holds(k) { u8(1) << k } else { 0 }
  }

  bits
}

pub inline fn with_group(mask: Mask, group: Int, bits: u8) -> Mask {
  require 0 <= group < 8
  claim every k in 0..lane_count {
    is_in(result, k) == (is_in(mask, k) or has_bit(bits, k - 8 * group))
  }

  mask | (u64(bits) << (8 * group))
}

pub inline fn mask_where(groups: Groups, holds: fn(Lane) -> Bool) -> Mask {
  claim every k in 0..lane_count { is_in(result, k) == (k < 8 * groups and holds(k)) }

  var mask: Mask = 0
  for group in 0..groups {
    invariant every k in 0..lane_count { is_in(mask, k) == (k < 8 * group and holds(k)) }

    var bits: u8 = 0
    for k in 0..8 {
      invariant every j in 0..8 { has_bit(bits, j) == (j < k and holds(8 * group + j)) }

      bits |= if holds(8 * group + k) { u8(1) << k } else { 0 }
    }

    mask = with_group(mask, group, bits)
  }

  mask
}

// Adding 1.5 * 2^52 to a float leaves the nearest integer in its low bits.
const shifter = 6_755_399_441_055_744.0

pub inline fn nearest(x: F64) -> Int { Int.wrap((x + shifter).bits() -% shifter.bits()) }

spec fn is_nearest(n: Int, x: F64) -> Bool {
  not (-1e15 <= x <= 1e15) or (-(1 << 51) <= n <= 1 << 51 and -0.5 <= F64(n) - x <= 0.5)
}

// The prover can't follow a float's bits, so each claim about a division supposes this.
pub spec fn nearest_works() -> Bool {
  opaque
  every x: F64 { is_nearest(nearest(x), x) }
}

pub proof fn nearest_is_tested(x: F64) { tested claim is_nearest(nearest(x), x) }

pub spec fn is_division(answer: (Int, Int), dividend: Int, divisor: Int) -> Bool {
  answer.0 * divisor + answer.1 == dividend and 0 <= answer.1 < divisor
}

pub spec fn is_within(n: Int, size: Int) -> Bool { -size <= n <= size }

// A divisor, and its reciprocal for estimating quotients.
pub type Divisor { pub readonly value: Factor, inverse: F64 }
  claim identical(@inverse, 1.0 / F64(@value))

pub inline fn Divisor.new(value: Factor) -> Divisor { Divisor { value, inverse: 1.0 / F64(value) } }

// Returns the floor of `x * y / divisor`, and the remainder.
pub inline fn Divisor.divide(self, x: Int, y: Int) -> (Int, Int) {
  claim if nearest_works() and is_quotient(x, y, @value, max_quotient) {
    is_division(result, x * y, @value)
  }

  divide_by(x, y, @value, @inverse)
}

// The dividend can be longer than a word, as only its low 64 bits are needed, with an estimate of
// the quotient that's within a half. Six roundings of floats stay that close, up to
// `max_quotient`. The remainder then settles the last unit.
pub inline fn divide_by(x: Int, y: Int, divisor: Int, inverse: F64) -> (Int, Int) {
  claim if nearest_works()
      and is_inverse(inverse, divisor)
      and is_quotient(x, y, divisor, max_quotient) {
    is_division(result, x * y, divisor)
  }

  estimate = F64(x) * (F64(y) * inverse)
  near = nearest(estimate)
  proof if nearest_works()
      and is_inverse(inverse, divisor)
      and is_quotient(x, y, divisor, max_quotient) {
    estimate_is_close(x, y, divisor, near)
  }

  settle(x *% y, near, divisor, proof_only(Dividend { value: x * y }))
}

pub spec fn is_inverse(inverse: F64, divisor: Int) -> Bool {
  1 <= divisor <= max_size and identical(inverse, 1.0 / F64(divisor))
}

spec data Dividend { value: Int }

spec fn has_low_bits(n: Int, low_bits: Int) -> Bool { (n - low_bits) % (1 << 64) == 0 }

inline fn settle(
  low_bits: Int,
  near: Int,
  divisor: Int,
  dividend: ProofOnly<Dividend>,
) -> (Int, Int) {
  claim if has_low_bits(dividend.value, low_bits)
      and divisor <= max_size
      and is_within(near, 1 << 62)
      and -divisor < dividend.value - near * divisor < divisor {
    is_division(result, dividend.value, divisor)
  }

  remainder = low_bits -% near *% divisor
  if remainder < 0 { (near -% 1, remainder +% divisor) } else { (near, remainder) }
}

// Does the same for a quotient up to `max_size`, if the divisor is at most `max_quotient`.
pub inline fn Divisor.divide_long(self, x: Int, y: Int) -> (Int, Int) {
  require @value <= max_quotient
  claim if nearest_works() and is_quotient(x, y, @value, max_size) {
    is_division(result, x * y, @value)
  }

  (coarse, rest) = Divisor.new(4096 * @value).divide(x, y)
  (more, remainder) = @divide(rest, 1)
  (coarse *% 4096 +% more, remainder)
}

// Returns the floor of `x * first * second / y`, and the remainder. `y` has to be positive.
pub inline fn divide_scaled(x: Int, first: Int, second: Int, y: Int) -> (Int, Int) {
  spec is_fair = nearest_works() and is_scaled_quotient(x, first, second, y)
  claim if is_fair { is_division(result, x * first * second, y) }

  estimate = F64(x) * (F64(first) * F64(second)) / F64(y)
  near = nearest(estimate)
  low_bits = x *% (first *% second)
  proof if is_fair { scaled_estimate_is_close(x, first, second, y, near) }

  settle(low_bits, near, y, proof_only(Dividend { value: x * first * second }))
}

pub spec fn is_scaled_quotient(x: Int, first: Int, second: Int, y: Int) -> Bool {
  is_within(x, max_size)
    and 1 <= first <= max_size
    and 1 <= second <= max_size
    and 1 <= y <= max_size
    and is_within(x * first * second, max_scaled_quotient * y)
}

pub spec fn is_quotient(x: Int, y: Int, divisor: Int, size: Int) -> Bool {
  is_within(x, max_size) and is_within(y, max_size) and is_within(x * y, size * divisor)
}

// The floor and the ceiling of `top / bottom`.
pub spec fn is_bracket(ends: (Int, Int), top: Int, bottom: Int) -> Bool {
  0 <= top - ends.0 * bottom < bottom and ends.1 == ends.0 + Int(top != ends.0 * bottom)
}

pub inline fn Divisor.bracket(self, x: Int, y: Int) -> (Int, Int) {
  claim if nearest_works() and is_quotient(x, y, @value, max_quotient) {
    is_bracket(result, x * y, @value)
  }

  bracket(@divide(x, y))
}

// Turns a floor and a remainder into a floor and a ceiling.
pub inline fn bracket(division: (Int, Int)) -> (Int, Int) {
  (division.0, if division.1 != 0 { division.0 +% 1 } else { division.0 })
}
