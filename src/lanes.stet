// Integer arithmetic on up to 64 rows at once, one in each lane. The loops here become vector
// instructions when they're inlined in a `simd fn`.
//
// Vectors can't test for overflow, so a lane's arithmetic is modulo 2^64. A caller tests once for
// all the lanes that their answers are within `max_size`, and then those answers are exact.
pub const lane_count = 64

pub type Lane = Int where 0 <= it < lane_count
pub type Lanes = [Int; lane_count]

// A set of lanes, with one bit for each.
pub type Mask = u64

// How many groups of eight lanes are in use.
pub type Groups = Int where 1 <= it <= 8

// This leaves room to add two numbers.
pub const max_size = 1 << 61

pub type Magnitude = Int where 0 <= it <= max_size
pub type Factor = Int where 1 <= it <= max_size

// The largest quotient that `divide` can find.
pub const max_quotient = 1 << 49

pub fn first_lanes(count: Size) -> Mask {
  require 1 <= count <= lane_count

  u64.max_value() >> (lane_count - count)
}

pub inline fn is_in(mask: Mask, lane: Lane) -> Bool { (mask >> lane) & 1 != 0 }

pub inline fn first_in(mask: Mask) -> Lane {
  require mask != 0

  mask.trailing_zeros()
}

pub inline fn for_each_in(mask: Mask, visit: fn(Lane)) {
  var rest = mask
  while rest != 0 {
    visit(first_in(rest))
    rest &= rest - 1
  }
}

pub inline fn fill(edit out: Lanes, groups: Groups, value: fn(Lane) -> Int) {
  claim every k in 0..8 * groups { out[k] == value(k) }

  for group in 0..groups {
    var row = [0; 8]
    for k in 0..8 { row[k] = value(8 * group + k) }
    for k in 0..8 { out[8 * group + k] = row[k] }
  }
}

pub inline fn fill_pair(edit out: [Lanes; 2], groups: Groups, value: fn(Lane) -> (Int, Int)) {
  claim every k in 0..8 * groups { out[0][k] == value(k).0 and out[1][k] == value(k).1 }

  for group in 0..groups {
    invariant every k in 0..8 * group { out[0][k] == value(k).0 and out[1][k] == value(k).1 }

    var firsts = [0; 8], seconds = [0; 8]
    for k in 0..8 {
      invariant every j in 8 * group..8 * group + k {
        firsts[j - 8 * group] == value(j).0 and seconds[j - 8 * group] == value(j).1
      }

      (firsts[k], seconds[k]) = value(8 * group + k)
    }

    store(edit out[0], group, firsts)
    store(edit out[1], group, seconds)
  }
}

pub inline fn store(edit out: Lanes, group: Int, row: [Int; 8]) {
  require 0 <= group < 8
  claim every k in 0..lane_count {
    out[k] == if 8 * group <= k < 8 * group + 8 { row[k - 8 * group] } else { (old out)[k] }
  }

  for k in 0..8 { out[8 * group + k] = row[k] }
}

pub spec fn has_bit(bits: u8, k: Int) -> Bool { 0 <= k < 8 and (bits >> k) & 1 != 0 }

pub inline fn group_bits(holds: fn(Int) -> Bool) -> u8 {
  claim every k in 0..8 { has_bit(result, k) == holds(k) }

  var bits: u8 = 0
  for k in 0..8 {
    invariant every j in 0..8 { has_bit(bits, j) == (j < k and holds(j)) }

    bits |= if holds(k) { u8(1) << k } else { 0 }
  }

  bits
}

pub inline fn with_group(mask: Mask, group: Int, bits: u8) -> Mask {
  require 0 <= group < 8
  claim every k in 0..lane_count {
    is_in(result, k) == (is_in(mask, k) or has_bit(bits, k - 8 * group))
  }

  mask | (u64(bits) << (8 * group))
}

pub inline fn mask_where(groups: Groups, holds: fn(Lane) -> Bool) -> Mask {
  claim every k in 0..lane_count { is_in(result, k) == (k < 8 * groups and holds(k)) }

  var mask: Mask = 0
  for group in 0..groups {
    invariant every k in 0..lane_count { is_in(mask, k) == (k < 8 * group and holds(k)) }

    var bits: u8 = 0
    for k in 0..8 {
      invariant every j in 0..8 { has_bit(bits, j) == (j < k and holds(8 * group + j)) }

      bits |= if holds(8 * group + k) { u8(1) << k } else { 0 }
    }

    mask = with_group(mask, group, bits)
  }

  mask
}

// Adding 1.5 * 2^52 to a float leaves the nearest integer in its low bits.
const shifter = 6_755_399_441_055_744.0

pub inline fn nearest(x: F64) -> Int { Int.wrap((x + shifter).bits() -% shifter.bits()) }

// Returns the floor of a quotient, and the remainder. The dividend can be longer than a word, as
// only its low 64 bits are needed, with an estimate of the quotient that's within a half. Six
// float operations stay that close, up to `max_quotient`. The remainder then settles the last unit.
pub inline fn divide(low_bits: Int, estimate: F64, divisor: Int) -> (Int, Int) {
  near = nearest(estimate)
  remainder = low_bits -% near *% divisor
  if remainder < 0 { (near -% 1, remainder +% divisor) } else { (near, remainder) }
}

// Does the same for a quotient up to `max_size`, if the divisor is at most `max_quotient`.
pub inline fn divide_long(low_bits: Int, estimate: F64, divisor: Int, inverse: F64) -> (Int, Int) {
  rough = nearest(estimate * (1.0 / 4096.0)) *% 4096
  rest = low_bits -% rough *% divisor
  (more, remainder) = divide(rest, F64(rest) * inverse, divisor)
  (rough +% more, remainder)
}

// Returns the floor and the ceiling of a quotient.
pub inline fn bracket(low_bits: Int, estimate: F64, divisor: Int) -> (Int, Int) {
  (floor, remainder) = divide(low_bits, estimate, divisor)
  (floor, if remainder != 0 { floor +% 1 } else { floor })
}
