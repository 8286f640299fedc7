// Rounds spans. A Cut says how every mode rounds each lane, and `bound` covers a set of modes.
import cpu/simd512
import ./lanes {
  Divisor, Factor, Groups, Lanes, Magnitude, Mask, group_bits, lane_count, max_quotient, max_size,
}
import ./rounding { Mode, Modes }
import ./span { Span, Trimmed, times_ten_to }

// How to count a span in units: multiply by `factor`, and divide by `divisor`.
data Division { factor: Factor, divisor: Divisor, size: Magnitude }

// Says whether the span's scale is so coarse that whatever is on it is a multiple of the unit.
pub inline fn is_multiple(value: Span, unit: Trimmed) -> Bool {
  value.divisor == 1 and unit.units == 1 and value.places <= unit.places
}

// `size` is that of the rounded value. Returns none if a lane can't hold that.
inline fn division_by(unit: Trimmed, value: Span) -> Division? {
  factor = try times_ten_to(1, max(unit.places - value.places, 0))
  scale = try span.lane_product(value.divisor, unit.units)
  divisor = try times_ten_to(scale, max(value.places - unit.places, 0))
  count = try Magnitude.of(span.quotient_size(i128(value.size) * factor, divisor))
  size = try span.lane_product(count, unit.units)
  if size > max_quotient and divisor > max_quotient { return none }
  Division { factor, divisor: Divisor.new(divisor), size }
}

// Returns the quotients and the remainders of one group of lanes.
inline fn Division.of(self, units: Lanes, group: Int) -> ([Int; 8], [Int; 8]) {
  require 0 <= group < 8

  var floors = [0; 8], rests = [0; 8]
  if @size > max_quotient {
    for k in 0..8 {
      (floors[k], rests[k]) = @divisor.divide_long(units[8 * group + k], @factor)
    }
  } else {
    for k in 0..8 {
      (floors[k], rests[k]) = @divisor.divide(units[8 * group + k], @factor)
    }
  }

  (floors, rests)
}

// Where each lane lies between two multiples of a unit. `floors` counts the lower one in units.
pub type Cut {
  pub readonly floors: Lanes = [0; lane_count],
  pub readonly between: Mask = 0,  // the lanes that aren't a multiple
  pub readonly negative: Mask = 0,
  pub readonly unsure: Mask = 0,  // the lanes whose bounds don't settle where they lie
  risings: [Mask; 8] = [0; 8],    // for each mode, the lanes that it takes to the higher multiple
  unit: Trimmed = Trimmed { units: 1, places: 0 },
  size: Magnitude = 0,
}

pub fn Cut.new() -> Cut { Cut {} }

pub simd fn Cut.set(edit self, value: Span, unit: Trimmed, groups: Groups) {
  simd512.enable()
  division = division_by(unit, value) else {
    @unsure = u64.max_value()
    return
  }

  (divisor, half) = (division.divisor.value, division.divisor.value / 2)
  var between: Mask = 0, past_half: Mask = 0, tied: Mask = 0, negative: Mask = 0, unsure: Mask = 0
  for group in 0..groups {
    (floors, rests) = division.of(value.ends[0], group)
    for k in 0..8 { @floors[8 * group + k] = floors[k] }
    between |= u64(group_bits(k => rests[k] != 0)) << (8 * group)
    past_half |= u64(group_bits(k => rests[k] > half)) << (8 * group)
    tied |= u64(group_bits(k => rests[k] +% rests[k] == divisor)) << (8 * group)
    negative |= u64(group_bits(k => floors[k] < 0)) << (8 * group)
    if value.top == 0 { continue }

    // An inexact lane is unsure if a multiple or a midpoint is strictly between its ends.
    var reaches = [0; 8], limits = [0; 8]
    for k in 0..8 {
      reaches[k] = rests[k] +% value.ends[1][8 * group + k] -% value.ends[0][8 * group + k]
    }

    for k in 0..8 {
      limits[k] = if rests[k] +% rests[k] < divisor { half } else { divisor }
    }

    unsure |= u64(group_bits(k => reaches[k] > limits[k])) << (8 * group)
  }

  // An inexact lane's number is above its low end, so it's past any point that the end is on.
  inexact = value.inexact(groups)
  (between, past_half, tied) = (between | inexact, past_half | (tied & inexact), tied & ~inexact)
  odd = if tied == 0 { 0 } else { lanes.mask_where(groups, k => @floors[k] & 1 != 0) }
  @risings[Int(Mode.half_up)] = past_half | (tied & ~negative)
  @risings[Int(Mode.half_down)] = past_half | (tied & negative)
  @risings[Int(Mode.half_even)] = past_half | (tied & odd)
  @risings[Int(Mode.half_ceiling)] = past_half | tied
  @risings[Int(Mode.down)] = between & negative
  @risings[Int(Mode.up)] = between & ~negative
  @risings[Int(Mode.floor)] = 0
  @risings[Int(Mode.ceiling)] = between

  @unsure = value.lost | if division.factor == 1 { unsure } else { inexact }
  (@between, @negative, @unit, @size) = (between, negative, unit, division.size)
}

// Returns the lanes that the first of these modes takes to the higher multiple.
pub inline fn Cut.rising(self, modes: Modes) -> Mask { @risings[modes.trailing_zeros()] }

// Returns the modes that take just the `rising` lanes higher, out of the `live` ones.
pub inline fn Cut.modes_with(self, rising: Mask, live: Mask) -> Modes {
  group_bits(mode => (@risings[mode] ^ rising) & live == 0)
}

// The lanes where the lower and the higher multiple are the expected number.
pub data Matches { lower: Mask = 0, higher: Mask = 0 }

// Returns none if the two have no common scale. `expected` has to be exact, with no divisor.
pub inline fn Cut.matches(self, expected: Span, groups: Groups) -> Matches? {
  step = try times_ten_to(@unit.units, max(expected.places - @unit.places, 0))
  factor = try times_ten_to(1, max(@unit.places - expected.places, 0))
  if i128(@size) * step + i128(expected.size) * factor > max_size { return none }
  var found = Matches {}
  for group in 0..groups {
    var gaps = [0; 8]
    for k in 0..8 {
      gaps[k] = expected.low(8 * group + k) *% factor -% @floors[8 * group + k] *% step
    }

    found.lower |= u64(group_bits(k => gaps[k] == 0)) << (8 * group)
    found.higher |= u64(group_bits(k => gaps[k] == step)) << (8 * group)
  }

  found
}

pub simd fn Cut.round(self, rising: Mask, edit out: Span, groups: Groups) {
  simd512.enable()
  for group in 0..groups {
    bits = u8.wrap(rising >> (8 * group))
    var row = [0; 8]
    for k in 0..8 { row[k] = @floors[8 * group + k] }
    for k in 0..8 {
      row[k] = if bits & (u8(1) << k) != 0 { row[k] +% 1 } else { row[k] }
    }

    for k in 0..8 { out.ends[0][8 * group + k] = row[k] *% @unit.units }
  }

  out.top = 0
  out.describe(@unit.places, 1, @size, @unsure)
}

// For numbers of one sign, each mode acts as one of these. Each rounds no lower than those before
// it.
type Lean = floor | tie_down | tie_even | tie_up | ceiling

table lean(mode: Mode, is_negative: Bool) -> Lean {
  :floor        | _     => :floor
  :ceiling      | _     => :ceiling
  :half_even    | _     => :tie_even
  :half_ceiling | _     => :tie_up
  :down         | false => :floor
  :down         | true  => :ceiling
  :up           | false => :ceiling
  :up           | true  => :floor
  :half_up      | false => :tie_up
  :half_up      | true  => :tie_down
  :half_down    | false => :tie_down
  :half_down    | true  => :tie_up
}

// For each set of modes, the lowest leans and then the highest, for positive and negative numbers.
const extreme_leans: List<[[Lean; 2]; 2]> = List.filled_by(256, modes => [
  [extreme_lean(u8(modes), false, 1), extreme_lean(u8(modes), true, 1)],
  [extreme_lean(u8(modes), false, -1), extreme_lean(u8(modes), true, -1)],
])

fn extreme_lean(modes: Modes, is_negative: Bool, order: Int) -> Lean {
  leans = rounding.modes_in(modes).map(mode => lean(mode, is_negative))
  leans.min_by(one => order * Int(one)) else :floor
}

// A lane rises if twice its remainder is above this. For :tie_even, an odd floor adds one to that.
inline fn Lean.threshold(self, divisor: Int) -> Int {
  match self {
    :floor => 2 * divisor
    :tie_down | :tie_even => divisor
    :tie_up => divisor - 1
    :ceiling => 0
  }
}

// Bounds what any of the modes makes of any number from the value's low end to its high end.
pub simd fn bound(value: Span, unit: Trimmed, modes: Modes, edit out: Span, groups: Groups) {
  simd512.enable()
  division = division_by(unit, value) else return out.lose()
  for end in 0..2 {
    [plus, minus] = extreme_leans[modes][end]
    (plus_limit, minus_limit) =
      (plus.threshold(division.divisor.value), minus.threshold(division.divisor.value))
    (plus_odd, minus_odd) = (Int(plus is :tie_even), Int(minus is :tie_even))
    for group in 0..groups {
      (floors, rests) = division.of(value.ends[min(end, value.top)], group)
      var row = [0; 8]
      for k in 0..8 {
        (limit, odd) = if floors[k] < 0 { (minus_limit, minus_odd) } else { (plus_limit, plus_odd) }
        row[k] = if rests[k] +% rests[k] +% (floors[k] & odd) > limit {
          floors[k] +% 1
        } else {
          floors[k]
        }
      }

      for k in 0..8 { out.ends[end][8 * group + k] = row[k] *% unit.units }
    }
  }

  out.top = Int(lanes.mask_where(groups, k => out.ends[0][k] != out.ends[1][k]) != 0)
  out.describe(unit.places, 1, division.size, value.lost)
}
