// Rounds spans. A Cut says how every mode rounds each lane, and `bound` covers a set of modes.
part proofs/cut

import cpu/simd512
import ./lanes {
  Divisor, Factor, Groups, Lane, Lanes, Magnitude, Mask, group_bits, is_division, is_in, is_within,
  lane_count, max_quotient, max_size, nearest_works, store, with_group,
}
import ./number { Number }
import ./ratio { Ratio, order_is_kept, rounds_to_whole }
import ./rounding { Mode, Modes }
import ./span { Span, Trial, Trimmed, times_ten_to }

// Says that the mode rounds `x` to this many of the unit, by the table in ./rounding.
pub spec fn rounds(mode: Mode, x: Ratio, unit: Trimmed, count: Int) -> Bool {
  rounds_to_whole(mode, in_units(x, unit), count)
}

spec fn in_units(x: Ratio, unit: Trimmed) -> Ratio {
  x.on_scale(unit.places, 1).scaled(1, unit.units)
}

// Says that `x` is this many of the unit.
pub spec fn is_count(count: Int, x: Ratio, unit: Trimmed) -> Bool {
  x.on_scale(unit.places, 1).equals(ratio.whole(count * unit.units))
}

// How to count a span in units: multiply by `factor`, and divide by `divisor`. That gives less than
// `count`, and `size` is that of the rounded value.
data Division { factor: Factor, divisor: Divisor, count: Magnitude, size: Magnitude }

spec fn Division.serves(self, value: Span, unit: Trimmed) -> Bool {
  unit.units > 0
    and @factor == 10.power(unit.places - value.places)
    and @divisor.value == value.divisor * unit.units * 10.power(value.places - unit.places)
    and value.size * @factor < @count * @divisor.value
    and @size == @count * unit.units
    and (@count <= max_quotient or @divisor.value <= max_quotient)
}

// Says whether the span's scale is so coarse that whatever is on it is a multiple of the unit.
pub inline fn is_multiple(value: Span, unit: Trimmed) -> Bool {
  value.divisor == 1 and unit.units == 1 and value.places <= unit.places
}

// Returns none if a lane can't hold the rounded value.
inline fn division_by(unit: Trimmed, value: Span) -> Division? {
  claim if result is some(division) { division.serves(value, unit) }

  factor = try times_ten_to(1, max(unit.places - value.places, 0))
  scale = try span.lane_product(value.divisor, unit.units)
  divisor = try times_ten_to(scale, max(value.places - unit.places, 0))
  count = try Magnitude.of(span.quotient_size(i128(value.size) * factor, divisor))
  size = try span.lane_product(count, unit.units)
  if count > max_quotient and divisor > max_quotient { return none }
  Division { factor, divisor: Divisor.new(divisor), count, size }
}

// Returns the quotients and the remainders of one group of lanes.
inline fn Division.of(self, units: Lanes, group: Int) -> ([Int; 8], [Int; 8]) {
  require 0 <= group < 8
  claim every k in 8 * group..8 * group + 8 {
    @gives(units[k], result.0[k - 8 * group], result.1[k - 8 * group])
  }

  var floors = [0; 8], rests = [0; 8]
  if @count > max_quotient {
    for k in 0..8 {
      (floors[k], rests[k]) = @divisor.divide_long(units[8 * group + k], @factor)
      proof division_is_given(self, units[8 * group + k], floors[k], rests[k])
    }
  } else {
    for k in 0..8 {
      (floors[k], rests[k]) = @divisor.divide(units[8 * group + k], @factor)
    }
  }

  (floors, rests)
}

// Where each lane lies between two multiples of a unit. `floors` counts the lower one in units.
pub type Cut {
  pub readonly floors: Lanes = [0; lane_count],
  pub readonly between: Mask = 0,  // the lanes that aren't a multiple
  pub readonly negative: Mask = 0,
  pub readonly unsure: Mask = 0,  // the lanes whose bounds don't settle where they lie
  risings: [Mask; 8] = [0; 8],    // for each mode, the lanes that it takes to the higher multiple
  unit: Trimmed = Trimmed { units: 1, places: 0 },
  size: Magnitude = 0,
}

pub fn Cut.new() -> Cut { Cut {} }

// The lane is unsure, or else each mode takes it to the multiple that it would round `x` to.
pub spec fn Cut.locates(self, lane: Lane, x: Ratio, unit: Trimmed) -> Bool {
  opaque
  is_in(@unsure, lane)
    or (@unit == unit
      and @fits(lane)
      and is_in(@between, lane) != is_count(@floors[lane], x, unit)
      and is_in(@negative, lane) == (@floors[lane] < 0)
      and every mode: Mode { rounds(mode, x, unit, @count(lane, @risings[Int(mode)])) })
}

pub spec fn Cut.count(self, lane: Lane, rising: Mask) -> Int {
  @floors[lane] + Int(is_in(rising, lane))
}

pub spec fn Cut.fits(self, lane: Lane) -> Bool {
  @unit.units > 0
    and -@size <= @floors[lane] * @unit.units
    and (@floors[lane] + 1) * @unit.units <= @size
}

// What the low end of each lane leaves over. `crossing` has the lanes with a multiple or a midpoint
// strictly between their ends.
data Marks {
  between: Mask = 0,
  past_half: Mask = 0,
  tied: Mask = 0,
  negative: Mask = 0,
  crossing: Mask = 0,
}

inline fn Division.mark(self, value: Span, edit all_floors: Lanes, groups: Groups) -> Marks {
  claim every k in 0..8 * groups { result.are_right(k, self, value, all_floors[k]) }

  (divisor, half) = (@divisor.value, @divisor.value / 2)
  var marks = Marks {}
  for group in 0..groups {
    invariant every k in 8 * group..lane_count { marks.lack(k) }

    (floors, rests) = @of(value.ends[0], group)
    store(edit all_floors, group, floors)
    marks.between = with_group(marks.between, group, group_bits(k => rests[k] != 0))
    marks.past_half = with_group(marks.past_half, group, group_bits(k => rests[k] > half))
    marks.tied = with_group(marks.tied, group, group_bits(k => rests[k] +% rests[k] == divisor))
    marks.negative = with_group(marks.negative, group, group_bits(k => floors[k] < 0))
    if not value.has_same_ends() {
      marks.crossing =
        with_group(marks.crossing, group, crossing_bits(value, group, rests, divisor))
    }

    prove every k in 0..8 * group { marks.are_right(k, self, value, all_floors[k]) }

    prove every k in 8 * group..8 * group + 8 {
      marks.are_right(k, self, value, all_floors[k])
    } by {
      prove @gives(value.low(k), floors[k - 8 * group], rests[k - 8 * group])
    }
  }

  marks
}

inline fn crossing_bits(value: Span, group: Int, rests: [Int; 8], divisor: Factor) -> u8 {
  require 0 <= group < 8
  claim every k in 0..8 {
    lanes.has_bit(result, k)
      == (rests[k] +% value.ends[1][8 * group + k] -% value.ends[0][8 * group + k]
        > if rests[k] +% rests[k] < divisor { divisor / 2 } else { divisor })
  }

  var reaches = [0; 8], limits = [0; 8]
  for k in 0..8 {
    reaches[k] = rests[k] +% value.ends[1][8 * group + k] -% value.ends[0][8 * group + k]
  }

  for k in 0..8 {
    limits[k] = if rests[k] +% rests[k] < divisor { divisor / 2 } else { divisor }
  }

  group_bits(k => reaches[k] > limits[k])
}

pub simd fn Cut.set(edit self, value: Span, unit: Trimmed, groups: Groups) {
  claim value.lost & ~@unsure == 0
  claim every lane: Lane, x: Ratio {
    if nearest_works() and lane < 8 * groups and value.holds(lane, x, true) {
      @locates(lane, x, unit)
    }
  }

  simd512.enable()
  division = division_by(unit, value) else {
    @unsure = u64.max_value()
    return
  }

  marks = division.mark(value, edit @floors, groups)

  // An inexact lane's number is above its low end, so it's past any point that the end is on.
  inexact = value.inexact(groups)
  (between, negative) = (marks.between | inexact, marks.negative)
  (past_half, tied) = (marks.past_half | (marks.tied & inexact), marks.tied & ~inexact)
  odd = if tied == 0 { 0 } else { lanes.mask_where(groups, k => @floors[k] & 1 != 0) }
  @set_risings(between, past_half, tied, negative, odd)
  @unsure = value.lost | if division.factor == 1 { marks.crossing } else { inexact }
  (@between, @negative, @unit, @size) = (between, negative, unit, division.size)
  prove every lane: Lane, x: Ratio {
    if nearest_works() and lane < 8 * groups and value.holds(lane, x, true) {
      @locates(lane, x, unit)
    }
  } by {
    lane_is_located(self, lane, x, value, division, marks, Spot {
      is_between: is_in(between, lane),
      is_past_half: is_in(past_half, lane),
      is_tied: is_in(tied, lane),
      is_negative: is_in(negative, lane),
      is_odd: is_in(odd, lane),
    })
  }
}

inline fn Cut.set_risings(
  edit self,
  between: Mask,
  past_half: Mask,
  tied: Mask,
  negative: Mask,
  odd: Mask,
) {
  claim every lane: Lane, mode: Mode {
    is_in(@risings[Int(mode)], lane)
      == Spot {
        is_between: is_in(between, lane),
        is_past_half: is_in(past_half, lane),
        is_tied: is_in(tied, lane),
        is_negative: is_in(negative, lane),
        is_odd: is_in(odd, lane),
      }.rises(mode)
  }

  @risings[Int(Mode.half_up)] = past_half | (tied & ~negative)
  @risings[Int(Mode.half_down)] = past_half | (tied & negative)
  @risings[Int(Mode.half_even)] = past_half | (tied & odd)
  @risings[Int(Mode.half_ceiling)] = past_half | tied
  @risings[Int(Mode.down)] = between & negative
  @risings[Int(Mode.up)] = between & ~negative
  @risings[Int(Mode.floor)] = 0
  @risings[Int(Mode.ceiling)] = between
}

// Returns the lanes that the first of these modes takes to the higher multiple.
pub inline fn Cut.rising(self, modes: Modes) -> Mask { @risings[modes.trailing_zeros()] }

// Returns the modes that take just the `rising` lanes higher, out of the `live` ones.
pub inline fn Cut.modes_with(self, rising: Mask, live: Mask) -> Modes {
  claim every mode: Mode {
    (result & mode.bit() != 0) == ((@risings[Int(mode)] ^ rising) & live == 0)
  }

  group_bits(mode => (@risings[mode] ^ rising) & live == 0)
}

// The lanes where the lower and the higher multiple are the expected number.
pub data Matches { lower: Mask = 0, higher: Mask = 0 }

// Returns none if the two have no common scale. `expected` has to be exact, with no divisor.
pub inline fn Cut.matches(self, expected: Span, groups: Groups) -> Matches? {
  claim every lane: Lane, y: Ratio {
    if result is some(found) and lane < 8 * groups and @can_judge(lane, expected, y) {
      is_in(found.lower, lane) == is_count(@floors[lane], y, @unit)
        and is_in(found.higher, lane) == is_count(@floors[lane] + 1, y, @unit)
    }
  }

  step = try times_ten_to(@unit.units, max(expected.places - @unit.places, 0))
  factor = try times_ten_to(1, max(@unit.places - expected.places, 0))
  if i128(@size) * step + i128(expected.size) * factor > max_size { return none }
  var found = Matches {}
  for group in 0..groups {
    invariant every k in 0..lane_count {
      gap = expected.low(k) *% factor -% @floors[k] *% step
      is_in(found.lower, k) == (k < 8 * group and gap == 0)
        and is_in(found.higher, k) == (k < 8 * group and gap == step)
    }

    var gaps = [0; 8]
    for k in 0..8 {
      gaps[k] = expected.low(8 * group + k) *% factor -% @floors[8 * group + k] *% step
    }

    found.lower = with_group(found.lower, group, group_bits(k => gaps[k] == 0))
    found.higher = with_group(found.higher, group, group_bits(k => gaps[k] == step))
  }

  prove every lane: Lane, y: Ratio {
    if lane < 8 * groups and @can_judge(lane, expected, y) {
      is_in(found.lower, lane) == is_count(@floors[lane], y, @unit)
        and is_in(found.higher, lane) == is_count(@floors[lane] + 1, y, @unit)
    }
  } by {
    gap_decides(self, lane, expected, y, step, factor)
  }

  found
}

spec fn Cut.can_judge(self, lane: Lane, expected: Span, y: Ratio) -> Bool {
  @fits(lane)
    and expected.holds(lane, y, true)
    and expected.is_exact(lane)
    and expected.divisor == 1
}

pub simd fn Cut.round(self, rising: Mask, edit out: Span, groups: Groups) {
  claim out.lost == @unsure
  claim every lane: Lane, y: Ratio {
    if lane < 8 * groups and @fits(lane) and is_count(@count(lane, rising), y, @unit) {
      out.holds(lane, y, true)
    }
  }

  simd512.enable()
  for group in 0..groups {
    invariant every k in 0..8 * group {
      out.ends[0][k] == (@floors[k] +% Int(is_in(rising, k))) *% @unit.units
    }

    bits = u8.wrap(rising >> (8 * group))
    var row = [0; 8]
    for k in 0..8 { row[k] = @floors[8 * group + k] }
    for k in 0..8 {
      row[k] = if bits & (u8(1) << k) != 0 { row[k] +% 1 } else { row[k] }
    }

    store_multiples(edit out.ends[0], group, row, @unit.units)
  }

  out.top = 0
  out.set_scale(@unit.places, 1, @size, @unsure)
}

inline fn store_multiples(edit out: Lanes, group: Int, counts: [Int; 8], unit: Int) {
  require 0 <= group < 8
  claim every k in 0..lane_count {
    out[k]
      == if 8 * group <= k < 8 * group + 8 { counts[k - 8 * group] *% unit } else { (old out)[k] }
  }

  for k in 0..8 { out[8 * group + k] = counts[k] *% unit }
}

// For numbers of one sign, each mode acts as one of these. Each rounds no lower than those before
// it.
type Lean = floor | tie_down | tie_even | tie_up | ceiling

table lean(mode: Mode, is_negative: Bool) -> Lean {
  :floor        | _     => :floor
  :ceiling      | _     => :ceiling
  :half_even    | _     => :tie_even
  :half_ceiling | _     => :tie_up
  :down         | false => :floor
  :down         | true  => :ceiling
  :up           | false => :ceiling
  :up           | true  => :floor
  :half_up      | false => :tie_up
  :half_up      | true  => :tie_down
  :half_down    | false => :tie_down
  :half_down    | true  => :tie_up
}

// For each set of modes, the lowest leans and then the highest, for positive and negative numbers.
const extreme_leans: List<[[Lean; 2]; 2]> = List.filled_by(256, modes => [
  [extreme_lean(u8(modes), false, 1), extreme_lean(u8(modes), true, 1)],
  [extreme_lean(u8(modes), false, -1), extreme_lean(u8(modes), true, -1)],
])

fn extreme_lean(modes: Modes, is_negative: Bool, order: Int) -> Lean {
  leans = rounding.modes_in(modes).map(mode => lean(mode, is_negative))
  leans.min_by(one => order * Int(one)) else :floor
}

// A lane rises if twice its remainder is above this. For :tie_even, an odd floor adds one to that.
inline fn Lean.threshold(self, divisor: Int) -> Int {
  match self {
    :floor => 2 * divisor
    :tie_down | :tie_even => divisor
    :tie_up => divisor - 1
    :ceiling => 0
  }
}

// The mode rounds `x` to `y`, which is this many of the unit.
pub spec data Rounding { lane: Lane, x: Ratio, mode: Mode, count: Int, y: Ratio }

pub spec fn Rounding.is_by(self, unit: Trimmed, modes: Modes) -> Bool {
  modes & @mode.bit() != 0 and rounds(@mode, @x, unit, @count) and is_count(@count, @y, unit)
}

// Bounds what any of the modes makes of any number from the value's low end to its high end.
pub simd fn bound(value: Span, unit: Trimmed, modes: Modes, edit out: Span, groups: Groups) {
  claim out.loses(value.lost)
  claim out.lost == u64.max_value() or (out.places == unit.places and out.divisor == 1)
  claim every r: Rounding {
    if nearest_works()
        and r.lane < 8 * groups
        and value.holds(r.lane, r.x, false)
        and r.is_by(unit, modes) {
      out.holds(r.lane, r.y, false)
    }
  }

  simd512.enable()
  division = division_by(unit, value) else return out.lose()
  [lowest, highest] = extreme_leans[modes]
  division.lean_all(value.ends[0], lowest, unit.units, edit out.ends[0], groups)
  division.lean_all(value.ends[value.top], highest, unit.units, edit out.ends[1], groups)
  out.top = Int(lanes.mask_where(groups, k => out.ends[0][k] != out.ends[1][k]) != 0)
  out.set_scale(unit.places, 1, division.size, value.lost)
  prove every r: Rounding {
    if nearest_works()
        and r.lane < 8 * groups
        and value.holds(r.lane, r.x, false)
        and r.is_by(unit, modes) {
      out.holds(r.lane, r.y, false)
    }
  } by {
    leans_are_extreme(modes, r.mode)
    rounding_is_bounded(out, value, unit, division, lowest, highest, r)
  }
}

// Rounds each lane by the first lean, or by the second if it's negative.
inline fn Division.lean_all(
  self,
  units: Lanes,
  leans: [Lean; 2],
  unit: Int,
  edit out: Lanes,
  groups: Groups,
) {
  claim every k in 0..8 * groups { @leans_to(units[k], leans, unit, out[k]) }

  [plus, minus] = leans
  (plus_limit, minus_limit) = (plus.threshold(@divisor.value), minus.threshold(@divisor.value))
  (plus_odd, minus_odd) = (Int(plus is :tie_even), Int(minus is :tie_even))
  for group in 0..groups {
    (floors, rests) = @of(units, group)
    var row = [0; 8]
    for k in 0..8 {
      (limit, odd) = if floors[k] < 0 { (minus_limit, minus_odd) } else { (plus_limit, plus_odd) }
      row[k] = if rests[k] +% rests[k] +% (floors[k] & odd) > limit {
        floors[k] +% 1
      } else {
        floors[k]
      }
    }

    store_multiples(edit out, group, row, unit)
    prove every k in 8 * group..8 * group + 8 { @leans_to(units[k], leans, unit, out[k]) } by {
      lean_is_taken(self, units[k], floors[k - 8 * group], rests[k - 8 * group], leans, unit)
    }
  }
}

// Does what `bound` does, but keeps the value's scale if there's nothing to round.
pub inline fn bound_or_copy(
  value: Span,
  unit: Trimmed,
  modes: Modes,
  edit out: Span,
  groups: Groups,
) {
  claim out.loses(value.lost)
  claim every r: Rounding {
    if nearest_works()
        and r.lane < 8 * groups
        and value.holds(r.lane, r.x, false)
        and r.is_by(unit, modes) {
      out.holds(r.lane, r.y, false)
    }
  } by {
    if is_multiple(value, unit) { multiples_are_kept(value, unit, r) }
  }

  if is_multiple(value, unit) {
    out.set_copy(value, groups)
  } else {
    bound(value, unit, modes, edit out, groups)
  }
}

// `y` is `x` itself, or what the mode makes of it with this unit.
pub spec data Finer { lane: Lane, x: Number, y: Number, unit: Number, mode: Mode, parts: Int }

// If `is_nested`, the coarse unit is `parts` of this one. Otherwise it's merely no smaller.
pub spec fn Finer.is_under(self, coarse: Trimmed, is_nested: Bool) -> Bool {
  share = in_units(ratio.of(@unit), coarse)
  coarse.units > 0
    and (ratio.of(@y).equals(ratio.of(@x))
      or (rounding.is_rounding(@y, @x, @unit, @mode)
        and if is_nested { share.top * @parts == share.bottom } else { share.top <= share.bottom }))
}

const outermost_modes: Modes = Mode.floor.bit() | Mode.ceiling.bit()

// Bounds what any mode makes of the value, with this unit, a finer one or none. Those stay between
// this unit's neighbors if it's a multiple of theirs, and otherwise within a unit of them.
pub inline fn bound_finer(
  value: Span,
  unit: Trimmed,
  is_nested: Bool,
  edit out: Span,
  groups: Groups,
) {
  claim out.loses(value.lost)
  claim every f: Finer {
    if nearest_works()
        and f.lane < 8 * groups
        and value.holds(f.lane, ratio.of(f.x), false)
        and f.is_under(unit, is_nested) {
      out.holds(f.lane, ratio.of(f.y), false)
    }
  }

  if is_nested {
    bound_or_copy(value, unit, outermost_modes, edit out, groups)
    prove every f: Finer {
      if nearest_works()
          and f.lane < 8 * groups
          and value.holds(f.lane, ratio.of(f.x), false)
          and f.is_under(unit, true) {
        out.holds(f.lane, ratio.of(f.y), false)
      }
    } by {
      (below, above) = (neighbor(f, unit, :floor), neighbor(f, unit, :ceiling))
      neighbors_surround(f, unit)
      nested_stays_between(f, unit)
      span.between_is_held(out, f.lane, below.y, ratio.of(f.y), above.y)
    }

    return
  }

  bound(value, unit, outermost_modes, edit out, groups)
  spec narrow = out
  out.widen(unit.units, groups)
  prove every f: Finer {
    if nearest_works()
        and f.lane < 8 * groups
        and value.holds(f.lane, ratio.of(f.x), false)
        and f.is_under(unit, false) {
      out.holds(f.lane, ratio.of(f.y), false)
    }
  } by {
    (below, above) = (neighbor(f, unit, :floor), neighbor(f, unit, :ceiling))
    t = Trial { lane: f.lane, x: ratio.of(f.x), y: ratio.of(f.y), is_strict: false }
    if not is_in(narrow.lost, f.lane) {
      neighbors_surround(f, unit)
      span.between_is_held(narrow, f.lane, below.y, t.x, above.y)
      finer_stays_near(narrow, f, unit)
      prove out.holds(t.lane, t.y, false)
    }
  }
}
