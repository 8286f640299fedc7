// A number for each of up to 64 rows, as integers on one scale.
//
// A number that fits in a word is exact. One that doesn't, such as a power with a thousand digits,
// is kept as two integers that it lies strictly between. That nearly always settles how it rounds.
// The same arithmetic bounds what a whole family of candidates can give, and then the ends are
// possible too. A lane that can't be bounded is lost, and its row has to be replayed on Numbers.
part power, proofs/span, proofs/corners, proofs/power

import cpu/simd512
import ./cells { Places, tens, tens_are_powers }
import ./lanes {
  Divisor, Factor, Groups, Lane, Lanes, Magnitude, Mask, bracket, fill, fill_pair, first_lanes,
  for_each_in, is_bracket, is_in, is_within, nearest_works, lane_count, mask_where, max_quotient,
  max_scaled_quotient, max_size,
}
import ./number { Number, Short }
import ./ratio { Box, Ratio, Saddle, order_is_kept }
import ./value { Operator, Value, max_exponent }

// A lane's number is its units over `divisor * 10^places`. Dividing by a constant only changes
// `divisor`, so it's exact.
pub data Span {
  ends: [Lanes; 2] = [[0; lane_count]; 2],
  top: Int where 0 <= it <= 1 = 0,  // which of `ends` is the high one: 0 if every lane is exact
  places: Int = 0,
  divisor: Factor = 1,
  size: Magnitude = 0,           // no lane's units are larger than this, unless it's lost
  lost: Mask = u64.max_value(),  // these lanes may hold anything
  is_constant: Bool = false,
}

// The lane is lost, or else the number lies between its ends, which are within the span's size.
pub spec fn Span.holds(self, lane: Lane, x: Ratio, is_strict: Bool) -> Bool {
  opaque
  is_in(@lost, lane) or (@fits(lane) and @units(x).lies(@low(lane), @high(lane), is_strict))
}

pub spec fn Span.fits(self, lane: Lane) -> Bool {
  -@size <= @low(lane) <= @high(lane) <= @size
    and (not @is_constant or (@top == 0 and @divisor == 1 and @low(lane) == @low(0)))
}

pub spec fn Span.is_exact(self, lane: Lane) -> Bool {
  not is_in(@lost, lane) and @low(lane) == @high(lane)
}

pub spec fn Span.units(self, x: Ratio) -> Ratio { x.on_scale(@places, @divisor) }

// Two numbers that a claim follows through one lane.
pub spec data Trial { lane: Lane, x: Ratio, y: Ratio, is_strict: Bool }

pub spec fn Trial.is_held(self, a: Span, b: Span, groups: Groups) -> Bool {
  nearest_works()
    and @lane < 8 * groups
    and a.holds(@lane, @x, @is_strict)
    and b.holds(@lane, @y, @is_strict)
}

pub spec fn Span.loses(self, lanes: Mask) -> Bool { lanes & ~@lost == 0 }

// A number as `units / 10^places`, with no zero at the end of its units.
pub data Trimmed { units: Int, places: Int }

pub spec fn Trimmed.is_of(self, x: Ratio) -> Bool {
  x.on_scale(@places, 1).equals(ratio.whole(@units))
}

pub fn trimmed(number: Number) -> Trimmed? {
  claim if result is some(found) {
    found.is_of(ratio.of(number)) and is_within(found.units, max_size)
  }

  :short(short) = number else return none
  var units = try Int.of(short.units), places: Int = try tens.find(try Int.of(short.scale))
  proof tens_are_powers(places)
  while units != 0 and units % 10 == 0 {
    proof ratio.exact_rescaled(
      ratio.of(number),
      units,
      units / 10,
      1,
      10,
      (places, 1),
      (places - 1, 1),
    )
    (units, places) = (units / 10, places - 1)
  }

  if -max_size <= units <= max_size { Trimmed { units, places } } else { none }
}

pub fn Span.constant(number: Number) -> Span {
  claim every lane: Lane { result.holds(lane, ratio.of(number), true) }

  Trimmed { units, places } = trimmed(number) else return Span {}
  Span { ends: [[units; lane_count]; 2], places, size: units.abs(), lost: 0, is_constant: true }
}

pub inline fn Span.low(self, lane: Lane) -> Int { @ends[0][lane] }

pub inline fn Span.high(self, lane: Lane) -> Int { @ends[@top][lane] }

// Says that each lane's two ends are the same, so that every lane is exact unless it's lost. They
// may happen to be the same when this is false, too.
pub inline fn Span.has_same_ends(self) -> Bool { @top == 0 }

// Returns the number that these units stand for.
pub fn Span.number(self, units: Int) -> Number { number_on_scale(units, @places, @divisor) }

pub fn number_on_scale(units: Int, places: Int, divisor: Factor) -> Number {
  claim ratio.of(result).on_scale(places, divisor).equals(ratio.whole(units))

  if 0 <= places <= 18 {
    proof tens_are_powers(places)
    return :short(Short { units, scale: i128(divisor) * tens[places] })
  }

  power = Number.whole(10).power(places.abs())
  proof ratio.one_stays_one(places.abs())
  scale = if places < 0 {
    power
  } else {
    power.reciprocal() else panic("a power of ten isn't zero")
  }

  prove scale.top() * 10.power(places) == scale.bottom() * 10.power(-places)
  scale.times(:short(Short { units, scale: divisor }))
}

// Returns the lanes whose number isn't known exactly.
pub inline fn Span.inexact(self, groups: Groups) -> Mask {
  claim every k in 0..8 * groups { is_in(result, k) == (is_in(@lost, k) or @low(k) != @high(k)) }

  if @has_same_ends() { @lost } else { @lost | mask_where(groups, k => @ends[0][k] != @ends[1][k]) }
}

inline fn Span.is_never_negative(self, groups: Groups) -> Bool {
  mask_where(groups, k => @low(k) < 0) == 0
}

pub fn Span.lose(edit self) {
  claim @lost == u64.max_value()
  claim every lane: Lane, x: Ratio, is_strict: Bool { @holds(lane, x, is_strict) }

  @set_scale(0, 1, 0, u64.max_value())
  @top = 0
}

// Says how the ends are to be read, and leaves them as they are.
pub inline fn Span.set_scale(edit self, places: Int, divisor: Factor, size: Magnitude, lost: Mask) {
  (@places, @divisor, @size, @lost, @is_constant) = (places, divisor, size, lost, false)
}

// Returns `factor * 10^power`, or none if that's too large for a lane.
pub inline fn times_ten_to(factor: Int, power: Int) -> Factor? {
  claim if result is some(product) { power >= 0 and product == factor * 10.power(power) }

  ten_power = try tens.get(power)
  lane_product(factor, ten_power)
}

pub inline fn lane_product(a: Int, b: Int) -> Factor? { Factor.of(try a.checked_mul(b)) }

// Returns how many digits have to go from a number of this size for `divide` to find what's left.
fn excess_digits(size: i128) -> Size {
  claim size <= max_quotient * 10.power(result)

  var count = 0, allowed = i128(max_quotient)
  while size > allowed { (count, allowed) = (count + 1, allowed * 10) }

  count
}

// Returns a size for a quotient, whichever way it's rounded.
pub inline fn quotient_size(size: i128, divisor: Factor) -> i128 {
  claim if size >= 0 { size < result * divisor }

  if Int.of(size) is some(short) { i128(short / divisor) + 1 } else { size / divisor + 1 }
}

pub inline fn Span.set_copy(edit self, a: Span, groups: Groups) {
  claim (@places, @divisor, @size, @lost, @is_constant)
    == (a.places, a.divisor, a.size, a.lost, false)
  claim every k in 0..8 * groups { @low(k) == a.low(k) and @high(k) == a.high(k) }

  fill(edit @ends[0], groups, k => a.ends[0][k])
  if a.top == 1 { fill(edit @ends[1], groups, k => a.ends[1][k]) }
  @top = a.top
  @set_scale(a.places, a.divisor, a.size, a.lost)
}

// Loses the other lanes, and brings `size` down to what these hold. Each operation only adds to the
// size, so a value that's carried from row to row would otherwise lose its digits.
pub simd fn Span.narrow_to(edit self, kept: Mask, groups: Groups) {
  spec before = old self
  claim @loses(before.lost)
  claim every lane: Lane, x: Ratio, is_strict: Bool {
    if lane < 8 * groups and before.holds(lane, x, is_strict) { @holds(lane, x, is_strict) }
  }

  simd512.enable()
  lost = @lost | ~kept
  var most = 0
  for k in 0..8 * groups {
    most = max(most, if is_in(lost, k) { 0 } else { max(0 -% @low(k), @high(k)) })
  }

  (@size, @lost) = (min(most, @size), lost)
}

// Moves each end out by this many units.
pub fn Span.widen(edit self, units: Magnitude, groups: Groups) {
  spec before = old self
  claim @loses(before.lost)
  claim every t: Trial {
    if t.lane < 8 * groups
        and before.holds(t.lane, t.x, false)
        and before.is_near(t.x, t.y, units) {
      @holds(t.lane, t.y, false)
    }
  }

  size = Magnitude.of(@size + units) else return @lose()
  for k in 0..8 * groups {
    (@ends[0][k], @ends[1][k]) = (@low(k) -% units, @high(k) +% units)
  }

  @top = 1
  @set_scale(@places, @divisor, size, @lost)
  prove every t: Trial {
    if t.lane < 8 * groups
        and before.holds(t.lane, t.x, false)
        and before.is_near(t.x, t.y, units) {
      @holds(t.lane, t.y, false)
    }
  } by {
    widened_holds(self, before, t, units)
  }
}

pub spec fn Span.is_near(self, x: Ratio, y: Ratio, units: Int) -> Bool {
  opaque
  @units(y).plus(@units(x).negated()).lies(-units, units, false)
}

// Moves apart the ends that differ, so that neither is possible. Where they're equal, so is the
// number.
pub simd fn Span.enclose(edit self, groups: Groups) {
  spec before = old self
  claim @loses(before.lost)
  claim every lane: Lane, x: Ratio {
    if lane < 8 * groups and before.holds(lane, x, false) { @holds(lane, x, true) }
  }

  simd512.enable()
  if @has_same_ends() { return }
  size = Magnitude.of(@size + 1) else return @lose()
  for k in 0..8 * groups {
    invariant every j in 0..lane_count {
      moved = Int(j < k and before.low(j) != before.high(j))
      @low(j) == before.low(j) -% moved and @high(j) == before.high(j) +% moved
    }

    slack = Int(@ends[0][k] != @ends[1][k])
    (@ends[0][k], @ends[1][k]) = (@ends[0][k] -% slack, @ends[1][k] +% slack)
  }

  @set_scale(@places, @divisor, size, @lost)
}

// Returns wider bounds, with at least one digit fewer.
pub simd fn Span.shortened(self, groups: Groups) -> Span {
  claim result.loses(@lost)
  claim every lane: Lane, x: Ratio, is_strict: Bool {
    if nearest_works() and lane < 8 * groups and @holds(lane, x, is_strict) {
      result.holds(lane, x, is_strict)
    }
  }

  simd512.enable()
  if @size < 10 { return Span {} }
  excess = excess_digits(@size)
  dropped = max(excess, 1)
  divisor = Divisor.new(tens[dropped])
  var short = Span { top: 1 }
  short.set_scale(@places - dropped, @divisor, @size / divisor.value + 1, @lost)
  fill_pair(
    edit short.ends,
    groups,
    k => (divisor.bracket(@low(k), 1).0, divisor.bracket(@high(k), 1).1),
  )
  prove every lane: Lane, x: Ratio, is_strict: Bool {
    if nearest_works() and lane < 8 * groups and @holds(lane, x, is_strict) {
      short.holds(lane, x, is_strict)
    }
  } by {
    shortened_holds(self, short, lane, x, is_strict, divisor)
  }

  short
}

// An undefined value has to be lost.
pub spec fn Span.holds_value(self, lane: Lane, value: Value, is_strict: Bool) -> Bool {
  match value {
    :number(number) => @holds(lane, ratio.of(number), is_strict)
    :undefined(_) => is_in(@lost, lane)
  }
}

// Says that if `a` and `b` hold the two operands, this holds what ./value makes of them.
pub spec fn Span.follows(self, operator: Operator, a: Span, b: Span, e: Example) -> Bool {
  opaque
  if not (a.holds_value(e.lane, e.left, e.is_strict)
      and b.holds_value(e.lane, e.right, e.is_strict)) {
    return true
  }

  if not value.is_result(e.answer, operator, e.left, e.right) { return true }
  if operator is :less | :at_most | :equal | :unequal and e.answer is :number(truth) {
    @holds_truth(e.lane, truth.top() != 0)
  } else {
    @holds_value(e.lane, e.answer, e.is_strict)
  }
}

pub spec data Example { lane: Lane, left: Value, right: Value, answer: Value, is_strict: Bool }

pub inline fn Span.apply(edit self, operator: Operator, a: Span, b: Span, groups: Groups) {
  claim every e: Example {
    if nearest_works() and e.lane < 8 * groups { @follows(operator, a, b, e) }
  } by {
    answer_is_followed(self, operator, a, b, groups, e)
  }

  match operator {
    :multiply => @set_product(a, b, groups)
    :divide => @set_quotient(a, b, groups)
    :power => @set_power(a, b, groups)
    :add | :subtract | :min | :max | :less | :at_most | :equal | :unequal => {
      @set_on_common_scale(operator, a, b, groups)
    }
  }
}

// A scale that serves for two spans, and what each one's units are multiplied by to get there.
pub data CommonScale {
  places: Int,
  divisor: Factor,
  a_factor: Factor,
  b_factor: Factor,
  size: Magnitude,
}

pub spec fn CommonScale.serves(self, a: Span, b: Span) -> Bool {
  ratio.converts(@a_factor, 1, (a.places, a.divisor), (@places, @divisor))
    and ratio.converts(@b_factor, 1, (b.places, b.divisor), (@places, @divisor))
    and a.size * @a_factor + b.size * @b_factor < @size
}

pub inline fn common_scale(a: Span, b: Span) -> CommonScale? {
  claim if result is some(scale) { scale.serves(a, b) }

  places = max(a.places, b.places)
  (a_share, b_share) = if a.divisor == b.divisor { (1, 1) } else { (b.divisor, a.divisor) }
  a_factor = try times_ten_to(a_share, places - a.places)
  b_factor = try times_ten_to(b_share, places - b.places)
  size = try Magnitude.of(i128(a.size) * a_factor + i128(b.size) * b_factor + 1)
  CommonScale { places, divisor: try lane_product(a.divisor, a_share), a_factor, b_factor, size }
}

// Returns lanes in which the two are surely the same number.
pub simd fn Span.same_lanes(self, other: Span, groups: Groups) -> Mask {
  claim every t: Trial {
    if t.is_held(self, other, groups) and is_in(result, t.lane) { t.x.equals(t.y) }
  }

  simd512.enable()
  scale = common_scale(self, other) else return 0
  same = mask_where(groups, k => @low(k) *% scale.a_factor == other.low(k) *% scale.b_factor)
  prove every t: Trial {
    if t.is_held(self, other, groups)
        and is_in(same, t.lane)
        and @is_exact(t.lane)
        and other.is_exact(t.lane) {
      t.x.equals(t.y)
    }
  } by {
    ends_decide_order(self, other, scale, t)
  }

  same & ~@inexact(groups) & ~other.inexact(groups)
}

// A comparison's answer is 0 or 1, and may be at either end.
pub spec fn Span.holds_truth(self, lane: Lane, is_true: Bool) -> Bool {
  is_in(@lost, lane) or 0 <= @low(lane) <= Int(is_true) <= @high(lane) <= 1
}

spec fn Span.holds_linear(self, operator: Operator, t: Trial) -> Bool {
  opaque
  match operator {
    :add => @holds(t.lane, t.x.plus(t.y), t.is_strict)
    :subtract => @holds(t.lane, t.x.plus(t.y.negated()), t.is_strict)
    :min => @holds(t.lane, if t.y.is_below(t.x) { t.y } else { t.x }, t.is_strict)
    :max => @holds(t.lane, if t.x.is_below(t.y) { t.y } else { t.x }, t.is_strict)
    :less | :at_most | :equal | :unequal => @holds_truth(t.lane, is_true(operator, t.x, t.y))
    :multiply | :divide | :power => true
  }
}

spec fn is_true(comparison: Operator, x: Ratio, y: Ratio) -> Bool {
  match comparison {
    :less => x.is_below(y)
    :at_most => not y.is_below(x)
    :equal => x.equals(y)
    else => not x.equals(y)
  }
}

simd fn Span.set_on_common_scale(edit self, operator: Operator, a: Span, b: Span, groups: Groups) {
  claim @loses(a.lost | b.lost)
  claim every t: Trial {
    if t.is_held(a, b, groups) { @holds_linear(operator, t) }
  }

  simd512.enable()
  if a.lost | b.lost == u64.max_value() { return @lose() }
  scale = common_scale(a, b) else {
    if (a.places, a.size) >= (b.places, b.size) {
      return @set_on_common_scale(operator, a.shortened(groups), b, groups)
    }

    return @set_on_common_scale(operator, a, b.shortened(groups), groups)
  }

  if operator is :add | :subtract {
    @set_sum(operator, a, b, scale, groups)
  } else {
    @set_compared(operator, a, b, scale, groups)
  }
}

inline fn Span.set_sum(
  edit self,
  operator: Operator,
  a: Span,
  b: Span,
  scale: CommonScale,
  groups: Groups,
) {
  proved require scale.serves(a, b), operator is :add | :subtract
  claim @lost == a.lost | b.lost
  claim every t: Trial {
    if t.is_held(a, b, groups) { @holds_linear(operator, t) }
  }

  x = scale.a_factor
  (y, first, second) = if operator is :add {
    (Int(scale.b_factor), 0, Int(b.top))
  } else {
    (-scale.b_factor, Int(b.top), 0)
  }

  @top = max(a.top, b.top)
  @set_scale(scale.places, scale.divisor, scale.size, a.lost | b.lost)
  fill(edit @ends[0], groups, k => a.low(k) *% x +% b.ends[first][k] *% y)
  if @top == 1 {
    fill(edit @ends[1], groups, k => a.high(k) *% x +% b.ends[second][k] *% y)
  }

  prove every t: Trial {
    if t.is_held(a, b, groups) { @holds_linear(operator, t) }
  } by {
    sum_holds(self, operator, a, b, scale, t)
  }
}

inline fn Span.set_compared(
  edit self,
  operator: Operator,
  a: Span,
  b: Span,
  scale: CommonScale,
  groups: Groups,
) {
  proved require scale.serves(a, b), operator is not :add | :subtract
  claim @lost == a.lost | b.lost
  claim every t: Trial {
    if t.is_held(a, b, groups) { @holds_linear(operator, t) }
  }

  (x, y) = (scale.a_factor, scale.b_factor)
  @top = max(a.top, b.top)
  if operator is :min | :max {
    @set_scale(scale.places, scale.divisor, scale.size, a.lost | b.lost)
  } else {
    @set_scale(0, 1, 1, a.lost | b.lost)
  }

  fill_pair(edit @ends, groups, k => {
    compared(operator, a.low(k) *% x, a.high(k) *% x, b.low(k) *% y, b.high(k) *% y)
  })

  prove every t: Trial {
    if t.is_held(a, b, groups) { @holds_linear(operator, t) }
  } by {
    compared_holds(self, operator, a, b, scale, t)
  }
}

// A comparison that might go either way gives 0 and 1.
inline fn compared(
  operator: Operator,
  a_low: Int,
  a_high: Int,
  b_low: Int,
  b_high: Int,
) -> (Int, Int) {
  // Where the bounds overlap, the answer could be at one of their ends, so those move out.
  slack = Int((a_low < b_high) & (b_low < a_high))
  (is_same, may_be_same) =
    ((a_low >= b_high) & (b_low >= a_high), (a_low <= b_high) & (b_low <= a_high))
  match operator {
    :min => (min(a_low, b_low) -% slack, min(a_high, b_high) +% slack)
    :max => (max(a_low, b_low) -% slack, max(a_high, b_high) +% slack)
    :less => (Int(a_high < b_low), Int(a_low < b_high))
    :at_most => (Int(a_high <= b_low), Int(a_low <= b_high))
    :equal => (Int(is_same), Int(may_be_same))
    else => (Int(not may_be_same), Int(not is_same))
  }
}

// A lane that's lost in the branch that isn't taken doesn't count.
pub spec fn Span.holds_choice(
  self,
  condition: Span,
  a: Span,
  b: Span,
  t: Trial,
  is_true: Bool,
) -> Bool {
  opaque
  not condition.holds_truth(t.lane, is_true)
    or (@holds(t.lane, if is_true { t.x } else { t.y }, t.is_strict)
      and (is_in(@lost, t.lane)
        or not is_in(condition.lost | if is_true { a.lost } else { b.lost }, t.lane)))
}

pub simd fn Span.set_choice(edit self, condition: Span, a: Span, b: Span, groups: Groups) {
  claim every t: Trial, is_true: Bool {
    if t.is_held(a, b, groups) { @holds_choice(condition, a, b, t, is_true) }
  }

  simd512.enable()
  scale = common_scale(a, b) else {
    if max(a.lost, b.lost) == u64.max_value() { return @lose() }
    if (a.places, a.size) >= (b.places, b.size) {
      short = a.shortened(groups)
      @set_choice(condition, short, b, groups)
      prove every t: Trial, is_true: Bool {
        if t.is_held(a, b, groups) { @holds_choice(condition, a, b, t, is_true) }
      } by {
        prove @holds_choice(condition, short, b, t, is_true)
      }
    } else {
      short = b.shortened(groups)
      @set_choice(condition, a, short, groups)
      prove every t: Trial, is_true: Bool {
        if t.is_held(a, b, groups) { @holds_choice(condition, a, b, t, is_true) }
      } by {
        prove @holds_choice(condition, a, short, t, is_true)
      }
    }

    return
  }

  may_hold = mask_where(groups, k => condition.high(k) != 0)
  may_fail = mask_where(groups, k => condition.low(k) == 0)
  @top = max(condition.top, max(a.top, b.top))
  @set_scale(
    scale.places,
    scale.divisor,
    scale.size,
    condition.lost | (may_hold & a.lost) | (may_fail & b.lost),
  )
  fill_pair(edit @ends, groups, k => chosen(condition, a, b, scale, k))
  prove every t: Trial, is_true: Bool {
    if t.is_held(a, b, groups) { @holds_choice(condition, a, b, t, is_true) }
  } by {
    choice_holds(self, condition, a, b, scale, t, is_true)
  }
}

inline fn chosen(condition: Span, a: Span, b: Span, scale: CommonScale, k: Lane) -> (Int, Int) {
  (a_low, a_high) = (a.low(k) *% scale.a_factor, a.high(k) *% scale.a_factor)
  (b_low, b_high) = (b.low(k) *% scale.b_factor, b.high(k) *% scale.b_factor)
  (is_true, is_false) = (condition.low(k) != 0, condition.high(k) == 0)
  (
    if is_true { a_low } else if is_false { b_low } else { min(a_low, b_low) -% 1 },
    if is_true { a_high } else if is_false { b_high } else { max(a_high, b_high) +% 1 },
  )
}

// Bounds a product or a quotient by its values at the ends of `a` and `b`. `at` returns the floor
// and the ceiling of one of those. `flip` is 1 if a greater `b` gives a lesser value.
inline fn Span.set_by_corners(
  edit self,
  a: Span,
  b: Span,
  flip: Int,
  groups: Groups,
  at: fn(Int, Int) -> (Int, Int),
) {
  claim every k in 0..8 * groups {
    corners = Corners {
      p: at(a.low(k), b.low(k)),
      q: at(a.low(k), b.high(k)),
      r: at(a.high(k), b.low(k)),
      s: at(a.high(k), b.high(k)),
    }

    corners.give(@low(k), @high(k), flip, a.low(k) >= 0 and b.low(k) >= 0)
  }

  @top = 1
  if a.top + b.top == 0 {
    fill_pair(edit @ends, groups, k => at(a.low(k), b.low(k)))
  } else if a.is_never_negative(groups) and b.is_never_negative(groups) {
    (least, most) = if flip == 0 { (0, b.top) } else { (b.top, 0) }
    fill_pair(
      edit @ends,
      groups,
      k => (at(a.low(k), b.ends[least][k]).0, at(a.high(k), b.ends[most][k]).1),
    )
  } else {
    fill_pair(edit @ends, groups, k => {
      (p, q) = (at(a.low(k), b.low(k)), at(a.low(k), b.high(k)))
      (r, s) = (at(a.high(k), b.low(k)), at(a.high(k), b.high(k)))
      (min(min(p.0, q.0), min(r.0, s.0)), max(max(p.1, q.1), max(r.1, s.1)))
    })
  }
}

spec fn Span.holds_product(self, t: Trial) -> Bool { @holds(t.lane, t.x.times(t.y), t.is_strict) }

simd fn Span.set_product(edit self, a: Span, b: Span, groups: Groups) {
  claim @loses(a.lost | b.lost)
  claim every t: Trial {
    if t.is_held(a, b, groups) { @holds_product(t) }
  }

  simd512.enable()
  (size, lost) = (i128(a.size) * b.size, a.lost | b.lost)
  if lost == u64.max_value() { return @lose() }
  divisor = lane_product(a.divisor, b.divisor) else return @lose()
  places = a.places + b.places
  if places.abs() > max_places { return @lose() }
  if size <= max_size {
    @set_scale(places, divisor, Int(size), lost)
    if a.top + b.top != 0 {
      @set_by_corners(a, b, 0, groups, (x, y) => (x *% y, x *% y))
    } else {
      @top = 0
      fill(edit @ends[0], groups, k => a.low(k) *% b.low(k))
    }

    prove every t: Trial {
      if t.is_held(a, b, groups) { @holds_product(t) }
    } by {
      short_product_holds(self, a, b, t)
    }

    return
  }

  dropped = excess_digits(size)
  power = tens.get(dropped) else {
    if a.size >= b.size { return @set_product(a.shortened(groups), b, groups) }
    return @set_product(a, b.shortened(groups), groups)
  }

  shift = Divisor.new(power)
  @set_scale(places - dropped, divisor, Int(quotient_size(size, power)), lost)
  @set_by_corners(a, b, 0, groups, (x, y) => shift.bracket(x, y))
  prove every t: Trial {
    if t.is_held(a, b, groups) { @holds_product(t) }
  } by {
    long_product_holds(self, a, b, t, shift)
  }
}

// Numbers on a scale beyond this are left to Numbers, so that a chain of squares can't overflow it.
const max_places = 100

spec fn Span.holds_quotient(self, t: Trial) -> Bool {
  @holds(t.lane, t.x.times(t.y.inverse()), t.is_strict) and (t.y.top != 0 or is_in(@lost, t.lane))
}

simd fn Span.set_quotient(edit self, a: Span, b: Span, groups: Groups) {
  claim @loses(a.lost | b.lost)
  claim every t: Trial {
    if t.is_held(a, b, groups) { @holds_quotient(t) }
  }

  simd512.enable()
  if (a.places - b.places).abs() > max_places { return @lose() }
  if b.is_constant and b.low(0) > 0 and lane_product(a.divisor, b.low(0)) is some(divisor) {
    @set_copy(a, groups)
    @set_scale(a.places - b.places, divisor, a.size, a.lost | b.lost)
    prove every t: Trial {
      if t.is_held(a, b, groups) { @holds_quotient(t) }
    } by {
      constant_quotient_holds(self, a, b, t)
    }

    return
  }

  lost = a.lost | b.lost | mask_where(groups, k => (b.low(k) <= 0) & (b.high(k) >= 0))
  if lost == u64.max_value() { return @lose() }
  least = b.least_gap(lost, groups)
  scale = quotient_scale(a, b, least) else return @set_quotient(a.shortened(groups), b, groups)
  @set_scale(scale.places, a.divisor, scale.size, lost)
  @set_by_corners(a, b, 1, groups, (x, y) => scale.bracket(x, y))
  prove every t: Trial {
    if t.is_held(a, b, groups) { @holds_quotient(t) }
  } by {
    quotient_holds(self, a, b, t, scale, least)
  }
}

// Returns how near to zero the span comes, outside these lanes.
inline fn Span.least_gap(self, skipped: Mask, groups: Groups) -> Factor {
  claim every k in 0..8 * groups { is_in(skipped, k) or result <= max(@low(k), 0 -% @high(k)) }

  var gaps = [0; lane_count], least = max_size
  fill(edit gaps, groups, k => if is_in(skipped, k) {
    max_size
  } else {
    max(@low(k), 0 -% @high(k))
  })

  for k in 0..8 * groups { least = min(least, gaps[k]) }
  least
}

// A dividend is multiplied by `first * second`, which may take two words.
data QuotientScale { first: Factor, second: Factor, places: Int, size: Magnitude }

spec fn QuotientScale.serves(self, a: Span, b: Span, least: Int) -> Bool {
  more = @places - (a.places - b.places)
  more >= 0
    and @first * @second == b.divisor * 10.power(more)
    and a.size * @first * @second <= max_scaled_quotient * least
    and a.size * @first * @second <= @size * least
}

// Gives the quotient as many digits as a division can find. Returns none if it has too many
// already.
inline fn quotient_scale(a: Span, b: Span, least: Factor) -> QuotientScale? {
  claim if result is some(scale) { scale.serves(a, b, least) }

  var first = Int(b.divisor), second = 1, more = 0
  var size = i128(a.size) * first
  (limit, places) = (i128(max_scaled_quotient) * least, a.places - b.places)
  if size > limit { return none }
  while size * 10 <= limit and places + more < max_quotient_places and second <= max_size / 10 {
    invariant size == a.size * first * second and 0 <= size <= limit

    if first <= max_size / 10 { first *= 10 } else { second *= 10 }
    (more, size) = (more + 1, size * 10)
  }

  QuotientScale { first, second, places: places + more, size: Int(quotient_size(size, least)) }
}

inline fn QuotientScale.bracket(self, x: Int, y: Int) -> (Int, Int) {
  bracket(lanes.divide_scaled(if y < 0 { 0 -% x } else { x }, @first, @second, max(y, 0 -% y)))
}

// A tiny quotient with more places than this couldn't be rounded or added to.
const max_quotient_places = 18
