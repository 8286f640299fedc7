// Exact fractions for claims to speak of, and what it means for one to lie between two integers.
import ./number { Number }
import ./rounding { Mode }

pub spec data Ratio { top: Int, bottom: Int } where bottom > 0

pub spec fn of(number: Number) -> Ratio { Ratio { top: number.top(), bottom: number.bottom() } }

pub spec fn whole(n: Int) -> Ratio { Ratio { top: n, bottom: 1 } }

pub spec fn Ratio.plus(self, other: Ratio) -> Ratio {
  Ratio { top: @top * other.bottom + other.top * @bottom, bottom: @bottom * other.bottom }
}

pub spec fn Ratio.negated(self) -> Ratio { Ratio { top: -@top, bottom: @bottom } }

pub spec fn Ratio.times(self, other: Ratio) -> Ratio {
  Ratio { top: @top * other.top, bottom: @bottom * other.bottom }
}

// Leaves zero as it is, so a claim has to rule that out by itself.
pub spec fn Ratio.inverse(self) -> Ratio {
  if @top > 0 {
    Ratio { top: @bottom, bottom: @top }
  } else if @top < 0 {
    Ratio { top: -@bottom, bottom: -@top }
  } else {
    self
  }
}

pub spec fn Ratio.power(self, n: Int) -> Ratio {
  Ratio { top: @top.power(n), bottom: @bottom.power(n) }
}

// Returns `self * factor / divisor`.
pub spec fn Ratio.scaled(self, factor: Int, divisor: Int) -> Ratio {
  Ratio { top: @top * factor, bottom: @bottom * max(divisor, 1) }
}

pub spec fn Ratio.equals(self, other: Ratio) -> Bool { @top * other.bottom == other.top * @bottom }

pub spec fn Ratio.is_below(self, other: Ratio) -> Bool { @top * other.bottom < other.top * @bottom }

// If `is_strict`, it isn't at either end unless the two are the same.
pub spec fn Ratio.lies(self, low: Int, high: Int, is_strict: Bool) -> Bool {
  if is_strict and low != high {
    low * @bottom < @top < high * @bottom
  } else {
    low * @bottom <= @top <= high * @bottom
  }
}

// Counts it in units of 1 / (divisor * 10^places), where `places` may be negative.
pub spec fn Ratio.on_scale(self, places: Int, divisor: Int) -> Ratio {
  opaque
  Ratio { top: @top * divisor * 10.power(places), bottom: @bottom * 10.power(-places) }
}

pub proof fn equal_ones_lie_alike(x: Ratio, y: Ratio, low: Int, high: Int, is_strict: Bool) {
  require x.equals(y), x.lies(low, high, is_strict)
  claim y.lies(low, high, is_strict)
}

pub proof fn sides_agree(x: Ratio, y: Ratio, n: Int) {
  require x.equals(y)
  claim (n * x.bottom < x.top) == (n * y.bottom < y.top)
  claim (n * x.bottom > x.top) == (n * y.bottom > y.top)
}

pub proof fn equals_is_transitive(x: Ratio, y: Ratio, z: Ratio) {
  require x.equals(y), y.equals(z)
  claim x.equals(z)
}

pub proof fn order_is_transitive(x: Ratio, y: Ratio, z: Ratio) {
  require not y.is_below(x), not z.is_below(y)
  claim not z.is_below(x) and (x.is_below(z) or not (x.is_below(y) or y.is_below(z)))
}

pub proof fn one_stays_one(n: Int) { claim 1.power(n) == 1 }

pub proof fn powers_multiply(x: Ratio, m: Int, n: Int) {
  spec (a, b) = (x.power(m), x.power(n))

  require x.top > 0, m >= 0, n >= 0

  claim a.times(b) == x.power(m + n) and a.top > 0 and b.top > 0
  claim if x.top >= x.bottom {
    a.top >= a.bottom and b.top >= b.bottom
  } else {
    a.top <= a.bottom and b.top <= b.bottom
  }

  power_of_sum(x.top, m, n)
  power_of_sum(x.bottom, m, n)
  power_grows_with_base(min(x.top, x.bottom), max(x.top, x.bottom), m)
  power_grows_with_base(min(x.top, x.bottom), max(x.top, x.bottom), n)
}

pub proof fn powers_keep_order(x: Ratio, y: Ratio, n: Int) {
  require x.top >= 0, not y.is_below(x)
  claim not y.power(n).is_below(x.power(n))

  power_grows_with_base(x.top * y.bottom, y.top * x.bottom, n)
  power_of_product(x.top, y.bottom, n)
}

pub proof fn places_add(p: Int, q: Int) {
  claim 10.power(p + q) * 10.power(-p) * 10.power(-q)
    == 10.power(p) * 10.power(q) * 10.power(-p - q)

  if p >= 0 and q >= 0 { power_of_sum(10, p, q) }
  if p < 0 and q < 0 { power_of_sum(10, -p, -q) }
  if p >= 0 and q < 0 {
    if p + q >= 0 { power_of_sum(10, p + q, -q) } else { power_of_sum(10, -p - q, p) }
  }

  if p < 0 and q >= 0 {
    if p + q >= 0 { power_of_sum(10, p + q, -p) } else { power_of_sum(10, -p - q, q) }
  }
}

// Says that multiplying by `factor / divisor` takes units from the first scale to the second.
pub spec fn converts(factor: Int, divisor: Int, from: (Int, Int), to: (Int, Int)) -> Bool {
  divisor > 0
    and factor * from.1 * 10.power(from.0 - to.0) == divisor * to.1 * 10.power(to.0 - from.0)
}

pub proof fn scale_changes(x: Ratio, factor: Int, divisor: Int, from: (Int, Int), to: (Int, Int)) {
  require converts(factor, divisor, from, to)
  claim x.on_scale(from.0, from.1).scaled(factor, divisor).equals(x.on_scale(to.0, to.1))

  places_add(from.0, to.0 - from.0)
  left = factor * from.1 * 10.power(from.0) * 10.power(-to.0)
  right = divisor * to.1 * 10.power(to.0) * 10.power(-from.0)
  both_sides_times(left, right, x.top * x.bottom)
}

pub proof fn both_sides_times(left: Int, right: Int, factor: Int) {
  require left == right
  claim left * factor == right * factor
}

pub proof fn scales_multiply(x: Ratio, y: Ratio, p: Int, d: Int, q: Int, e: Int) {
  claim x.on_scale(p, d).times(y.on_scale(q, e)).equals(x.times(y).on_scale(p + q, d * e))

  places_add(p, q)
  factors_cancel(
    x.top * y.top * d * e,
    x.bottom * y.bottom,
    10.power(p) * 10.power(q),
    10.power(-p) * 10.power(-q),
    10.power(p + q),
    10.power(-(p + q)),
  )
}

proof fn factors_cancel(top: Int, bottom: Int, a: Int, b: Int, c: Int, d: Int) {
  require bottom > 0, b > 0, d > 0, a * d == c * b
  claim Ratio { top: top * a, bottom: bottom * b }.equals(Ratio {
    top: top * c,
    bottom: bottom * d,
  })
}

// An inverse is on the opposite scale, but for the divisor.
pub proof fn scales_invert(y: Ratio, q: Int, e: Int) {
  require e > 0, y.on_scale(q, e).top != 0
  claim y.top != 0
  claim y.on_scale(q, e).inverse().scaled(e, 1).equals(y.inverse().on_scale(-q, 1))
}

pub proof fn scales_divide(x: Ratio, y: Ratio, p: Int, d: Int, q: Int, e: Int) {
  require e > 0, y.on_scale(q, e).top != 0
  claim y.top != 0
  claim x.on_scale(p, d)
    .times(y.on_scale(q, e).inverse())
    .scaled(e, 1)
    .equals(x.times(y.inverse()).on_scale(p - q, d))

  scales_invert(y, q, e)
  scales_multiply(x, y.inverse(), p, d, -q, 1)
}

pub proof fn equal_factors(x: Ratio, y: Ratio, factor: Ratio) {
  require x.equals(y)
  claim x.times(factor).equals(y.times(factor))
}

// If `units` is `x` on one scale, this is how it lies on another.
pub proof fn lies_rescaled(
  x: Ratio,
  units: Ratio,
  factor: Int,
  divisor: Int,
  from: (Int, Int),
  to: (Int, Int),
  low: Int,
  high: Int,
  is_strict: Bool,
) {
  require converts(factor, divisor, from, to), units.equals(x.on_scale(from.0, from.1))
  require units.scaled(factor, divisor).lies(low, high, is_strict)
  claim x.on_scale(to.0, to.1).lies(low, high, is_strict)

  (first, second) = (x.on_scale(from.0, from.1), x.on_scale(to.0, to.1))
  equal_ones_lie_alike(
    units.scaled(factor, divisor),
    first.scaled(factor, divisor),
    low,
    high,
    is_strict,
  )
  scale_changes(x, factor, divisor, from, to)
}

pub proof fn exact_rescaled(
  x: Ratio,
  before: Int,
  after: Int,
  factor: Int,
  divisor: Int,
  from: (Int, Int),
  to: (Int, Int),
) {
  require converts(factor, divisor, from, to), before * factor == after * divisor
  require x.on_scale(from.0, from.1).equals(whole(before))
  claim x.on_scale(to.0, to.1).equals(whole(after))

  lies_rescaled(x, whole(before), factor, divisor, from, to, after, after, false)
}

pub proof fn scale_keeps_order(x: Ratio, y: Ratio, places: Int, divisor: Int) {
  spec (a, b) = (x.on_scale(places, divisor), y.on_scale(places, divisor))

  require divisor > 0

  claim a.is_below(b) == x.is_below(y) and b.is_below(a) == y.is_below(x)
  claim a.equals(b) == x.equals(y)
}

pub proof fn scale_keeps_sums(x: Ratio, y: Ratio, places: Int, divisor: Int) {
  claim x.on_scale(places, divisor)
    .plus(y.on_scale(places, divisor))
    .equals(x.plus(y).on_scale(places, divisor))
  claim y.on_scale(places, divisor).negated() == y.negated().on_scale(places, divisor)

  unfold x.on_scale(places, divisor)
}

// What's linear in a number is never less than at both of its ends.
pub proof fn line_is_above_zero(
  x: Ratio,
  low: Int,
  high: Int,
  is_strict: Bool,
  slope: Int,
  base: Int,
) {
  spec height = slope * x.top + base * x.bottom

  require x.lies(low, high, is_strict), slope * low + base >= 0, slope * high + base >= 0

  claim height >= 0
  claim if is_strict and height == 0 { slope * low + base == 0 and slope * high + base == 0 }
}

// The ends of two numbers, which make four corners.
pub spec data Box { x_low: Int, x_high: Int, y_low: Int, y_high: Int, is_strict: Bool }

pub spec fn Box.has(self, x: Ratio, y: Ratio) -> Bool {
  x.lies(@x_low, @x_high, @is_strict) and y.lies(@y_low, @y_high, @is_strict)
}

// A function that's linear in each of two numbers.
pub spec data Saddle { xy: Int = 0, x: Int = 0, y: Int = 0, base: Int = 0 }

pub spec fn Saddle.at(self, x: Int, y: Int) -> Int { @xy * x * y + @x * x + @y * y + @base }

// Its value at two fractions, times both of their bottoms.
pub spec fn Saddle.height(self, x: Ratio, y: Ratio) -> Int {
  @xy * x.top * y.top + @x * x.top * y.bottom + @y * y.top * x.bottom + @base * x.bottom * y.bottom
}

pub spec fn Saddle.less(self, count: Int, other: Saddle) -> Saddle {
  Saddle {
    xy: @xy - count * other.xy,
    x: @x - count * other.x,
    y: @y - count * other.y,
    base: @base - count * other.base,
  }
}

pub proof fn saddle_is_above_zero(f: Saddle, box: Box, x: Ratio, y: Ratio) {
  spec height = f.height(x, y)

  require box.has(x, y)
  require f.at(box.x_low, box.y_low) >= 0, f.at(box.x_low, box.y_high) >= 0
  require f.at(box.x_high, box.y_low) >= 0, f.at(box.x_high, box.y_high) >= 0

  claim height >= 0
  claim if box.is_strict and height == 0 {
    f.at(box.x_low, box.y_low) == 0
      and f.at(box.x_low, box.y_high) == 0
      and f.at(box.x_high, box.y_low) == 0
      and f.at(box.x_high, box.y_high) == 0
  }

  line_is_above_zero(
    x,
    box.x_low,
    box.x_high,
    box.is_strict,
    f.xy * box.y_low + f.x,
    f.y * box.y_low + f.base,
  )
  line_is_above_zero(
    x,
    box.x_low,
    box.x_high,
    box.is_strict,
    f.xy * box.y_high + f.x,
    f.y * box.y_high + f.base,
  )
  line_is_above_zero(
    y,
    box.y_low,
    box.y_high,
    box.is_strict,
    f.xy * x.top + f.y * x.bottom,
    f.x * x.top + f.base * x.bottom,
  )
}

pub proof fn order_is_kept(a: Int, b: Int, factor: Int) {
  require factor > 0
  claim (a < b) == (a * factor < b * factor) and (a > b) == (a * factor > b * factor)
}

pub spec fn rounds_to_whole(mode: Mode, x: Ratio, count: Int) -> Bool {
  opaque
  rounding.obeys(mode, count * x.bottom - x.top, x.bottom, count, x.top < 0)
}

// No mode takes a greater number to a lesser one.
pub proof fn rounding_keeps_order(mode: Mode, x: Ratio, x_count: Int, y: Ratio, y_count: Int) {
  require rounds_to_whole(mode, x, x_count), rounds_to_whole(mode, y, y_count), not y.is_below(x)
  claim x_count <= y_count

  if x_count <= y_count { return }
  rounds_alike(mode, x, x_count, y.bottom)
}

proof fn rounds_alike(mode: Mode, x: Ratio, count: Int, factor: Int) {
  require rounds_to_whole(mode, x, count), factor > 0
  claim rounds_to_whole(mode, x.scaled(factor, factor), count)
}
