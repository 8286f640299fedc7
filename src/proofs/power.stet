// How much a power in fixed point can fall short, and why its span still holds the exact one.
part of span

// What 1 is, in fixed point.
const fixed_one: i128 = 1 << 90

spec fn lane_of(all: [Fixed; 8], lane: Lane) -> Limbs { limbs_in(all[lane / 8], lane % 8) }

spec fn are_limbs(x: Limbs) -> Bool {
  x.0 < limb_base and x.1 < limb_base and x.2 < limb_base and x.3 < limb_base
}

spec fn value_of(x: Limbs) -> Int {
  ((Int(x.0) * limb_base + x.1) * limb_base + x.2) * limb_base + x.3
}

spec fn have_grown(now: Overflows, before: Overflows) -> Bool {
  every g in 0..8, k in 0..8 { now[g][k] >= before[g][k] }
}

spec fn have_other_limbs(now: [Fixed; 8], before: [Fixed; 8], index: Int) -> Bool {
  every g in 0..8, i in 0..4 { i == index or now[g][i] == before[g][i] }
}

// It's no more than `exact`, and falls short by at most `error` last bits of that, or of 1.
spec fn is_near(fixed: Int, exact: Ratio, error: Int) -> Bool {
  0 <= exact.top * fixed_one - fixed * exact.bottom <= error * max(exact.top, exact.bottom)
}

spec fn is_near_power(x: Limbs, fraction: (Int, Int), n: Int) -> Bool {
  opaque
  if not (nearest_works() and 1 <= fraction.0 <= max_size and 1 <= fraction.1 <= max_size) {
    return true
  }

  are_limbs(x)
    and is_near(
      value_of(x),
      Ratio { top: fraction.0, bottom: fraction.1 }.power(n),
      max(5 * n - 4, 0),
    )
}

spec fn is_raised(x: Limbs, overflow: u64, fraction: (Int, Int), n: Int) -> Bool {
  overflow >= limb_base or is_near_power(x, fraction, n)
}

spec fn is_screened(top: Int, bottom: Int, inverse: F64, overflow: u64) -> Bool {
  opaque
  not (1 <= top <= max_size and 1 <= bottom <= max_size)
    or (lanes.is_inverse(inverse, bottom) and (overflow >= limb_base or top < limb_base * bottom))
}

proof fn whole_part_fits(top: Int, bottom: Int, overflow: u64) {
  require overflow >= limb_base or F64(top) * (1.0 / F64(bottom)) < F64(limb_base - 1)
  claim is_screened(top, bottom, 1.0 / F64(bottom), overflow)
}

spec fn is_next_limb(
  limb: u64,
  rest: Int,
  top: Int,
  shift: Int,
  bottom: Int,
  inverse: F64,
) -> Bool {
  opaque
  not can_find_limb(top, shift, bottom, inverse)
    or (limb < limb_base and lanes.is_division((Int(limb), rest), top * shift, bottom))
}

spec fn can_find_limb(top: Int, shift: Int, bottom: Int, inverse: F64) -> Bool {
  nearest_works()
    and lanes.is_inverse(inverse, bottom)
    and 0 <= top <= max_size
    and 1 <= shift <= limb_base
    and top * shift < limb_base * bottom
}

proof fn limb_is_next(limb: Int, rest: Int, top: Int, shift: Int, bottom: Int, inverse: F64) {
  require not can_find_limb(top, shift, bottom, inverse)
    or lanes.is_division((limb, rest), top * shift, bottom)
  claim is_next_limb(u64.wrap(limb) & limb_mask, rest, top, shift, bottom, inverse)
}

// `rests` has the top, and then what's left after each limb.
proof fn long_division_is_near(
  x: Limbs,
  overflow: u64,
  rests: (Int, Int, Int, Int, Int),
  bottom: Int,
  inverse: F64,
) {
  require is_screened(rests.0, bottom, inverse, overflow),
    is_next_limb(x.0, rests.1, rests.0, 1, bottom, inverse)
  require is_next_limb(x.1, rests.2, rests.1, limb_base, bottom, inverse)
  require is_next_limb(x.2, rests.3, rests.2, limb_base, bottom, inverse)
  require is_next_limb(x.3, rests.4, rests.3, limb_base, bottom, inverse)
  claim is_raised(x, overflow, (rests.0, bottom), 1)
}

proof fn one_is_raised(overflow: u64, fraction: (Int, Int)) {
  claim is_raised((1, 0, 0, 0), overflow, fraction, 0)
}

proof fn next_bit_adds(n: Int, bit: Int) {
  require 0 <= n <= max_exponent, 0 <= bit < 62
  claim n >> bit == 2 * (n >> (bit + 1)) + ((n >> bit) & 1) and n >> (bit + 1) >= 0
}

spec fn masked(x: Limbs) -> Limbs {
  (x.0 & limb_mask, x.1 & limb_mask, x.2 & limb_mask, x.3 & limb_mask)
}

spec fn is_product(x: Limbs, overflow: u64, a: Limbs, b: Limbs) -> Bool {
  x == masked(carried_product(a, b)) and overflow >= carried_product(a, b).0
}

proof fn product_loses_little(a: Limbs, b: Limbs) {
  spec x = masked(carried_product(a, b))
  spec loss = value_of(a) * value_of(b) - value_of(x) * fixed_one

  require are_limbs(a), are_limbs(b), carried_product(a, b).0 < limb_base

  claim are_limbs(x) and 0 <= loss <= 4 * fixed_one
  claim if a == (1, 0, 0, 0) or b == (1, 0, 0, 0) { loss == 0 }
}

proof fn limbs_multiply(a: u64, b: Limbs) {
  require a < limb_base, are_limbs(b)
  claim is_limb_product(a, b.0)
    and is_limb_product(a, b.1)
    and is_limb_product(a, b.2)
    and is_limb_product(a, b.3)
}

spec fn is_limb_product(a: u64, b: u64) -> Bool {
  limb_product(a, b) == Int(a) * Int(b)
    and 0 <= Int(a) * Int(b) <= (limb_base - 1) * (limb_base - 1)
}

proof fn product_is_raised(
  a: Limbs,
  m: Int,
  b: Limbs,
  n: Int,
  overflow: u64,
  fraction: (Int, Int),
) {
  spec x = masked(carried_product(a, b))

  require m >= 0, n >= 0, overflow >= carried_product(a, b).0
  require is_raised(a, overflow, fraction, m), is_raised(b, overflow, fraction, n)

  claim is_raised(x, overflow, fraction, m + n)

  unfold is_near_power(x, fraction, m + n)
  if overflow >= limb_base
      or not (nearest_works() and 1 <= fraction.0 <= max_size and 1 <= fraction.1 <= max_size) {
    return
  }

  unfold is_near_power(b, fraction, n)
  base = Ratio { top: fraction.0, bottom: fraction.1 }
  product_loses_little(a, b)
  ratio.powers_multiply(base, m, n)
  if m == 0 { prove a == (1, 0, 0, 0) }
  loss = if m == 0 or n == 0 { 0 } else { 4 }
  errors_add(
    value_of(a),
    base.power(m),
    max(5 * m - 4, 0),
    value_of(b),
    base.power(n),
    max(5 * n - 4, 0),
    value_of(x),
    loss,
  )
}

proof fn errors_add(a: Int, x: Ratio, d: Int, b: Int, y: Ratio, e: Int, product: Int, loss: Int) {
  require a >= 0,
    b >= 0,
    d >= 0,
    e >= 0,
    loss >= 0,
    is_near(a, x, d),
    is_near(b, y, e),
    x.top > 0,
    y.top > 0
  require (x.top >= x.bottom and y.top >= y.bottom) or (x.top <= x.bottom and y.top <= y.bottom)
  require 0 <= a * b - product * fixed_one <= loss * fixed_one
  claim is_near(product, x.times(y), d + e + loss)

  (p, q) = (x.top * fixed_one - a * x.bottom, y.top * fixed_one - b * y.bottom)
  (x_most, y_most, bottom) = (max(x.top, x.bottom), max(y.top, y.bottom), x.bottom * y.bottom)
  most = x_most * y_most
  product_grows(x.top, x_most, q, e * y_most)
  product_grows(b * y.bottom, y_most * fixed_one, p, d * x_most)
  product_grows(a * b - product * fixed_one, loss * fixed_one, bottom, most)
  shortfall = x.top * y.top * fixed_one - product * bottom

  // The shortfall is each factor's error times the other factor, plus what the product cut off.
  prove shortfall * fixed_one
    == x.top * q * fixed_one + b * y.bottom * p + (a * b - product * fixed_one) * bottom
}

proof fn product_grows(a: Int, more_a: Int, b: Int, more_b: Int) {
  require 0 <= a <= more_a, 0 <= b <= more_b
  claim 0 <= a * b <= more_a * more_b
}

// The lane's ends are strictly around any two powers that these fall short of.
spec fn Span.encloses(self, lane: Lane, low: Limbs, high: Limbs, n: Int) -> Bool {
  opaque
  scale = 10.power(@places)
  not (are_limbs(low) and are_limbs(high))
    or (scale <= @size
      and @high(lane) <= @size
      and (low.0 > high.0 + 1
        or (-1 <= @low(lane) and @low(lane) * fixed_one < value_of(low) * scale))
      and (Int(high.0) + 2) * scale <= max_size
      and value_of(high) * scale + 5 * n * max_size < @high(lane) * fixed_one)
}

proof fn units_are_counted(x: Limbs, scale: u64) {
  spec found = in_units(x, scale)

  require are_limbs(x), scale < 1 << 60, (Int(x.0) + 1) * scale <= 1 << 63

  claim 0 <= value_of(x) * scale - (Int(found.0) * limb_base + found.1) * (1 << 60) < 1 << 60
    and found.1 < limb_base
  claim Int(found.0) < (Int(x.0) + 1) * scale or scale == 0

  limbs_multiply(scale >> limb_bits, x)
  product_grows(value_of(x), (Int(x.0) + 1) * fixed_one - 1, scale, scale)
}

spec fn is_low_end(end: Int, x: Limbs, scale: Int) -> Bool {
  opaque
  end == low_end(x, scale)
}

spec fn is_high_end(end: Int, x: Limbs, scale: Int, count: Int) -> Bool {
  opaque
  end == high_end(x, scale, count)
}

proof fn ends_enclose(
  out: Span,
  lane: Lane,
  low: Limbs,
  high: Limbs,
  count: Int,
  most: Int,
  scale: Int,
) {
  require is_within(count, max_exponent),
    high.0 & limb_mask <= most,
    scale == 10.power(out.places),
    100 <= scale < 1 << 60
  require out.size == (most + 2) * scale,
    out.low(lane) == low_end(low, scale),
    out.high(lane) == high_end(high, scale, count)
  claim out.encloses(lane, low, high, count.abs())

  unfold out.encloses(lane, low, high, count.abs())
  if not (are_limbs(low) and are_limbs(high)) { return }
  product_grows(Int(high.0) + 2, most + 2, scale, scale)
  units_are_counted(high, u64(scale))
  if low.0 <= high.0 + 1 {
    product_grows(Int(low.0) + 1, most + 2, scale, scale)
    units_are_counted(low, u64(scale))
  }
}

proof fn fraction_lies(span: Span, lane: Lane, x: Ratio, is_strict: Bool, scale: FractionScale) {
  spec (low, high) = (span.low(lane) * scale.shift, span.high(lane) * scale.shift)

  require span.holds(lane, x, is_strict), not is_in(span.lost, lane), scale.serves(span)

  claim x.scaled(scale.bottom, 1).lies(low, high, false) and -max_size <= low <= high <= max_size
  claim span.low(lane) *% scale.shift == low and span.high(lane) *% scale.shift == high
  claim lanes.is_quotient(span.low(lane), scale.shift, 1, span.size * scale.shift)
}

proof fn exponent_is_whole(
  span: Span,
  lane: Lane,
  y: Ratio,
  is_strict: Bool,
  scale: FractionScale,
  divisor: Divisor,
  count: Int,
) {
  require nearest_works(),
    span.holds(lane, y, is_strict),
    span.is_exact(lane),
    scale.serves(span),
    divisor.value == scale.bottom
  require span.size * scale.shift <= max_quotient * scale.bottom
  require count == usable_exponent(divisor.divide(span.low(lane), scale.shift)),
    count != 0 or span.low(lane) == 0
  claim y.equals(ratio.whole(count))

  fraction_lies(span, lane, y, is_strict, scale)
  prove count * scale.bottom == span.low(lane) * scale.shift
}

proof fn power_holds(
  out: Span,
  base: Span,
  scale: FractionScale,
  t: Trial,
  count: Int,
  low: Limbs,
  high: Limbs,
  overflow: u64,
) {
  spec (k, n) = (t.lane, count.abs())
  spec (least, most) = (scale.end_of(base, 0, count, k), scale.end_of(base, base.top, count, k))

  require nearest_works(),
    base.holds(k, t.x, t.is_strict),
    not is_in(base.lost, k),
    base.low(k) > 0,
    scale.serves(base)
  require t.y.equals(ratio.whole(count)), is_within(count, max_exponent), overflow < limb_base
  require is_raised(low, overflow, least, n),
    is_raised(high, overflow, most, n),
    out.encloses(k, low, high, n)
  require out.places >= 0, out.divisor == 1, not out.is_constant

  claim out.holds_power(t)

  fraction_lies(base, k, t.x, t.is_strict, scale)
  prove t.x.top > 0 and t.y.top % t.y.bottom == 0 and t.y.top / t.y.bottom == count
  x = if count < 0 { t.x.inverse() } else { t.x }
  prove 1 <= least.0 <= max_size
    and 1 <= least.1 <= max_size
    and 1 <= most.0 <= max_size
    and 1 <= most.1 <= max_size
  (first, last) = (Ratio { top: least.0, bottom: least.1 }, Ratio { top: most.0, bottom: most.1 })
  prove not x.is_below(first) and not last.is_below(x)
  ratio.powers_keep_order(x, last, n)
  (exact, units) = (x.power(n), 10.power(out.places))
  prove out.units(exact) == exact.scaled(units, 1)
  is_below_high_end(last.power(n), value_of(high), Int(high.0), n, units, out.high(k))
  (floor, ceiling) =
    (Ratio { top: value_of(low), bottom: fixed_one }, Ratio { top: out.high(k), bottom: units })
  ratio.order_is_transitive(floor, first.power(n), exact)
  ratio.order_is_transitive(floor, exact, last.power(n))
  ratio.order_is_transitive(floor, last.power(n), ratio.whole(Int(high.0) + 2))
  ratio.order_is_transitive(Ratio { top: out.low(k), bottom: units }, floor, exact)
  order_is_kept(out.low(k), out.high(k), exact.bottom)
}

proof fn one_holds(out: Span, base: Span, scale: FractionScale, t: Trial, count: Int) {
  spec k = t.lane

  require base.holds(k, t.x, t.is_strict),
    not is_in(base.lost, k),
    base.low(k) > 0,
    scale.serves(base)
  require t.y.equals(ratio.whole(count)), is_within(count, max_exponent)
  require count == 0
    or (base.low(k) *% scale.shift == scale.bottom and base.high(k) *% scale.shift == scale.bottom)
  require out.places >= 0, out.divisor == 1, not out.is_constant
  require out.low(k) == 10.power(out.places), out.high(k) == out.low(k), out.low(k) <= out.size

  claim out.holds_power(t)

  fraction_lies(base, k, t.x, t.is_strict, scale)
  x = if count < 0 { t.x.inverse() } else { t.x }
  exact = x.power(count.abs())
  prove out.units(exact) == exact.scaled(10.power(out.places), 1)
  prove exact.top == exact.bottom
}

spec fn is_short_power(units: Int, fraction: (Int, Int), n: Int, places: Int) -> Bool {
  opaque
  units * fraction.1.power(n) == fraction.0.power(n) * 10.power(places)
}

proof fn root_is_raised(root: Int, fraction: (Int, Int), n: Int, share: Int, places: Int) {
  require n >= 0, share >= 0, share * n <= places, root * fraction.1 == fraction.0 * 10.power(share)
  claim is_short_power(root.power(n) * 10.power(places - share * n), fraction, n, places)

  power_of_product(root, fraction.1, n)
  power_of_product(fraction.0, 10.power(share), n)
  power_of_power(10, share, n)
  power_of_sum(10, share * n, places - share * n)
}

proof fn short_power_holds(out: Span, base: Span, scale: FractionScale, t: Trial, count: Int) {
  spec (k, n) = (t.lane, count.abs())
  spec fraction = scale.end_of(base, 0, count, k)

  require base.holds(k, t.x, t.is_strict), base.is_exact(k), base.low(k) > 0, scale.serves(base)
  require t.y.equals(ratio.whole(count)), is_within(count, max_exponent)
  require out.places >= 0, out.divisor == 1, not out.is_constant
  require 0 <= out.low(k) <= out.size, out.high(k) == out.low(k)
  require is_short_power(out.low(k), fraction, n, out.places)

  claim out.holds_power(t)

  fraction_lies(base, k, t.x, t.is_strict, scale)
  prove t.x.top > 0 and t.y.top % t.y.bottom == 0 and t.y.top / t.y.bottom == count
  x = if count < 0 { t.x.inverse() } else { t.x }
  same = Ratio { top: fraction.0, bottom: fraction.1 }
  ratio.powers_keep_order(x, same, n)
  ratio.powers_keep_order(same, x, n)
  units = 10.power(out.places)
  ratio.equals_is_transitive(x.power(n), same.power(n), Ratio { top: out.low(k), bottom: units })
  prove out.units(x.power(n)) == x.power(n).scaled(units, 1)
}

proof fn is_below_high_end(exact: Ratio, fixed: Int, whole: Int, n: Int, scale: Int, end: Int) {
  require is_near(fixed, exact, max(5 * n - 4, 0)),
    0 <= n <= max_exponent,
    0 <= whole < limb_base,
    fixed < (whole + 1) * fixed_one
  require scale > 0,
    (whole + 2) * scale <= max_size,
    fixed * scale + 5 * n * max_size < end * fixed_one
  claim exact.is_below(ratio.whole(whole + 2)) and exact.is_below(Ratio { top: end, bottom: scale })

  most = max(exact.top, exact.bottom)
  product_grows(most, (whole + 2) * exact.bottom, scale, scale)
  product_grows(5 * n, 5 * n, most * scale, max_size * exact.bottom)
  order_is_kept(exact.top * fixed_one - fixed * exact.bottom, 5 * n * most, scale)
}

proof fn power_is_followed(out: Span, t: Trial, base: Number, exponent: Number, answer: Value) {
  require t.x == ratio.of(base), t.y == ratio.of(exponent)
  require out.holds_power(t), value.is_power(answer, base, exponent)

  claim out.holds_value(t.lane, answer, t.is_strict)

  if is_in(out.lost, t.lane) { return }

  n = t.y.top / t.y.bottom
  x = if n < 0 { t.x.inverse() } else { t.x }
  if answer is :number(number) {
    equal_ones_are_held(out, t.lane, x.power(n.abs()), ratio.of(number), t.is_strict)
  }
}
