// Why a product or a quotient lies between its values at the ends of its operands.
part of span

// The floor and the ceiling at each corner: low with low, low with high, high with low, and high
// with high.
spec data Corners { p: (Int, Int), q: (Int, Int), r: (Int, Int), s: (Int, Int) }

spec fn Corners.are_within(self, low: Int, high: Int) -> Bool {
  low == min(min(@p.0, @q.0), min(@r.0, @s.0)) and high == max(max(@p.1, @q.1), max(@r.1, @s.1))
}

// Where nothing is negative, it's known which two corners those will be.
spec fn Corners.give(self, low: Int, high: Int, flip: Int, is_positive: Bool) -> Bool {
  @are_within(low, high)
    or (is_positive and (low, high) == if flip == 0 { (@p.0, @s.1) } else { (@q.0, @r.1) })
}

spec fn Corners.divide(self, top: Saddle, bottom: Saddle, box: Box) -> Bool {
  is_bracket(@p, top.at(box.x_low, box.y_low), bottom.at(box.x_low, box.y_low))
    and is_bracket(@q, top.at(box.x_low, box.y_high), bottom.at(box.x_low, box.y_high))
    and is_bracket(@r, top.at(box.x_high, box.y_low), bottom.at(box.x_high, box.y_low))
    and is_bracket(@s, top.at(box.x_high, box.y_high), bottom.at(box.x_high, box.y_high))
}

spec fn box_of(a: Span, b: Span, t: Trial) -> Box {
  Box {
    x_low: a.low(t.lane),
    x_high: a.high(t.lane),
    y_low: b.low(t.lane),
    y_high: b.high(t.lane),
    is_strict: t.is_strict,
  }
}

proof fn corners_enclose(
  c: Corners,
  top: Saddle,
  bottom: Saddle,
  box: Box,
  x: Ratio,
  y: Ratio,
  low: Int,
  high: Int,
) {
  require box.has(x, y),
    c.divide(top, bottom, box),
    c.are_within(low, high),
    bottom.height(x, y) > 0
  claim Ratio { top: top.height(x, y), bottom: bottom.height(x, y) }.lies(low, high, box.is_strict)

  (above, below) = (top.less(low, bottom), Saddle {}.less(1, top.less(high, bottom)))
  corner_is_inside(c.p, top, bottom, box.x_low, box.y_low, low, high)
  corner_is_inside(c.q, top, bottom, box.x_low, box.y_high, low, high)
  corner_is_inside(c.r, top, bottom, box.x_high, box.y_low, low, high)
  corner_is_inside(c.s, top, bottom, box.x_high, box.y_high, low, high)
  ratio.saddle_is_above_zero(above, box, x, y)
  ratio.saddle_is_above_zero(below, box, x, y)
  prove above.height(x, y) == top.height(x, y) - low * bottom.height(x, y)
  prove below.height(x, y) == high * bottom.height(x, y) - top.height(x, y)
}

proof fn corner_is_inside(
  ends: (Int, Int),
  top: Saddle,
  bottom: Saddle,
  x: Int,
  y: Int,
  low: Int,
  high: Int,
) {
  spec (above, below) =
    (top.less(low, bottom).at(x, y), Saddle {}.less(1, top.less(high, bottom)).at(x, y))

  require is_bracket(ends, top.at(x, y), bottom.at(x, y)), low <= ends.0, ends.1 <= high

  claim above >= 0 and below >= 0
  claim (above > 0 or ends.1 == low) and (below > 0 or ends.0 == high)
}

proof fn brackets_keep_order(
  first: (Int, Int),
  x: Int,
  y: Int,
  second: (Int, Int),
  z: Int,
  w: Int,
) {
  require is_bracket(first, x, y), is_bracket(second, z, w), 0 <= x <= z, w <= y
  claim first.0 <= second.0 and first.1 <= second.1
}

proof fn product_is_within(x: Int, y: Int, x_size: Int, y_size: Int) {
  require is_within(x, x_size), is_within(y, y_size)
  claim is_within(x * y, x_size * y_size)
}

spec fn Span.is_product_scale(self, a: Span, b: Span, power: Int) -> Bool {
  dropped = a.places + b.places - @places
  dropped >= 0
    and power == 10.power(dropped)
    and @divisor == a.divisor * b.divisor
    and a.size * b.size <= @size * power
    and @lost == a.lost | b.lost
    and not @is_constant
}

proof fn short_product_holds(out: Span, a: Span, b: Span, t: Trial) {
  spec k = t.lane
  spec c = Corners {
    p: (a.low(k) *% b.low(k), a.low(k) *% b.low(k)),
    q: (a.low(k) *% b.high(k), a.low(k) *% b.high(k)),
    r: (a.high(k) *% b.low(k), a.high(k) *% b.low(k)),
    s: (a.high(k) *% b.high(k), a.high(k) *% b.high(k)),
  }

  require a.holds(k, t.x, t.is_strict), b.holds(k, t.y, t.is_strict), out.is_product_scale(a, b, 1)
  require c.give(out.low(k), out.high(k), 0, a.low(k) >= 0 and b.low(k) >= 0)

  claim out.holds_product(t)

  if is_lost(out, a, b, t) { return }
  product_is_within(a.low(k), b.low(k), a.size, b.size)
  product_is_within(a.low(k), b.high(k), a.size, b.size)
  product_is_within(a.high(k), b.low(k), a.size, b.size)
  product_is_within(a.high(k), b.high(k), a.size, b.size)
  product_holds(out, a, b, t, 1, c)
}

proof fn long_product_holds(out: Span, a: Span, b: Span, t: Trial, shift: Divisor) {
  spec k = t.lane
  spec c = Corners {
    p: shift.bracket(a.low(k), b.low(k)),
    q: shift.bracket(a.low(k), b.high(k)),
    r: shift.bracket(a.high(k), b.low(k)),
    s: shift.bracket(a.high(k), b.high(k)),
  }

  require a.holds(k, t.x, t.is_strict),
    b.holds(k, t.y, t.is_strict),
    out.is_product_scale(a, b, shift.value)
  require nearest_works(), a.size * b.size <= max_quotient * shift.value
  require c.give(out.low(k), out.high(k), 0, a.low(k) >= 0 and b.low(k) >= 0)

  claim out.holds_product(t)

  if is_lost(out, a, b, t) { return }
  product_is_within(a.low(k), b.low(k), a.size, b.size)
  product_is_within(a.low(k), b.high(k), a.size, b.size)
  product_is_within(a.high(k), b.low(k), a.size, b.size)
  product_is_within(a.high(k), b.high(k), a.size, b.size)
  product_holds(out, a, b, t, shift.value, c)
}

spec fn is_lost(out: Span, a: Span, b: Span, t: Trial) -> Bool {
  claim if result and out.loses(a.lost | b.lost) { is_in(out.lost, t.lane) }

  is_in(out.lost, t.lane) or is_in(a.lost, t.lane) or is_in(b.lost, t.lane)
}

proof fn both_are_held(a: Span, b: Span, t: Trial) {
  require a.holds(t.lane, t.x, t.is_strict), b.holds(t.lane, t.y, t.is_strict)
  require not is_in(a.lost, t.lane), not is_in(b.lost, t.lane)
  claim a.fits(t.lane) and b.fits(t.lane) and box_of(a, b, t).has(a.units(t.x), b.units(t.y))
}

proof fn product_holds(out: Span, a: Span, b: Span, t: Trial, power: Int, c: Corners) {
  spec (k, box) = (t.lane, box_of(a, b, t))

  require a.fits(k),
    b.fits(k),
    box.has(a.units(t.x), b.units(t.y)),
    out.is_product_scale(a, b, power)
  require c.divide(Saddle { xy: 1 }, Saddle { base: power }, box)
  require c.give(out.low(k), out.high(k), 0, a.low(k) >= 0 and b.low(k) >= 0)

  claim out.holds_product(t)

  prove -out.size <= out.low(k) <= out.high(k) <= out.size
      and c.are_within(out.low(k), out.high(k)) by {
    product_corners(c, box, power, a.size, b.size, out.size)
  }

  (x, y) = (a.units(t.x), b.units(t.y))
  corners_enclose(c, Saddle { xy: 1 }, Saddle { base: power }, box, x, y, out.low(k), out.high(k))
  ratio.scales_multiply(t.x, t.y, a.places, a.divisor, b.places, b.divisor)
  ratio.lies_rescaled(
    t.x.times(t.y),
    x.times(y),
    1,
    power,
    (a.places + b.places, a.divisor * b.divisor),
    (out.places, out.divisor),
    out.low(k),
    out.high(k),
    t.is_strict,
  )
}

spec fn Corners.fit(self, size: Int) -> Bool {
  -size <= @p.0 <= @p.1 <= size
    and -size <= @q.0 <= @q.1 <= size
    and -size <= @r.0 <= @r.1 <= size
    and -size <= @s.0 <= @s.1 <= size
}

proof fn product_corners(c: Corners, box: Box, power: Int, x_size: Int, y_size: Int, size: Int) {
  spec (x, z, y, w) = (box.x_low, box.x_high, box.y_low, box.y_high)

  require c.divide(Saddle { xy: 1 }, Saddle { base: power }, box), x_size * y_size <= size * power
  require -x_size <= x <= z <= x_size, -y_size <= y <= w <= y_size

  claim c.fit(size)
  claim if x >= 0 and y >= 0 { c.are_within(c.p.0, c.s.1) }

  product_is_within(x, y, x_size, y_size)
  product_is_within(z, w, x_size, y_size)
  bracket_is_within(c.q, x * w, power, size)
  bracket_is_within(c.r, z * y, power, size)
  if x >= 0 and y >= 0 {
    brackets_keep_order(c.p, x * y, power, c.q, x * w, power)
    brackets_keep_order(c.p, x * y, power, c.r, z * y, power)
    brackets_keep_order(c.q, x * w, power, c.s, z * w, power)
    brackets_keep_order(c.r, z * y, power, c.s, z * w, power)
  }
}

proof fn constant_quotient_holds(out: Span, a: Span, b: Span, t: Trial) {
  spec (k, constant) = (t.lane, b.low(0))

  require a.holds(k, t.x, t.is_strict), b.holds(k, t.y, t.is_strict), b.is_constant, constant > 0
  require out.places == a.places - b.places, out.divisor == a.divisor * constant, out.size == a.size
  require out.lost == a.lost | b.lost,
    not out.is_constant,
    out.low(k) == a.low(k),
    out.high(k) == a.high(k)

  claim out.holds_quotient(t)

  z = t.x.times(t.y.inverse())
  if is_lost(out, a, b, t) { return }
  both_are_held(a, b, t)
  (x, y) = (a.units(t.x), b.units(t.y))
  prove y.top == constant * y.bottom and y.top > 0
  ratio.scales_divide(t.x, t.y, a.places, a.divisor, b.places, b.divisor)
  units = x.times(y.inverse()).scaled(b.divisor, 1)
  ratio.equal_ones_lie_alike(x, x.scaled(y.top, y.top), a.low(k), a.high(k), t.is_strict)
  ratio.lies_rescaled(
    z,
    units,
    constant,
    1,
    (out.places, a.divisor),
    (out.places, out.divisor),
    a.low(k),
    a.high(k),
    t.is_strict,
  )
}

proof fn quotient_corner(scale: QuotientScale, x: Int, y: Int, x_size: Magnitude, least: Factor) {
  spec (factor, sign) = (scale.first * scale.second, if y < 0 { -1 } else { 1 })

  require nearest_works(), is_within(x, x_size), least <= sign * y <= max_size
  require x_size * factor <= max_scaled_quotient * least, x_size * factor <= scale.size * least

  claim is_bracket(scale.bracket(x, y), sign * x * factor, sign * y)
  claim -scale.size <= scale.bracket(x, y).0 <= scale.bracket(x, y).1 <= scale.size
}

proof fn quotient_holds(
  out: Span,
  a: Span,
  b: Span,
  t: Trial,
  scale: QuotientScale,
  least: Factor,
) {
  spec k = t.lane
  spec c = Corners {
    p: scale.bracket(a.low(k), b.low(k)),
    q: scale.bracket(a.low(k), b.high(k)),
    r: scale.bracket(a.high(k), b.low(k)),
    s: scale.bracket(a.high(k), b.high(k)),
  }

  require nearest_works(),
    a.holds(k, t.x, t.is_strict),
    b.holds(k, t.y, t.is_strict),
    scale.serves(a, b, least)
  require out.places == scale.places,
    out.divisor == a.divisor,
    out.size == scale.size,
    not out.is_constant
  require out.loses(a.lost | b.lost), is_in(out.lost, k) or least <= max(b.low(k), 0 -% b.high(k))
  require c.give(out.low(k), out.high(k), 1, a.low(k) >= 0 and b.low(k) >= 0)

  claim out.holds_quotient(t)

  z = t.x.times(t.y.inverse())
  if is_lost(out, a, b, t) { return }
  both_are_held(a, b, t)
  prove least <= b.low(k) or least <= -b.high(k)
  quotient_corner(scale, a.low(k), b.low(k), a.size, least)
  quotient_corner(scale, a.low(k), b.high(k), a.size, least)
  quotient_corner(scale, a.high(k), b.low(k), a.size, least)
  quotient_corner(scale, a.high(k), b.high(k), a.size, least)
  (x, y) = (a.units(t.x), b.units(t.y))
  corners_enclose_quotient(
    c,
    box_of(a, b, t),
    x,
    y,
    scale.first * scale.second,
    out.low(k),
    out.high(k),
  )

  ratio.scales_divide(t.x, t.y, a.places, a.divisor, b.places, b.divisor)
  (units, gain) =
    (x.times(y.inverse()).scaled(b.divisor, 1), 10.power(out.places - (a.places - b.places)))
  prove units.scaled(gain, 1) == x.times(y.inverse()).scaled(scale.first * scale.second, 1)
  ratio.lies_rescaled(
    z,
    units,
    gain,
    1,
    (a.places - b.places, a.divisor),
    (out.places, out.divisor),
    out.low(k),
    out.high(k),
    t.is_strict,
  )
}

proof fn corners_enclose_quotient(
  c: Corners,
  box: Box,
  x: Ratio,
  y: Ratio,
  factor: Int,
  low: Int,
  high: Int,
) {
  spec sign = if box.y_low < 0 { -1 } else { 1 }

  require box.has(x, y),
    box.x_low <= box.x_high,
    box.y_low <= box.y_high,
    box.y_low > 0 or box.y_high < 0,
    factor > 0
  require is_bracket(c.p, sign * box.x_low * factor, sign * box.y_low)
  require is_bracket(c.q, sign * box.x_low * factor, sign * box.y_high)
  require is_bracket(c.r, sign * box.x_high * factor, sign * box.y_low)
  require is_bracket(c.s, sign * box.x_high * factor, sign * box.y_high)
  require c.give(low, high, 1, box.x_low >= 0 and box.y_low >= 0)

  claim c.are_within(low, high) and y.top != 0
  claim x.times(y.inverse()).scaled(factor, 1).lies(low, high, box.is_strict)

  if box.x_low >= 0 and box.y_low >= 0 {
    (least, most) = (box.x_low * factor, box.x_high * factor)
    brackets_keep_order(c.q, least, box.y_high, c.p, least, box.y_low)
    brackets_keep_order(c.q, least, box.y_high, c.s, most, box.y_high)
    brackets_keep_order(c.s, most, box.y_high, c.r, most, box.y_low)
  }

  prove sign * y.top > 0
  (top, bottom) = (Saddle { x: sign * factor }, Saddle { y: sign })
  corners_enclose(c, top, bottom, box, x, y, low, high)
}
