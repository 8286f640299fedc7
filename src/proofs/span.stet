// Why each operation's ends bound its answer, one lane at a time.
part of span

proof fn bracket_is_within(ends: (Int, Int), top: Int, bottom: Int, size: Int) {
  require is_bracket(ends, top, bottom), is_within(top, size * bottom)
  claim -size <= ends.0 <= ends.1 <= size
}

proof fn shortened_holds(
  long: Span,
  short: Span,
  lane: Lane,
  x: Ratio,
  is_strict: Bool,
  divisor: Divisor,
) {
  spec (low, high) = (long.low(lane), long.high(lane))

  require nearest_works(), long.holds(lane, x, is_strict), long.size <= max_quotient * divisor.value
  require short.places < long.places, divisor.value == 10.power(long.places - short.places)
  require short.divisor == long.divisor, short.lost == long.lost, not short.is_constant
  require short.size == long.size / divisor.value + 1
  require short.low(lane) == divisor.bracket(low, 1).0
  require short.high(lane) == divisor.bracket(high, 1).1

  claim short.holds(lane, x, is_strict)

  unfold long.holds(lane, x, is_strict)
  unfold short.holds(lane, x, is_strict)
  if is_in(long.lost, lane) { return }
  bracket_is_within(divisor.bracket(low, 1), low, divisor.value, short.size)
  bracket_is_within(divisor.bracket(high, 1), high, divisor.value, short.size)
  brackets_enclose(
    long.units(x),
    low,
    high,
    is_strict,
    divisor.value,
    divisor.bracket(low, 1),
    divisor.bracket(high, 1),
  )
  ratio.lies_rescaled(
    x,
    long.units(x),
    1,
    divisor.value,
    (long.places, long.divisor),
    (short.places, short.divisor),
    short.low(lane),
    short.high(lane),
    is_strict,
  )
}

proof fn brackets_enclose(
  x: Ratio,
  low: Int,
  high: Int,
  is_strict: Bool,
  divisor: Int,
  first: (Int, Int),
  last: (Int, Int),
) {
  require x.lies(low, high, is_strict),
    is_bracket(first, low, divisor),
    is_bracket(last, high, divisor)
  claim x.scaled(1, divisor).lies(first.0, last.1, is_strict) and first.0 <= last.1

  prove low <= high
  prove first.0 * divisor * x.bottom <= low * x.bottom
    and high * x.bottom <= last.1 * divisor * x.bottom

  if low == high {
    prove first.0 == last.0
    prove if first.0 != last.1 {
      first.0 * divisor * x.bottom < low * x.bottom
        and high * x.bottom < last.1 * divisor * x.bottom
    }
  }
}

// On a common scale, a lane's ends are multiplied by its factor, and no word overflows.
pub proof fn holds_on_scale(
  a: Span,
  lane: Lane,
  x: Ratio,
  is_strict: Bool,
  factor: Factor,
  places: Int,
  divisor: Int,
) {
  spec (low, high) = (a.low(lane) * factor, a.high(lane) * factor)

  require a.holds(lane, x, is_strict), not is_in(a.lost, lane), a.size * factor <= max_size
  require ratio.converts(factor, 1, (a.places, a.divisor), (places, divisor))

  claim x.on_scale(places, divisor).lies(low, high, is_strict)
  claim -a.size * factor <= low <= high <= a.size * factor
  claim a.low(lane) *% factor == low and a.high(lane) *% factor == high

  unfold a.holds(lane, x, is_strict)
  prove a.units(x).scaled(factor, 1).lies(low, high, is_strict)
  ratio.lies_rescaled(
    x,
    a.units(x),
    factor,
    1,
    (a.places, a.divisor),
    (places, divisor),
    low,
    high,
    is_strict,
  )
}

spec fn CommonScale.box(self, a: Span, b: Span, lane: Lane, is_strict: Bool) -> Box {
  Box {
    x_low: a.low(lane) * @a_factor,
    x_high: a.high(lane) * @a_factor,
    y_low: b.low(lane) * @b_factor,
    y_high: b.high(lane) * @b_factor,
    is_strict,
  }
}

spec fn Span.is_on(self, scale: CommonScale) -> Bool {
  @places == scale.places and @divisor == scale.divisor and @size == scale.size and not @is_constant
}

proof fn sum_holds(out: Span, operator: Operator, a: Span, b: Span, scale: CommonScale, t: Trial) {
  spec (k, x_factor, y_factor) = (t.lane, scale.a_factor, scale.b_factor)

  require scale.serves(a, b),
    out.is_on(scale),
    out.lost == a.lost | b.lost,
    operator is :add | :subtract
  require a.holds(k, t.x, t.is_strict), b.holds(k, t.y, t.is_strict)
  require if operator is :add {
    out.low(k) == a.low(k) *% x_factor +% b.low(k) *% y_factor
      and out.high(k) == a.high(k) *% x_factor +% b.high(k) *% y_factor
  } else {
    out.low(k) == a.low(k) *% x_factor +% b.high(k) *% (-y_factor)
      and out.high(k) == a.high(k) *% x_factor +% b.low(k) *% (-y_factor)
  }

  claim out.holds_linear(operator, t)

  y = if operator is :add { t.y } else { t.y.negated() }
  unfold out.holds_linear(operator, t)
  unfold out.holds(k, t.x.plus(y), t.is_strict)
  if is_in(out.lost, k) { return }
  prove not is_in(a.lost, k) and not is_in(b.lost, k)
  holds_on_scale(a, k, t.x, t.is_strict, x_factor, out.places, out.divisor)
  holds_on_scale(b, k, t.y, t.is_strict, y_factor, out.places, out.divisor)
  ratio.scale_keeps_sums(t.x, t.y, out.places, out.divisor)
  ratio.scale_keeps_sums(t.x, y, out.places, out.divisor)
  given = scale.box(a, b, k, t.is_strict)
  box = if operator is :add {
    given
  } else {
    Box { ..given, y_low: -given.y_high, y_high: -given.y_low }
  }

  prove out.low(k) == box.x_low + box.y_low and out.high(k) == box.x_high + box.y_high
  ends_add(box, out.units(t.x), out.units(y))
  ratio.equal_ones_lie_alike(
    out.units(t.x).plus(out.units(y)),
    out.units(t.x.plus(y)),
    out.low(k),
    out.high(k),
    t.is_strict,
  )
}

proof fn ends_add(box: Box, x: Ratio, y: Ratio) {
  require box.has(x, y)
  claim x.plus(y).lies(box.x_low + box.y_low, box.x_high + box.y_high, box.is_strict)

  ratio.lies_over_both(x, y, box.x_low, box.x_high, box.is_strict)
  ratio.lies_over_both(y, x, box.y_low, box.y_high, box.is_strict)
}

proof fn compared_holds(
  out: Span,
  operator: Operator,
  a: Span,
  b: Span,
  scale: CommonScale,
  t: Trial,
) {
  spec (k, x_factor, y_factor) = (t.lane, scale.a_factor, scale.b_factor)

  require scale.serves(a, b), out.lost == a.lost | b.lost, out.top == max(a.top, b.top)
  require operator is not :add | :subtract, out.is_on(scale) or operator is not :min | :max
  require a.holds(k, t.x, t.is_strict), b.holds(k, t.y, t.is_strict)
  require (out.ends[0][k], out.ends[1][k]) == compared(
    operator,
    a.low(k) *% x_factor,
    a.high(k) *% x_factor,
    b.low(k) *% y_factor,
    b.high(k) *% y_factor,
  )

  claim out.holds_linear(operator, t)

  unfold out.holds_linear(operator, t)
  unfold out.holds(k, t.x, t.is_strict)
  unfold out.holds(k, t.y, t.is_strict)
  if is_in(out.lost, k) { return }
  prove not is_in(a.lost, k) and not is_in(b.lost, k)
  holds_on_scale(a, k, t.x, t.is_strict, x_factor, scale.places, scale.divisor)
  holds_on_scale(b, k, t.y, t.is_strict, y_factor, scale.places, scale.divisor)
  ratio.scale_keeps_order(t.x, t.y, scale.places, scale.divisor)
  box = scale.box(a, b, k, t.is_strict)
  prove if out.top == 0 { box.x_low == box.x_high and box.y_low == box.y_high }
  ends_compare(
    operator,
    box,
    t.x.on_scale(scale.places, scale.divisor),
    t.y.on_scale(scale.places, scale.divisor),
    scale.size,
  )
  cases operator
}

proof fn ends_compare(operator: Operator, box: Box, x: Ratio, y: Ratio, size: Magnitude) {
  spec ends = compared(operator, box.x_low, box.x_high, box.y_low, box.y_high)
  spec (low, high) = (ends.0, ends.1)

  require box.has(x, y),
    -size < box.x_low <= box.x_high < size,
    -size < box.y_low <= box.y_high < size

  claim if box.x_low == box.x_high and box.y_low == box.y_high { low == high }
  claim if operator is :min | :max { -size <= low <= high <= size }
  claim if operator is :min {
    (if y.is_below(x) { y } else { x }).lies(low, high, box.is_strict)
  }

  claim if operator is :max {
    (if x.is_below(y) { y } else { x }).lies(low, high, box.is_strict)
  }

  claim if operator is :less | :at_most | :equal | :unequal {
    0 <= low <= Int(is_true(operator, x, y)) <= high <= 1
  }

  (first, second) = (x.scaled(y.bottom, y.bottom), y.scaled(x.bottom, x.bottom))
  ratio.lies_over_both(x, y, box.x_low, box.x_high, box.is_strict)
  ratio.lies_over_both(y, x, box.y_low, box.y_high, box.is_strict)
  integers_compare(operator, box, first.top, second.top, x.bottom * y.bottom, size)
  if operator is :min | :max {
    if first.lies(low, high, box.is_strict) {
      ratio.equal_ones_lie_alike(first, x, low, high, box.is_strict)
    }

    if second.lies(low, high, box.is_strict) {
      ratio.equal_ones_lie_alike(second, y, low, high, box.is_strict)
    }
  }
}

proof fn integers_compare(
  operator: Operator,
  box: Box,
  x: Int,
  y: Int,
  bottom: Int,
  size: Magnitude,
) {
  spec ends = compared(operator, box.x_low, box.x_high, box.y_low, box.y_high)
  spec (low, high) = (ends.0, ends.1)

  require bottom > 0, box.has(Ratio { top: x, bottom }, Ratio { top: y, bottom })
  require -size < box.x_low <= box.x_high < size, -size < box.y_low <= box.y_high < size

  claim if operator is :min {
    Ratio { top: min(x, y), bottom }.lies(low, high, box.is_strict)
  }

  claim if operator is :max {
    Ratio { top: max(x, y), bottom }.lies(low, high, box.is_strict)
  }

  claim if operator is :less | :at_most | :equal | :unequal {
    0 <= low <= Int(is_true(operator, ratio.whole(x), ratio.whole(y))) <= high <= 1
  }

  order_is_kept(box.x_low, box.y_low, bottom)
  order_is_kept(box.x_low, box.y_high, bottom)
  order_is_kept(box.x_high, box.y_low, bottom)
  order_is_kept(box.x_high, box.y_high, bottom)
  cases operator
}

pub proof fn order_is_kept(a: Int, b: Int, factor: Int) {
  require factor > 0
  claim (a < b) == (a * factor < b * factor) and (a > b) == (a * factor > b * factor)
}
