// Why each operation's ends bound its answer, one lane at a time.
part of span

proof fn bracket_is_within(ends: (Int, Int), top: Int, bottom: Int, size: Int) {
  require is_bracket(ends, top, bottom), is_within(top, size * bottom)
  claim -size <= ends.0 <= ends.1 <= size
}

proof fn shortened_holds(
  long: Span,
  short: Span,
  lane: Lane,
  x: Ratio,
  is_strict: Bool,
  divisor: Divisor,
) {
  spec (low, high) = (long.low(lane), long.high(lane))

  require nearest_works(), long.holds(lane, x, is_strict), long.size <= max_quotient * divisor.value
  require short.places < long.places, divisor.value == 10.power(long.places - short.places)
  require short.divisor == long.divisor, short.lost == long.lost, not short.is_constant
  require short.size == long.size / divisor.value + 1
  require short.low(lane) == divisor.bracket(low, 1).0
  require short.high(lane) == divisor.bracket(high, 1).1

  claim short.holds(lane, x, is_strict)

  unfold long.holds(lane, x, is_strict)
  if is_in(long.lost, lane) { return }
  bracket_is_within(divisor.bracket(low, 1), low, divisor.value, short.size)
  bracket_is_within(divisor.bracket(high, 1), high, divisor.value, short.size)
  ratio.lies_rescaled(
    x,
    long.units(x),
    1,
    divisor.value,
    (long.places, long.divisor),
    (short.places, short.divisor),
    short.low(lane),
    short.high(lane),
    is_strict,
  )
}

// On a common scale, a lane's ends are multiplied by its factor, and no word overflows.
pub proof fn holds_on_scale(
  a: Span,
  lane: Lane,
  x: Ratio,
  is_strict: Bool,
  factor: Factor,
  places: Int,
  divisor: Int,
) {
  spec (low, high) = (a.low(lane) * factor, a.high(lane) * factor)

  require a.holds(lane, x, is_strict), not is_in(a.lost, lane), a.size * factor <= max_size
  require ratio.converts(factor, 1, (a.places, a.divisor), (places, divisor))

  claim x.on_scale(places, divisor).lies(low, high, is_strict)
  claim -a.size * factor <= low <= high <= a.size * factor
  claim a.low(lane) *% factor == low and a.high(lane) *% factor == high

  unfold a.holds(lane, x, is_strict)
  ratio.lies_rescaled(
    x,
    a.units(x),
    factor,
    1,
    (a.places, a.divisor),
    (places, divisor),
    low,
    high,
    is_strict,
  )
}

spec fn CommonScale.box(self, a: Span, b: Span, lane: Lane, is_strict: Bool) -> Box {
  Box {
    x_low: a.low(lane) * @a_factor,
    x_high: a.high(lane) * @a_factor,
    y_low: b.low(lane) * @b_factor,
    y_high: b.high(lane) * @b_factor,
    is_strict,
  }
}

spec fn Span.is_on(self, scale: CommonScale) -> Bool {
  @places == scale.places and @divisor == scale.divisor and @size == scale.size and not @is_constant
}

proof fn sum_holds(out: Span, operator: Operator, a: Span, b: Span, scale: CommonScale, t: Trial) {
  spec (k, x_factor, y_factor) = (t.lane, scale.a_factor, scale.b_factor)

  require scale.serves(a, b),
    out.is_on(scale),
    out.lost == a.lost | b.lost,
    operator is :add | :subtract
  require a.holds(k, t.x, t.is_strict), b.holds(k, t.y, t.is_strict)
  require if operator is :add {
    out.low(k) == a.low(k) *% x_factor +% b.low(k) *% y_factor
      and out.high(k) == a.high(k) *% x_factor +% b.high(k) *% y_factor
  } else {
    out.low(k) == a.low(k) *% x_factor +% b.high(k) *% (-y_factor)
      and out.high(k) == a.high(k) *% x_factor +% b.low(k) *% (-y_factor)
  }

  claim out.holds_linear(operator, t)

  y = if operator is :add { t.y } else { t.y.negated() }
  if is_in(out.lost, k) { return }
  holds_on_scale(a, k, t.x, t.is_strict, x_factor, out.places, out.divisor)
  holds_on_scale(b, k, t.y, t.is_strict, y_factor, out.places, out.divisor)
  ratio.scale_keeps_sums(t.x, y, out.places, out.divisor)
  given = scale.box(a, b, k, t.is_strict)
  box = if operator is :add {
    given
  } else {
    Box { ..given, y_low: -given.y_high, y_high: -given.y_low }
  }

  prove out.low(k) == box.x_low + box.y_low and out.high(k) == box.x_high + box.y_high
  ends_add(box, out.units(t.x), out.units(y))
  ratio.equal_ones_lie_alike(
    out.units(t.x).plus(out.units(y)),
    out.units(t.x.plus(y)),
    out.low(k),
    out.high(k),
    t.is_strict,
  )
}

proof fn ends_add(box: Box, x: Ratio, y: Ratio) {
  require box.has(x, y)
  claim x.plus(y).lies(box.x_low + box.y_low, box.x_high + box.y_high, box.is_strict)
}

proof fn compared_holds(
  out: Span,
  operator: Operator,
  a: Span,
  b: Span,
  scale: CommonScale,
  t: Trial,
) {
  spec (k, x_factor, y_factor) = (t.lane, scale.a_factor, scale.b_factor)

  require scale.serves(a, b), out.lost == a.lost | b.lost, out.top == max(a.top, b.top)
  require operator is not :add | :subtract, out.is_on(scale) or operator is not :min | :max
  require a.holds(k, t.x, t.is_strict), b.holds(k, t.y, t.is_strict)
  require (out.ends[0][k], out.ends[1][k]) == compared(
    operator,
    a.low(k) *% x_factor,
    a.high(k) *% x_factor,
    b.low(k) *% y_factor,
    b.high(k) *% y_factor,
  )

  claim out.holds_linear(operator, t)

  if is_in(out.lost, k) { return }
  holds_on_scale(a, k, t.x, t.is_strict, x_factor, scale.places, scale.divisor)
  holds_on_scale(b, k, t.y, t.is_strict, y_factor, scale.places, scale.divisor)
  ratio.scale_keeps_order(t.x, t.y, scale.places, scale.divisor)
  box = scale.box(a, b, k, t.is_strict)
  ends_compare(
    operator,
    box,
    t.x.on_scale(scale.places, scale.divisor),
    t.y.on_scale(scale.places, scale.divisor),
    scale.size,
  )
}

proof fn ends_compare(operator: Operator, box: Box, x: Ratio, y: Ratio, size: Magnitude) {
  spec ends = compared(operator, box.x_low, box.x_high, box.y_low, box.y_high)
  spec (low, high) = (ends.0, ends.1)

  require box.has(x, y),
    -size < box.x_low <= box.x_high < size,
    -size < box.y_low <= box.y_high < size

  claim if box.x_low == box.x_high and box.y_low == box.y_high { low == high }
  claim if operator is :min | :max { -size <= low <= high <= size }
  claim if operator is :min {
    (if y.is_below(x) { y } else { x }).lies(low, high, box.is_strict)
  }

  claim if operator is :max {
    (if x.is_below(y) { y } else { x }).lies(low, high, box.is_strict)
  }

  claim if operator is :less | :at_most | :equal | :unequal {
    0 <= low <= Int(is_true(operator, x, y)) <= high <= 1
  }

  (first, second) = (x.scaled(y.bottom, y.bottom), y.scaled(x.bottom, x.bottom))
  integers_compare(operator, box, first.top, second.top, x.bottom * y.bottom, size)
  if operator is :min | :max {
    if first.lies(low, high, box.is_strict) {
      ratio.equal_ones_lie_alike(first, x, low, high, box.is_strict)
    }

    if second.lies(low, high, box.is_strict) {
      ratio.equal_ones_lie_alike(second, y, low, high, box.is_strict)
    }
  }
}

proof fn integers_compare(
  operator: Operator,
  box: Box,
  x: Int,
  y: Int,
  bottom: Int,
  size: Magnitude,
) {
  spec ends = compared(operator, box.x_low, box.x_high, box.y_low, box.y_high)
  spec (low, high) = (ends.0, ends.1)

  require bottom > 0, box.has(Ratio { top: x, bottom }, Ratio { top: y, bottom })
  require -size < box.x_low <= box.x_high < size, -size < box.y_low <= box.y_high < size

  claim if operator is :min {
    Ratio { top: min(x, y), bottom }.lies(low, high, box.is_strict)
  }

  claim if operator is :max {
    Ratio { top: max(x, y), bottom }.lies(low, high, box.is_strict)
  }

  claim if operator is :less | :at_most | :equal | :unequal {
    0 <= low <= Int(is_true(operator, ratio.whole(x), ratio.whole(y))) <= high <= 1
  }
}

pub proof fn equal_ones_are_held(span: Span, lane: Lane, x: Ratio, y: Ratio, is_strict: Bool) {
  require span.holds(lane, x, is_strict), x.equals(y)
  claim span.holds(lane, y, is_strict)

  if is_in(span.lost, lane) { return }
  ratio.equal_ones_lie_alike(
    span.units(x),
    span.units(y),
    span.low(lane),
    span.high(lane),
    is_strict,
  )
}

pub proof fn between_is_held(span: Span, lane: Lane, low: Ratio, x: Ratio, high: Ratio) {
  require span.holds(lane, low, false), span.holds(lane, high, false)
  require not x.is_below(low), not high.is_below(x)

  claim span.holds(lane, x, false)

  if is_in(span.lost, lane) { return }
  ratio.order_is_transitive(ratio.whole(span.low(lane)), span.units(low), span.units(x))
  ratio.order_is_transitive(span.units(x), span.units(high), ratio.whole(span.high(lane)))
}

proof fn widened_holds(out: Span, before: Span, t: Trial, units: Magnitude) {
  spec k = t.lane

  require before.holds(k, t.x, false), before.is_near(t.x, t.y, units), not out.is_constant
  require (out.places, out.divisor, out.lost) == (before.places, before.divisor, before.lost),
    out.size == before.size + units
  require out.low(k) == before.low(k) -% units, out.high(k) == before.high(k) +% units

  claim out.holds(k, t.y, false)

  if is_in(out.lost, k) { return }
  (x, y) = (before.units(t.x), before.units(t.y))
  gap = y.plus(x.negated())
  ends_add(
    Box {
      x_low: before.low(k),
      x_high: before.high(k),
      y_low: -units,
      y_high: units,
      is_strict: false,
    },
    x,
    gap,
  )
  ratio.equal_ones_lie_alike(x.plus(gap), y, out.low(k), out.high(k), false)
}

// Two numbers whose ends are apart on a common scale differ, and exact ones that meet are equal.
pub proof fn ends_decide_order(a: Span, b: Span, scale: CommonScale, t: Trial) {
  spec (k, x_factor, y_factor) = (t.lane, scale.a_factor, scale.b_factor)

  require scale.serves(a, b), a.holds(k, t.x, t.is_strict), b.holds(k, t.y, t.is_strict)
  require not is_in(a.lost, k), not is_in(b.lost, k)

  claim if a.high(k) *% x_factor < b.low(k) *% y_factor
      or a.low(k) *% x_factor > b.high(k) *% y_factor {
    not t.x.equals(t.y)
  }

  claim if a.is_exact(k) and b.is_exact(k) and a.low(k) *% x_factor == b.low(k) *% y_factor {
    t.x.equals(t.y)
  }

  holds_on_scale(a, k, t.x, t.is_strict, x_factor, scale.places, scale.divisor)
  holds_on_scale(b, k, t.y, t.is_strict, y_factor, scale.places, scale.divisor)
  ratio.scale_keeps_order(t.x, t.y, scale.places, scale.divisor)
  (x, y) = (t.x.on_scale(scale.places, scale.divisor), t.y.on_scale(scale.places, scale.divisor))
  ends_compare(:equal, scale.box(a, b, k, t.is_strict), x, y, scale.size)
}

proof fn choice_holds(
  out: Span,
  condition: Span,
  a: Span,
  b: Span,
  scale: CommonScale,
  t: Trial,
  is_true: Bool,
) {
  spec k = t.lane

  require scale.serves(a, b), out.is_on(scale), out.top == max(condition.top, max(a.top, b.top))
  require a.holds(k, t.x, t.is_strict), b.holds(k, t.y, t.is_strict)
  require (out.ends[0][k], out.ends[1][k]) == chosen(condition, a, b, scale, k)
  require is_in(out.lost, k)
    == (is_in(condition.lost, k)
      or (condition.high(k) != 0 and is_in(a.lost, k))
      or (condition.low(k) == 0 and is_in(b.lost, k)))

  claim out.holds_choice(condition, a, b, t, is_true)

  taken = if is_true { t.x } else { t.y }
  if is_in(out.lost, k) or not condition.holds_truth(k, is_true) { return }
  if condition.high(k) != 0 {
    holds_on_scale(a, k, t.x, t.is_strict, scale.a_factor, scale.places, scale.divisor)
  }

  if condition.low(k) == 0 {
    holds_on_scale(b, k, t.y, t.is_strict, scale.b_factor, scale.places, scale.divisor)
  }

  box = scale.box(a, b, k, t.is_strict)
  if condition.low(k) != condition.high(k) {
    prove out.low(k) == min(box.x_low, box.y_low) - 1
      and out.high(k) == max(box.x_high, box.y_high) + 1
    (low, high) = if is_true { (box.x_low, box.x_high) } else { (box.y_low, box.y_high) }
    order_is_kept(out.low(k), low, out.units(taken).bottom)
    order_is_kept(high, out.high(k), out.units(taken).bottom)
  }
}

// Ties what each operation claims to the meaning that ./value gives its operator.
proof fn answer_is_followed(
  out: Span,
  operator: Operator,
  a: Span,
  b: Span,
  groups: Groups,
  e: Example,
) {
  require nearest_works(), e.lane < 8 * groups, out.loses(a.lost | b.lost)
  require every t: Trial {
    if t.is_held(a, b, groups) {
      match operator {
        :multiply => out.holds_product(t)
        :divide => out.holds_quotient(t)
        :power => out.holds_power(t)
        else => out.holds_linear(operator, t)
      }
    }
  }

  claim out.follows(operator, a, b, e)

  if not (a.holds_value(e.lane, e.left, e.is_strict)
      and b.holds_value(e.lane, e.right, e.is_strict)) {
    return
  }

  if not value.is_result(e.answer, operator, e.left, e.right) { return }
  if e.left is :number(left) and e.right is :number(right) {
    t = Trial { lane: e.lane, x: ratio.of(left), y: ratio.of(right), is_strict: e.is_strict }
    prove t.is_held(a, b, groups)
    if operator is :power {
      power_is_followed(out, t, left, right, e.answer)
    } else if e.answer is :number(answer) {
      answer_is_exact(operator, left, right, answer)
      if operator is not :less | :at_most | :equal | :unequal {
        equal_ones_are_held(
          out,
          e.lane,
          exact_answer(operator, t.x, t.y),
          ratio.of(answer),
          e.is_strict,
        )
      }
    }
  }
}

spec fn exact_answer(operator: Operator, x: Ratio, y: Ratio) -> Ratio {
  match operator {
    :add => x.plus(y)
    :subtract => x.plus(y.negated())
    :multiply => x.times(y)
    :divide => x.times(y.inverse())
    :min => if y.is_below(x) { y } else { x }
    else => if x.is_below(y) { y } else { x }
  }
}

proof fn answer_is_exact(operator: Operator, left: Number, right: Number, answer: Number) {
  spec (x, y) = (ratio.of(left), ratio.of(right))

  require operator is not :power, value.is_answer(:number(answer), operator, left, right)

  claim if operator is :less | :at_most | :equal | :unequal {
    (answer.top() != 0) == is_true(operator, x, y)
  } else {
    exact_answer(operator, x, y).equals(ratio.of(answer))
  }

  if operator is :min | :max {
    picked = exact_answer(operator, x, y)
    other = if picked == x { y } else { x }
    ratio.equals_is_transitive(picked, picked.scaled(other.bottom, other.bottom), ratio.of(answer))
  }
}
