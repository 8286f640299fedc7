// An answer depends on its operands' values, and not on how their fractions are written.
part of meaning

pub proof fn agreement_is_transitive(a: Value, b: Value, c: Value) {
  require agree(a, b), agree(b, c)
  claim agree(a, c) and agree(c, a)
}

pub proof fn results_agree(
  operator: Operator,
  first: (Value, Value, Value),
  second: (Value, Value, Value),
) {
  require agree(first.0, second.0), agree(first.1, second.1)
  require value.is_result(first.2, operator, first.0, first.1),
    value.is_result(second.2, operator, second.0, second.1)
  claim agree(first.2, second.2)

  if first.0 is :number(a)
      and first.1 is :number(b)
      and second.0 is :number(c)
      and second.1 is :number(d) {
    if operator is :power {
      powers_agree(a, b, c, d, first.2, second.2)
    } else {
      (one, other) = (fraction_for(operator, a, b), fraction_for(operator, c, d))

      fractions_are_equal(operator, a, b, c, d)
      fractions_agree(first.2, one, second.2, other)
    }
  }
}

spec fn fraction_for(operator: Operator, a: Number, b: Number) -> (Int, Int) {
  (x, y, common) = (a.top() * b.bottom(), b.top() * a.bottom(), a.bottom() * b.bottom())
  match operator {
    :add => (x + y, common)
    :subtract => (x - y, common)
    :multiply => (a.top() * b.top(), common)
    :divide => (x, y)
    :min => (min(x, y), common)
    :max => (max(x, y), common)
    :less => (Int(x < y), 1)
    :at_most => (Int(x <= y), 1)
    :equal => (Int(x == y), 1)
    :unequal | :power => (Int(x != y), 1)
  }
}

spec fn are_equal(one: (Int, Int), other: (Int, Int)) -> Bool {
  one.0 * other.1 == other.0 * one.1 and (one.1 == 0) == (other.1 == 0)
}

proof fn fractions_are_equal(operator: Operator, a: Number, b: Number, c: Number, d: Number) {
  require ratio.of(a).equals(ratio.of(c)), ratio.of(b).equals(ratio.of(d))
  claim are_equal(fraction_for(operator, a, b), fraction_for(operator, c, d))

  (x, y, common) = (a.top() * b.bottom(), b.top() * a.bottom(), a.bottom() * b.bottom())
  (z, w, other) = (c.top() * d.bottom(), d.top() * c.bottom(), c.bottom() * d.bottom())
  ratio.both_sides_times(a.top() * c.bottom(), c.top() * a.bottom(), b.bottom() * d.bottom())
  ratio.both_sides_times(b.top() * d.bottom(), d.top() * b.bottom(), a.bottom() * c.bottom())
  ratio.order_is_kept(z, w, common)
  prove (x < y) == (z < w) and (x > y) == (z > w)
  if operator is :divide { prove (y == 0) == (w == 0) }
}

proof fn fractions_agree(first: Value, one: (Int, Int), second: Value, other: (Int, Int)) {
  require value.is_fraction(first, one.0, one.1),
    value.is_fraction(second, other.0, other.1),
    are_equal(one, other)
  claim agree(first, second)

  if first is :number(x) and second is :number(y) {
    factor_is_zero(x.top() * y.bottom() - y.top() * x.bottom(), one.1 * other.1)
  }
}

proof fn factor_is_zero(a: Int, b: Int) {
  require a * b == 0, b != 0
  claim a == 0
}

proof fn powers_agree(a: Number, b: Number, c: Number, d: Number, first: Value, second: Value) {
  require ratio.of(a).equals(ratio.of(c)), ratio.of(b).equals(ratio.of(d))
  require value.is_power(first, a, b), value.is_power(second, c, d)
  claim agree(first, second)

  whole_ones_agree(ratio.of(b), ratio.of(d))
  whole_ones_agree(ratio.of(d), ratio.of(b))
  n = b.top() / b.bottom()
  if b.top() % b.bottom() != 0 or n.abs() > 100_000 { return }
  count = n.abs()
  power_of_product(a.top(), c.bottom(), count)
  power_of_product(c.top(), a.bottom(), count)
  (one, other) = (
    (a.top().power(count), a.bottom().power(count)),
    (c.top().power(count), c.bottom().power(count)),
  )
  if n >= 0 {
    fractions_agree(first, one, second, other)
  } else {
    fractions_agree(first, (one.1, one.0), second, (other.1, other.0))
  }
}

proof fn whole_ones_agree(x: Ratio, y: Ratio) {
  require x.equals(y)
  claim if x.top % x.bottom == 0 {
    y.top % y.bottom == 0 and y.top / y.bottom == x.top / x.bottom
  }
}

pub proof fn roundings_agree(
  first: (Value, Value),
  second: (Value, Value),
  precision: Precision,
  mode: Mode,
) {
  require agree(first.0, second.0)
  require is_rounded(first.1, first.0, precision, mode),
    is_rounded(second.1, second.0, precision, mode)
  claim agree(first.1, second.1)

  if precision.unit() is some(unit) and first.0 is :number(x) and second.0 is :number(y) {
    if first.1 is :number(one) and second.1 is :number(other) {
      rounding_is_unique(x, one, y, other, unit, mode)
    }
  }
}

proof fn rounding_is_unique(
  x: Number,
  one: Number,
  y: Number,
  other: Number,
  unit: Number,
  mode: Mode,
) {
  require ratio.of(x).equals(ratio.of(y)),
    rounding.is_rounding(one, x, unit, mode),
    rounding.is_rounding(other, y, unit, mode)
  claim one.top() == other.top() and one.bottom() == other.bottom()

  inverse = Ratio { top: unit.bottom(), bottom: unit.top() }
  (first, second) = (ratio.of(x).times(inverse), ratio.of(y).times(inverse))
  counts_units(x, one, unit, mode)
  counts_units(y, other, unit, mode)
  ratio.rounding_keeps_order(mode, first, one.top() / unit.top(), second, other.top() / unit.top())
  ratio.rounding_keeps_order(mode, second, other.top() / unit.top(), first, one.top() / unit.top())
}

pub proof fn counts_units(x: Number, rounded: Number, unit: Number, mode: Mode) {
  spec units = Ratio { top: x.top() * unit.bottom(), bottom: x.bottom() * unit.top() }

  require rounding.is_rounding(rounded, x, unit, mode)

  claim ratio.rounds_to_whole(mode, units, rounded.top() / unit.top())
}
