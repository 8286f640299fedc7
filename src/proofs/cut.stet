// Why a lane's floor and remainder say how each mode rounds its number.
part of cut

// Says that these are the floor and the remainder for these units, unless the units are too large.
spec fn Division.gives(self, units: Int, floor: Int, rest: Int) -> Bool {
  opaque
  not @can_divide(units) or is_division((floor, rest), units * @factor, @divisor.value)
}

spec fn Division.can_divide(self, units: Int) -> Bool {
  nearest_works() and lanes.is_quotient(units, @factor, @divisor.value, @count)
}

proof fn division_is_given(division: Division, units: Int, floor: Int, rest: Int) {
  spec (factor, divisor) = (division.factor, division.divisor.value)
  spec limit = if division.count > max_quotient { max_size } else { max_quotient }

  require if nearest_works() and lanes.is_quotient(units, factor, divisor, limit) {
    is_division((floor, rest), units * factor, divisor)
  }

  claim division.gives(units, floor, rest)
}

spec fn Marks.lack(self, lane: Lane) -> Bool {
  not is_in(@between, lane)
    and not is_in(@past_half, lane)
    and not is_in(@tied, lane)
    and not is_in(@negative, lane)
    and not is_in(@crossing, lane)
}

spec fn Marks.are_right(self, lane: Lane, division: Division, value: Span, floor: Int) -> Bool {
  opaque
  divisor = division.divisor.value
  rest = value.low(lane) * division.factor - floor * divisor
  reach = rest + value.high(lane) - value.low(lane)
  not (division.can_divide(value.low(lane)) and value.fits(lane))
    or (0 <= rest < divisor
      and is_in(@between, lane) == (rest != 0)
      and is_in(@past_half, lane) == (2 * rest > divisor)
      and is_in(@tied, lane) == (2 * rest == divisor)
      and is_in(@negative, lane) == (floor < 0)
      and (is_in(@crossing, lane)
        or if 2 * rest < divisor { 2 * reach <= divisor } else { reach <= divisor }))
}

// Where a number is, between two multiples.
spec data Spot {
  is_between: Bool,
  is_past_half: Bool,
  is_tied: Bool,
  is_negative: Bool,
  is_odd: Bool,
}

spec fn Spot.rises(self, mode: Mode) -> Bool {
  match mode {
    :half_up => @is_past_half or (@is_tied and not @is_negative)
    :half_down => @is_past_half or (@is_tied and @is_negative)
    :half_even => @is_past_half or (@is_tied and @is_odd)
    :half_ceiling => @is_past_half or @is_tied
    :down => @is_between and @is_negative
    :up => @is_between and not @is_negative
    :floor => false
    :ceiling => @is_between
  }
}

spec fn Spot.is_of(self, x: Ratio, floor: Int) -> Bool {
  rest = x.top - floor * x.bottom
  0 <= rest < x.bottom
    and @is_between == (rest != 0)
    and @is_past_half == (2 * rest > x.bottom)
    and @is_tied == (2 * rest == x.bottom)
    and @is_negative == (floor < 0)
    and (not @is_tied or @is_odd == (floor % 2 != 0))
}

proof fn equal_ones_share_a_spot(spot: Spot, x: Ratio, y: Ratio, floor: Int) {
  require spot.is_of(x, floor), x.equals(y)
  claim spot.is_of(y, floor)
}

proof fn division_counts_units(division: Division, value: Span, unit: Trimmed, x: Ratio) {
  require division.serves(value, unit)
  claim value.units(x).scaled(division.factor, division.divisor.value).equals(in_units(x, unit))

  scale = value.divisor * 10.power(value.places - unit.places)
  ratio.scale_changes(x, division.factor, scale, (value.places, value.divisor), (unit.places, 1))
  ratio.equal_factors(
    value.units(x).scaled(division.factor, scale),
    x.on_scale(unit.places, 1),
    Ratio { top: 1, bottom: unit.units },
  )
}

proof fn floor_fits(division: Division, value: Span, unit: Trimmed, units: Int, floor: Int) {
  spec divisor = division.divisor.value

  require division.serves(value, unit), is_within(units, value.size)

  claim lanes.is_quotient(units, division.factor, divisor, division.count)
  claim if 0 <= units * division.factor - floor * divisor < divisor {
    -division.size <= floor * unit.units and (floor + 1) * unit.units <= division.size
  }
}

proof fn lane_is_located(
  found: Cut,
  lane: Lane,
  x: Ratio,
  value: Span,
  division: Division,
  marks: Marks,
  spot: Spot,
) {
  spec (floor, is_inexact) = (found.floors[lane], not value.is_exact(lane))

  require nearest_works(),
    value.holds(lane, x, true),
    division.serves(value, found.unit),
    found.size == division.size
  require marks.are_right(lane, division, value, floor)
  require is_in(found.unsure, lane)
    == (is_in(value.lost, lane)
      or if division.factor == 1 { is_in(marks.crossing, lane) } else { is_inexact })
  require spot.is_between == (is_in(marks.between, lane) or is_inexact),
    spot.is_negative == is_in(marks.negative, lane)
  require spot.is_past_half
    == (is_in(marks.past_half, lane) or (is_in(marks.tied, lane) and is_inexact))
  require spot.is_tied == (is_in(marks.tied, lane) and not is_inexact),
    not spot.is_tied or spot.is_odd == (floor % 2 != 0)
  require is_in(found.between, lane) == spot.is_between,
    is_in(found.negative, lane) == spot.is_negative
  require every mode: Mode { is_in(found.risings[Int(mode)], lane) == spot.rises(mode) }

  claim found.locates(lane, x, found.unit)

  if is_in(found.unsure, lane) { return }
  unfold value.holds(lane, x, true)
  unfold marks.are_right(lane, division, value, floor)
  floor_fits(division, value, found.unit, value.low(lane), floor)
  (units, divisor) = (value.units(x), division.divisor.value)
  quotient = units.scaled(division.factor, divisor)
  rest = value.low(lane) * division.factor - floor * divisor
  if is_inexact {
    stays_in_its_half(units, value.low(lane), value.high(lane), floor, divisor)
  } else {
    prove quotient.top - floor * quotient.bottom == rest * units.bottom
  }

  division_counts_units(division, value, found.unit, x)
  equal_ones_share_a_spot(spot, quotient, in_units(x, found.unit), floor)
}

proof fn stays_in_its_half(x: Ratio, low: Int, high: Int, floor: Int, divisor: Int) {
  spec (rest, reach, left) =
    (low - floor * divisor, high - floor * divisor, x.top - floor * divisor * x.bottom)

  require x.lies(low, high, true), low != high, 0 <= rest < divisor
  require if 2 * rest < divisor { 2 * reach <= divisor } else { reach <= divisor }

  claim 0 < left < divisor * x.bottom
  claim if 2 * rest < divisor {
    2 * left < divisor * x.bottom
  } else {
    2 * left > divisor * x.bottom
  }
}

proof fn gap_decides(
  found: Cut,
  lane: Lane,
  expected: Span,
  y: Ratio,
  step: Factor,
  factor: Factor,
) {
  spec (unit, floor) = (found.unit, found.floors[lane])
  spec gap = expected.low(lane) *% factor -% floor *% step

  require found.can_judge(lane, expected, y), found.size * step + expected.size * factor <= max_size
  require step == unit.units * 10.power(expected.places - unit.places),
    factor == 10.power(unit.places - expected.places)

  claim (gap == 0) == is_count(floor, y, unit) and (gap == step) == is_count(floor + 1, y, unit)

  unfold expected.holds(lane, y, true)
  prove is_within(floor * step, found.size * step)
    and is_within(expected.low(lane) * factor, expected.size * factor)
  shift = 10.power(expected.places - unit.places)
  ratio.scale_changes(y, factor, shift, (expected.places, 1), (unit.places, 1))
  exact = Ratio { top: expected.low(lane) * factor, bottom: shift }

  ratio.equals_is_transitive(
    exact,
    expected.units(y).scaled(factor, shift),
    y.on_scale(unit.places, 1),
  )
  ratio.sides_agree(exact, y.on_scale(unit.places, 1), floor * unit.units)
  ratio.sides_agree(exact, y.on_scale(unit.places, 1), (floor + 1) * unit.units)
}

spec fn leaned(leans: [Lean; 2], floor: Int, rest: Int, divisor: Factor) -> Int {
  own = leans[Int(floor < 0)]
  if rest +% rest +% (floor & Int(own is :tie_even)) > own.threshold(divisor) {
    floor +% 1
  } else {
    floor
  }
}

spec fn Lean.rises(self, floor: Int, rest: Int, divisor: Int) -> Bool {
  match self {
    :floor => false
    :tie_down => 2 * rest > divisor
    :tie_even => 2 * rest > divisor or (2 * rest == divisor and floor % 2 != 0)
    :tie_up => 2 * rest >= divisor
    :ceiling => rest > 0
  }
}

spec fn lean_count(leans: [Lean; 2], dividend: Int, divisor: Factor) -> Int {
  floor = dividend.floor_div(divisor)
  floor + Int(leans[Int(floor < 0)].rises(floor, dividend - floor * divisor, divisor))
}

spec fn Division.leans_to(self, units: Int, leans: [Lean; 2], unit: Int, rounded: Int) -> Bool {
  opaque
  count = lean_count(leans, units * @factor, @divisor.value)
  not @can_divide(units) or not is_within(count * unit, max_size) or rounded == count * unit
}

proof fn lean_is_taken(
  division: Division,
  units: Int,
  floor: Int,
  rest: Int,
  leans: [Lean; 2],
  unit: Int,
) {
  spec (divisor, count) =
    (division.divisor.value, leaned(leans, floor, rest, division.divisor.value))

  require division.gives(units, floor, rest)

  claim division.leans_to(units, leans, unit, count *% unit)

  if not division.can_divide(units) { return }
  prove floor == (units * division.factor).floor_div(divisor) and floor <= max_size
}

spec fn are_extreme(lowest: [Lean; 2], highest: [Lean; 2], mode: Mode) -> Bool {
  Int(lowest[0]) <= Int(lean(mode, false)) <= Int(highest[0])
    and Int(lowest[1]) <= Int(lean(mode, true)) <= Int(highest[1])
}

// The build works this out.
const is_table_right: Bool = extreme_leans.size == 256 and every modes in 0..256 {
  Mode.all.all(mode => {
    ends = extreme_leans[modes]
    u8(modes) & mode.bit() == 0
      or (Int(ends[0][0]) <= Int(lean(mode, false)) <= Int(ends[1][0])
        and Int(ends[0][1]) <= Int(lean(mode, true)) <= Int(ends[1][1]))
  })
}

proof fn leans_are_extreme(modes: Modes, mode: Mode) {
  require modes & mode.bit() != 0
  claim are_extreme(extreme_leans[modes][0], extreme_leans[modes][1], mode)

  prove is_table_right
}

proof fn rounding_is_bounded(
  out: Span,
  value: Span,
  unit: Trimmed,
  division: Division,
  lowest: [Lean; 2],
  highest: [Lean; 2],
  r: Rounding,
) {
  spec k = r.lane

  require nearest_works(), division.serves(value, unit), are_extreme(lowest, highest, r.mode)
  require value.holds(k, r.x, false),
    rounds(r.mode, r.x, unit, r.count),
    is_count(r.count, r.y, unit)
  require (out.places, out.divisor, out.size, out.lost)
      == (unit.places, 1, division.size, value.lost),
    not out.is_constant
  require division.leans_to(value.low(k), lowest, unit.units, out.low(k))
  require division.leans_to(value.high(k), highest, unit.units, out.high(k))

  claim out.holds(k, r.y, false)

  if is_in(out.lost, k) { return }
  divisor = division.divisor.value
  (low, high) = (value.low(k) * division.factor, value.high(k) * division.factor)
  floor_fits(division, value, unit, value.low(k), low.floor_div(divisor))
  floor_fits(division, value, unit, value.high(k), high.floor_div(divisor))
  division_counts_units(division, value, unit, r.x)
  prove value.units(r.x).scaled(division.factor, 1).lies(low, high, false)
  ratio.equal_factors(
    value.units(r.x).scaled(division.factor, divisor),
    in_units(r.x, unit),
    ratio.whole(divisor),
  )
  stretched = value.units(r.x).scaled(division.factor, divisor).times(ratio.whole(divisor))
  ratio.equal_ones_lie_alike(
    value.units(r.x).scaled(division.factor, 1),
    stretched,
    low,
    high,
    false,
  )
  count_is_bounded(in_units(r.x, unit), r.mode, r.count, low, high, divisor, lowest, highest)
  (least, most) = (lean_count(lowest, low, divisor), lean_count(highest, high, divisor))
  order_is_kept(r.count, most, unit.units)
  order_is_kept(most, high.floor_div(divisor) + 1, unit.units)
  ratio.equal_ones_lie_alike(
    ratio.whole(r.count * unit.units),
    out.units(r.y),
    out.low(k),
    out.high(k),
    false,
  )
}

proof fn count_is_bounded(
  x: Ratio,
  mode: Mode,
  count: Int,
  low: Int,
  high: Int,
  divisor: Factor,
  lowest: [Lean; 2],
  highest: [Lean; 2],
) {
  require rounds_to_whole(mode, x, count), are_extreme(lowest, highest, mode)
  require x.times(ratio.whole(divisor)).lies(low, high, false)
  claim lean_count(lowest, low, divisor) <= count <= lean_count(highest, high, divisor)

  own: [Lean; 2] = [lean(mode, false), lean(mode, true)]
  ratio.rounding_keeps_order(
    mode,
    Ratio { top: low, bottom: divisor },
    lean_count(own, low, divisor),
    x,
    count,
  )
  ratio.rounding_keeps_order(
    mode,
    x,
    count,
    Ratio { top: high, bottom: divisor },
    lean_count(own, high, divisor),
  )
}

proof fn multiples_are_kept(value: Span, unit: Trimmed, r: Rounding) {
  require is_multiple(value, unit), value.holds(r.lane, r.x, false)
  require rounds(r.mode, r.x, unit, r.count), is_count(r.count, r.y, unit)

  claim value.holds(r.lane, r.y, false)

  unfold value.holds(r.lane, r.x, false)
  if is_in(value.lost, r.lane) { return }
  (factor, from, to) = (10.power(unit.places - value.places), (value.places, 1), (unit.places, 1))
  (low, high) = (value.low(r.lane), value.high(r.lane))
  (x, y) = (r.x.on_scale(unit.places, 1), r.y.on_scale(unit.places, 1))
  ratio.scale_changes(r.x, factor, 1, from, to)
  ratio.scale_changes(r.y, factor, 1, from, to)
  (coarse_x, coarse_y) = (value.units(r.x), value.units(r.y))
  ratio.equal_ones_lie_alike(coarse_x.scaled(factor, 1), x, low * factor, high * factor, false)
  prove -x.bottom < r.count * x.bottom - x.top < x.bottom
  order_is_kept(low * factor - 1, r.count, x.bottom)
  ratio.equal_ones_lie_alike(ratio.whole(r.count), y, low * factor, high * factor, false)
  ratio.equal_ones_lie_alike(y, coarse_y.scaled(factor, 1), low * factor, high * factor, false)
}

// The multiple of the unit that :floor or :ceiling takes `f.x` to.
spec fn neighbor(f: Finer, unit: Trimmed, mode: Mode) -> Rounding {
  x = in_units(ratio.of(f.x), unit)
  floor = x.top.floor_div(x.bottom)
  count = if mode is :ceiling and floor * x.bottom != x.top { floor + 1 } else { floor }
  y = Ratio { top: count * unit.units * 10.power(-unit.places), bottom: 10.power(unit.places) }
  Rounding { lane: f.lane, x: ratio.of(f.x), mode, count, y }
}

proof fn neighbors_surround(f: Finer, unit: Trimmed) {
  spec (below, above) = (neighbor(f, unit, :floor), neighbor(f, unit, :ceiling))

  require unit.units > 0

  claim below.is_by(unit, outermost_modes) and above.is_by(unit, outermost_modes)
  claim not ratio.of(f.x).is_below(below.y) and not above.y.is_below(ratio.of(f.x))

  unfold ratio.of(f.x).on_scale(unit.places, 1)
  unfold below.y.on_scale(unit.places, 1)
  unfold above.y.on_scale(unit.places, 1)
}

proof fn nested_stays_between(f: Finer, unit: Trimmed) {
  spec (below, above) = (neighbor(f, unit, :floor), neighbor(f, unit, :ceiling))
  spec (x, y) = (ratio.of(f.x), ratio.of(f.y))

  require f.is_under(unit, true), not x.is_below(below.y), not above.y.is_below(x)

  claim not y.is_below(below.y) and not above.y.is_below(y)

  if y.equals(x) { return }

  fine = ratio.of(f.unit)
  unfold fine.on_scale(unit.places, 1)
  count = y.top / fine.top
  finer_is_a_multiple(f, count)
  coarse = Ratio { top: unit.units * 10.power(-unit.places), bottom: 10.power(unit.places) }
  multiples_keep_their_side(x, count, fine, below.count, coarse, f.parts)
  multiples_keep_their_side(x.negated(), -count, fine, -above.count, coarse, f.parts)
}

proof fn finer_is_a_multiple(f: Finer, count: Int) {
  spec (x, y, fine) = (ratio.of(f.x), ratio.of(f.y), ratio.of(f.unit))

  require rounding.is_rounding(f.y, f.x, f.unit, f.mode), count == y.top / fine.top

  claim y == fine.scaled(count, 1)
  claim -fine.top * x.bottom < y.top * x.bottom - x.top * fine.bottom < fine.top * x.bottom
}

// Less than a fine unit below `x`, a multiple of it can't be under a coarse multiple that `x`
// isn't.
proof fn multiples_keep_their_side(
  x: Ratio,
  count: Int,
  fine: Ratio,
  floor: Int,
  coarse: Ratio,
  parts: Int,
) {
  require fine.top > 0,
    fine.scaled(parts, 1).equals(coarse),
    not x.is_below(coarse.scaled(floor, 1))
  require x.is_below(fine.scaled(count + 1, 1))

  claim not fine.scaled(count, 1).is_below(coarse.scaled(floor, 1))

  // Counted in fine units, the coarse multiple is a whole number that's below `count + 1`.
  order_is_kept(parts * floor, count + 1, fine.top * coarse.bottom)
}

proof fn finer_stays_near(narrow: Span, f: Finer, unit: Trimmed) {
  spec (x, y) = (ratio.of(f.x), ratio.of(f.y))

  require f.is_under(unit, false), narrow.places == unit.places, narrow.divisor == 1

  claim narrow.is_near(x, y, unit.units)

  (fine, up, down) = (ratio.of(f.unit), 10.power(unit.places), 10.power(-unit.places))
  unfold narrow.is_near(x, y, unit.units)
  unfold y.on_scale(unit.places, 1)
  unfold fine.on_scale(unit.places, 1)
  error = y.top * x.bottom - x.top * y.bottom
  gap = narrow.units(y).plus(narrow.units(x).negated())
  prove gap.top == error * (up * down) and gap.bottom == y.bottom * down * (x.bottom * down)
  if error != 0 {
    finer_is_a_multiple(f, y.top / fine.top)
    order_is_kept(error, fine.top * x.bottom, up * down)
    order_is_kept(-error, fine.top * x.bottom, up * down)
    order_is_kept(fine.top * up, fine.bottom * down * unit.units, x.bottom * down)
  }
}
