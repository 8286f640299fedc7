import big { Integer }
import random { Rng }
import ./digits
import ./lanes { is_in }
import ./spans { Sample, any_groups, any_sample, holds, rubbish }
import ./value { Value }

fn applied(operator: Operator, a: Span, b: Span, groups: Groups = 1) -> Span {
  var rng = random.new(a.low(0)), out = rubbish(edit rng)
  out.apply(operator, a, b, groups)
  out
}

fn exact(operator: Operator, a: Sample, b: Sample, lane: Lane) -> Value {
  value.apply(operator, :number(a.numbers[lane]), :number(b.numbers[lane]))
}

fn bounds_all(span: Span, groups: Groups, is_strict: Bool, values: fn(Lane) -> Value) -> Bool {
  (8 * groups).all_below(lane => {
    is_in(span.lost, lane) or (values(lane) is :number(n) and holds(span, lane, n, is_strict))
  })
}

fn constant_sample(edit rng: Rng) -> Sample {
  number = number_on_scale(rng.below(10.pow(rng.below(19))) - 2, rng.below(6), 1)
  Sample { span: Span.constant(number), numbers: List.filled(lane_count, number) }
}

test "a lane that isn't lost holds the exact answer" (seed: Int, is_strict: Bool) {
  var rng = random.new(seed)
  for _ in 0..3 {
    groups = any_groups(edit rng)
    a = any_sample(edit rng, groups, is_strict)
    b = if rng.chance(0.2) {
      constant_sample(edit rng)
    } else {
      any_sample(edit rng, groups, is_strict)
    }

    for operator in [Operator.add, :subtract, :multiply, :divide, :min, :max] {
      out = applied(operator, a.span, b.span, groups)
      expect bounds_all(out, groups, is_strict, lane => exact(operator, a, b, lane))
    }
  }
}

test "a choice holds the branch that's taken" (seed: Int, is_strict: Bool) {
  var rng = random.new(seed), chosen = rubbish(edit rng)
  groups = any_groups(edit rng)
  [a, other, c, d] =
    List.filled_by(4, _ => any_sample(edit rng, groups, is_strict)) else panic("there are four")
  b = if rng.chance(0.5) { other } else { a }
  for operator in [Operator.less, :at_most, :equal, :unequal] {
    chosen.set_choice(applied(operator, a.span, b.span, groups), c.span, d.span, groups)
    expect bounds_all(chosen, groups, is_strict, lane => {
      value.choose(exact(operator, a, b, lane), :number(c.numbers[lane]), :number(d.numbers[lane]))
    })
  }
}

test "bounds that are moved apart hold their old ends strictly" (seed: Int) {
  var rng = random.new(seed)
  groups = any_groups(edit rng)
  sample = any_sample(edit rng, groups, is_strict: false)
  var enclosed = copy sample.span, widened = copy sample.span
  enclosed.enclose(groups)
  widened.widen(5, groups)
  expect bounds_all(enclosed, groups, true, lane => :number(sample.numbers[lane]))
  step = sample.span.number(each(-5, 5))
  expect bounds_all(widened, groups, false, lane => :number(sample.numbers[lane].plus(step)))
}

test "lanes are the same only if their numbers are" (seed: Int) {
  var rng = random.new(seed)
  groups = any_groups(edit rng)
  a = any_sample(edit rng, groups)

  // These have one more place, and are the same as a's in every other lane unless they wrap around.
  var b = Span { places: a.span.places + 1, divisor: a.span.divisor, size: max_size, lost: 0 }
  for k in 0..lane_count { b.ends[0][k] = (a.span.low(k) *% 10 +% k % 2) % (1 << 61) }
  same = a.span.same_lanes(b, groups)
  expect (8 * groups).all_below(k => not is_in(same, k) or a.numbers[k].equals(b.number(b.low(k))))
}

fn constant(text: Str) -> Span {
  Span.constant((digits.parse(text) else panic("not a number")).number)
}

test "a power holds the exact answer" (seed: Int) {
  var rng = random.new(seed)
  groups = any_groups(edit rng)
  var base = any_sample(edit rng, groups)
  if rng.chance(0.7) {
    // These are near 1, so that high powers of them fit.
    base.span.set_scale(12, 3, 4 * tens[12], 0)
    for lane in 0..8 * groups {
      low = 3 * 10.pow(12) + rng.below(10.pow(11)) - 10.pow(10)
      (base.span.ends[0][lane], base.span.ends[1][lane]) = (low, low + 2)
      base.numbers[lane] = base.span.number(low + base.span.top)
    }
  }

  var exponent = Sample { span: Span { places: 1, size: 4000, lost: 0 }, numbers: [] }
  for lane in 0..8 * groups {
    tenths =
      10 * (rng.below([4, 400][rng.below(2)]) * [1, 1, -1][rng.below(3)]) + Int(rng.chance(0.1))
    exponent.span.ends[0][lane] = tenths
    exponent.numbers.push(exponent.span.number(tenths))
  }

  out = applied(:power, base.span, exponent.span, groups)
  expect bounds_all(out, groups, true, lane => exact(:power, base, exponent, lane))
}

test "a power that's a short decimal is exact, whatever its base's scale" (seed: Int) {
  var rng = random.new(seed)
  (places, divisor) = (4 + rng.below(9), [1, 12, 365][rng.below(3)])
  var base = Span { places, divisor, size: 2 * divisor * tens[places], lost: 0 }
  var exponent = Span { size: 20, lost: 0 }
  for k in 0..lane_count {
    own = 1 + rng.below(4)
    units = if rng.chance(0.2) { 8 * tens[own - 1] } else { tens[own] + rng.below(tens[own] / 4) }
    (base.ends[0][k], exponent.ends[0][k]) =
      (units * tens[places - own] * divisor, rng.below(25) - 6)
  }

  out = applied(:power, base, exponent, 8)
  for k in 0..lane_count {
    (x, n) = (base.number(base.low(k)), exponent.number(exponent.low(k)))
    :number(power) = value.apply(:power, :number(x), :number(n)) else panic("the base isn't zero")
    expect holds(out, k, power)
    expect out.low(k) == out.high(k) or power.times(Number.whole(tens[16])).to_integer() is none
  }
}

const fine_bits = 200

// An exact power would have millions of digits. This has `fine_bits` after the point, and rounds
// each step the same way, so it's surely on that side of the exact one.
fn fine_power(top: Int, bottom: Int, exponent: Int, way: Round) -> Integer {
  one = Integer.from_int(1).shl(fine_bits)
  var power = copy one, rest = exponent
  var square = one.mul_int(top).div_rounded(Integer.from_int(bottom), way) else panic("zero")
  while rest > 0 {
    if rest % 2 == 1 {
      power = power.mul(square).div_rounded(one, way) else panic("zero")
    }

    (square, rest) = (square.mul(square).div_rounded(one, way) else panic("zero"), rest / 2)
  }

  power
}

// Raises `units / 10^15` to each lane's exponent.
fn holds_high_powers(bases: [Int], exponents: [Int]) -> Bool {
  var base = Span { places: 15, size: 2 * tens[15], lost: 0 }
  var exponent = Span { size: max_exponent, lost: 0 }
  for k in 0..lane_count {
    (base.ends[0][k], exponent.ends[0][k]) = (bases[k], exponents[k])
  }

  out = applied(:power, base, exponent, 8)
  out.lost == 0 and lane_count.all_below(k => {
    (top, bottom) = if exponents[k] < 0 { (tens[15], bases[k]) } else { (bases[k], tens[15]) }
    [Round.floor, :ceiling].all(way => {
      fine = fine_power(top, bottom, exponents[k].abs(), way)
      holds(out, k, Number.scaled(fine, Integer.from_int(1).shl(fine_bits)))
    })
  })
}

test "a power's bounds allow for all that's lost with an exponent near the limit" (seed: Int) {
  var rng = random.new(seed)
  reach = 10.pow(7 + rng.below(4))
  expect holds_high_powers(
    List.filled_by(lane_count, _ => tens[15] + (1 + rng.below(reach)) * [1, -1][rng.below(2)]),
    List.filled_by(
      lane_count,
      _ => (max_exponent - rng.below(max_exponent / 2)) * [1, -1][rng.below(2)],
    ),
  )
}

// What's lost takes each of these just below a whole number of units.
test "a power that's barely above a whole number of units is within its bounds" {
  (base, exponent) = each(
    (999_999_972_267_373, 100_000),
    (1_000_000_047_674_082, -100_000),
    (1_000_009_123_834_690, 100_000),
    (999_999_000_191_795, 20_000),
  )

  expect holds_high_powers(List.filled(lane_count, base), List.filled(lane_count, exponent))
}

// Returns the first lane's ends.
fn ends_of(operator: Operator, a: Str, b: Str) -> Text {
  span = applied(operator, constant(a), constant(b))
  if is_in(span.lost, 0) { return "lost" }
  [span.low(0), span.high(0)].map(units => digits.format(span.number(units), 0, 20)).join(" ")
}

test ends_of {
  :add, "1.5", "0.025"                      => "1.525 1.525"
  :multiply, "20000.00", "0.0825"           => "1650 1650"
  :multiply, "1.0000000001", "3.0000000001" => "3.0000000004 3.00000000040001"
  :divide, "1", "3"                         => "0.33333333333333333333... 0.33333333333333333333..."
  :divide, "1", "-3"                        => "-0.333333333333334 -0.333333333333333"
  :divide, "1", "-1.23456789012345678"      => "-0.81000000729001 -0.81000000729"
  :power, "1.000", "360"                    => "1 1"
  :divide, "1", "0"                         => "lost"
  :power, "1.005", "360"                    => "6.02257521226321618 6.02257521226321619"
  :power, "1.005", "-360"                   => "0.166041928038323529 0.16604192803832353"
  :power, "2", "0.5"                        => "lost"
  :power, "1", "100000"                     => "1 1"
  :power, "1", "100001"                     => "lost"
  :power, "2", "30"                         => "lost"
}

test "a choice between scales that are too far apart is lost" {
  var chosen = Span {}
  chosen.set_choice(
    constant("1"),
    constant("0.000000000000000001"),
    constant("1000000000000000000"),
    1,
  )
  expect is_in(chosen.lost, 0)
}
