import random
import ./digits
import ./lanes { is_in }
import ./spans { Sample, any_sample, holds }
import ./value { Value }

fn applied(operator: Operator, a: Span, b: Span) -> Span {
  var out = Span {}
  out.apply(operator, a, b, 1)
  out
}

fn exact(operator: Operator, a: Sample, b: Sample, lane: Lane) -> Value {
  value.apply(operator, :number(a.numbers[lane]), :number(b.numbers[lane]))
}

fn bounds_all(span: Span, values: fn(Lane) -> Value) -> Bool {
  8.all_below(
    lane => is_in(span.lost, lane) or (values(lane) is :number(n) and holds(span, lane, n))
  )
}

test "a lane that isn't lost holds the exact answer" (seed: Int) {
  var rng = random.new(seed)
  for _ in 0..10 {
    (a, b) = (any_sample(edit rng), any_sample(edit rng))
    for operator in [Operator.add, :subtract, :multiply, :divide, :min, :max] {
      expect bounds_all(applied(operator, a.span, b.span), lane => exact(operator, a, b, lane))
    }
  }
}

test "a choice holds the branch that's taken" (seed: Int) {
  var rng = random.new(seed), chosen = Span {}
  (a, c, d) = (any_sample(edit rng), any_sample(edit rng), any_sample(edit rng))
  b = if rng.chance(0.5) { any_sample(edit rng) } else { Sample { ..a, numbers: a.numbers } }
  for operator in [Operator.less, :at_most, :equal, :unequal] {
    chosen.set_choice(applied(operator, a.span, b.span), c.span, d.span, 1)
    expect bounds_all(chosen, lane => {
      value.choose(exact(operator, a, b, lane), :number(c.numbers[lane]), :number(d.numbers[lane]))
    })
  }
}

fn constant(text: Str) -> Span {
  Span.constant((digits.parse(text) else panic("not a number")).number)
}

test "a power holds the exact answer" (seed: Int) {
  var rng = random.new(seed), base = any_sample(edit rng)
  if rng.chance(0.7) {
    // These are near 1, so that high powers of them fit.
    base.span.describe(12, 3, 4e12, 0)
    for lane in 0..8 {
      low = 3 * 10.pow(12) + rng.below(10.pow(11)) - 10.pow(10)
      (base.span.ends[0][lane], base.span.ends[1][lane]) = (low, low + 2)
      base.numbers[lane] = base.span.number(low + base.span.top)
    }
  }

  var exponent = Sample { span: Span { places: 1, size: 4000.0, lost: 0 }, numbers: [] }
  for lane in 0..8 {
    tenths =
      10 * (rng.below([4, 400][rng.below(2)]) * [1, 1, -1][rng.below(3)]) + Int(rng.chance(0.1))
    exponent.span.ends[0][lane] = tenths
    exponent.numbers.push(exponent.span.number(tenths))
  }

  expect bounds_all(
    applied(:power, base.span, exponent.span),
    lane => exact(:power, base, exponent, lane),
  )
}

// Returns the first lane's ends.
fn ends_of(operator: Operator, a: Str, b: Str) -> Text {
  span = applied(operator, constant(a), constant(b))
  if is_in(span.lost, 0) { return "lost" }
  [span.low(0), span.high(0)].map(units => digits.format(span.number(units), 0, 20)).join(" ")
}

test ends_of {
  :add, "1.5", "0.025"                      => "1.525 1.525"
  :multiply, "20000.00", "0.0825"           => "1650 1650"
  :multiply, "1.0000000001", "3.0000000001" => "3.0000000004 3.00000000040001"
  :divide, "1", "3"                         => "0.33333333333333333333... 0.33333333333333333333..."
  :divide, "1", "-3"                        => "-0.333333333333334 -0.333333333333333"
  :divide, "1", "-1.23456789012345678"      => "-0.81000000729001 -0.81000000729"
  :power, "1.000", "360"                    => "1 1"
  :divide, "1", "0"                         => "lost"
  :power, "1.005", "360"                    => "6.02257521226321618 6.02257521226321619"
  :power, "1.005", "-360"                   => "0.166041928038323529 0.16604192803832353"
  :power, "2", "0.5"                        => "lost"
  :power, "2", "30"                         => "lost"
}

test "a choice between scales that are too far apart is lost" {
  var chosen = Span {}
  chosen.set_choice(
    constant("1"),
    constant("0.000000000000000001"),
    constant("1000000000000000000"),
    1,
  )
  expect is_in(chosen.lost, 0)
}
