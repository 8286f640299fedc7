// Random spans for the tests, each with numbers that it bounds.
import random { Rng }
import ./number { Number }
import ./span { Span }
import ./lanes

// There's a number for each of the first eight lanes.
pub data Sample { span: Span, numbers: List<Number> }

fn any_units(edit rng: Rng, bits: Int) -> Int {
  round = 10.pow(rng.below(4))
  units = if rng.chance(0.1) { (1 << bits) - 1 } else { rng.below(1 << bits) }
  units / round * round * if rng.chance(0.2) { -1 } else { 1 }
}

pub fn any_sample(edit rng: Rng) -> Sample {
  bits = [3, 10, 30, 49, 60][rng.below(5)]
  var span = Span { top: Int(rng.chance(0.4)) }, numbers = List<Number>()
  span.describe(rng.below(18) - 2, [1, 1, 3, 365][rng.below(4)], F64(1 << (bits + 1)), 0)
  is_signed = rng.chance(0.4)
  for lane in 0..8 {
    units = any_units(edit rng, bits)
    low = if is_signed { units } else { units.abs() }
    width = if span.top == 0 { 0 } else { [0, 1, 1, 7][rng.below(4)] }
    (span.ends[0][lane], span.ends[1][lane]) = (low, low + width)
    share = Number.whole([1, 500, 999][rng.below(3)])
      .times(Number.whole(1000).reciprocal() else panic("1000 isn't zero"))
    numbers.push(span.number(low).plus(span.number(width).times(share)))
  }

  Sample { span, numbers }
}

// Says whether the lane is this number, or has ends that are strictly on each side of it.
pub fn holds(span: Span, lane: Int, number: Number) -> Bool {
  (low, high) = (span.low(lane), span.high(lane))
  order = (span.number(low).compare(number), span.number(high).compare(number))
  max(F64(low).abs(), F64(high).abs()) <= span.size * 1.000001
    and span.size <= lanes.max_size * 1.000001
    and order == if low == high { (0, 0) } else { (-1, 1) }
}
