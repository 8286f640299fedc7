// Random spans for the tests, each with numbers that it bounds.
import random { Rng }
import ./lanes { Groups, is_in }
import ./number { Number }
import ./span { Span }

// There's a number for each lane in use. The other lanes, and those that are lost, hold rubbish.
pub data Sample { span: Span, numbers: List<Number> }

pub fn any_groups(edit rng: Rng) -> Groups {
  if rng.chance(0.5) { 8 } else { 1 + rng.below(8) }
}

// A span is reused from block to block, so nothing may depend on what it held before.
pub fn rubbish(edit rng: Rng) -> Span {
  var span = Span { top: rng.below(2), places: rng.below(9), lost: rng.next() }
  for edit end in span.ends {
    for edit units in end { units = Int.wrap(rng.next()) }
  }

  span
}

fn any_units(edit rng: Rng, most: Int) -> Int {
  round = 10.pow(rng.below(4))
  units = if rng.chance(0.1) { most } else { rng.below(most + 1) }
  units / round * round * if rng.chance(0.2) { -1 } else { 1 }
}

// If `is_strict`, a number is never at one end of a lane whose ends differ.
pub fn any_sample(edit rng: Rng, groups: Groups, is_strict: Bool = true) -> Sample {
  size = 1 << [4, 11, 31, 1 + rng.below(58) + 3, 49, 50, 60, 61][rng.below(8)]
  var span = Span { ..rubbish(edit rng), top: Int(rng.chance(0.4)) }, numbers = List<Number>()
  lost = if rng.chance(0.2) { rng.next() & rng.next() & rng.next() } else { 0 }
  span.set_scale(rng.below(18) - 2, [1, 1, 3, 365][rng.below(4)], size, lost)
  is_signed = rng.chance(0.4)
  for lane in 0..8 * groups {
    units = any_units(edit rng, size - 7)
    low = if is_signed { units } else { units.abs() }
    width = if span.top == 0 { 0 } else { [0, 1, 1, 7][rng.below(4)] }
    if not is_in(lost, lane) {
      (span.ends[span.top][lane], span.ends[0][lane]) = (low + width, low)
    }

    share = [1, 500, 999, 0, 1000][rng.below(if is_strict { 3 } else { 5 })]
    numbers.push(span.number(low).plus(span.number(width).times(thousandths(share))))
  }

  Sample { span, numbers }
}

fn thousandths(count: Int) -> Number { span.number_on_scale(count, 3, 1) }

// Says whether the lane is this number, or has ends that are on each side of it.
pub fn holds(span: Span, lane: Int, number: Number, is_strict: Bool = true) -> Bool {
  (low, high) = (span.low(lane), span.high(lane))
  order = (span.number(low).compare(number), span.number(high).compare(number))
  -span.size <= low <= high <= span.size
    and if is_strict and low != high { order == (-1, 1) } else { order.0 <= 0 <= order.1 }
}
