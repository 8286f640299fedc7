// Compares a value with the known results, in all of a block's lanes at once.
import cpu/simd512
import ./lanes { Groups, Lane, Mask, for_each_in, is_in, mask_where }
import ./number { Number }
import ./ratio
import ./span { CommonScale, Span, Trial }

// The lanes that surely miss a result, and those that might.
pub data Verdict { missed: Mask = 0, unsure: Mask = 0 }

// `t.x` is the value in a lane, and `t.y` is the result there.
pub spec fn Verdict.is_fair(self, value: Span, t: Trial) -> Bool {
  is_in(@unsure, t.lane)
    or (not is_in(value.lost, t.lane) and is_in(@missed, t.lane) != t.x.equals(t.y))
}

// A result is one number, so it's at neither of its ends unless they're the same.
pub spec fn are_held(t: Trial, value: Span, expected: Span, groups: Groups) -> Bool {
  lanes.nearest_works()
    and t.lane < 8 * groups
    and value.holds(t.lane, t.x, t.is_strict)
    and expected.holds(t.lane, t.y, true)
}

pub simd fn judge(value: Span, expected: Span, known: Mask, groups: Groups) -> Verdict {
  claim (result.missed | result.unsure) & ~known == 0 and result.missed & result.unsure == 0
  claim every t: Trial {
    if is_in(known, t.lane) and are_held(t, value, expected, groups) { result.is_fair(value, t) }
  }

  simd512.enable()
  if known == 0 { return Verdict {} }
  scale = span.common_scale(value, expected) else {
    // Stray digits in one result can give them all too many places for the value.
    if expected.places <= max(value.places, 0) { return Verdict { unsure: known } }
    return judge(value, expected.shortened(groups), known, groups)
  }

  apart = mask_where(groups, k => is_apart(value, expected, scale, k))
  missed = known & apart & ~value.lost & ~expected.lost
  unsure = known & ~missed & (value.inexact(groups) | expected.inexact(groups))
  verdict = Verdict { missed, unsure }
  prove every t: Trial {
    if is_in(known, t.lane) and are_held(t, value, expected, groups) { verdict.is_fair(value, t) }
  } by {
    if not is_in(value.lost, t.lane) and not is_in(expected.lost, t.lane) {
      ends_decide_match(value, expected, scale, t)
    }
  }

  verdict
}

// A result that isn't exact lies strictly between its ends, so a value that only reaches one misses
// it.
inline fn is_apart(value: Span, expected: Span, scale: CommonScale, lane: Lane) -> Bool {
  (low, high) = (expected.low(lane), expected.high(lane))
  inset = Int(low != high)
  (value.high(lane) *% scale.a_factor < low *% scale.b_factor +% inset)
    | (value.low(lane) *% scale.a_factor > high *% scale.b_factor -% inset)
}

proof fn ends_decide_match(value: Span, expected: Span, scale: CommonScale, t: Trial) {
  spec k = t.lane

  require scale.serves(value, expected),
    value.holds(k, t.x, t.is_strict),
    expected.holds(k, t.y, true)
  require not is_in(value.lost, k), not is_in(expected.lost, k)

  claim if is_apart(value, expected, scale, k) {
    not t.x.equals(t.y)
  } else if value.is_exact(k) and expected.is_exact(k) {
    t.x.equals(t.y)
  }

  span.holds_on_scale(value, k, t.x, t.is_strict, scale.a_factor, scale.places, scale.divisor)
  span.holds_on_scale(expected, k, t.y, true, scale.b_factor, scale.places, scale.divisor)
  ratio.scale_keeps_order(t.x, t.y, scale.places, scale.divisor)
  (x, y) = (t.x.on_scale(scale.places, scale.divisor), t.y.on_scale(scale.places, scale.divisor))
  if x.equals(y) {
    ratio.equal_ones_lie_alike(
      x,
      y,
      value.low(k) * scale.a_factor,
      value.high(k) * scale.a_factor,
      t.is_strict,
    )
  }
}

// Returns the most that the value is sure to miss a result by, in these lanes. Returns none unless
// the results are exact, on a scale that the value can share.
pub inline fn worst_miss_in_lanes(value: Span, expected: Span, missed: Mask) -> Number? {
  if not expected.has_same_ends() { return none }
  scale = try span.common_scale(value, expected)
  var worst = 0
  for_each_in(missed, k => {
    wanted = expected.low(k) * scale.b_factor
    worst = max(
      worst,
      max(value.low(k) * scale.a_factor - wanted, wanted - value.high(k) * scale.a_factor),
    )
  })

  span.number_on_scale(worst, scale.places, scale.divisor)
}

// Gives the same more slowly, for results of any length.
pub inline fn worst_miss_on_numbers(
  value: Span,
  missed: Mask,
  result_in: fn(Lane) -> Number,
) -> Number {
  var worst = Number.whole(0)
  for_each_in(missed, k => {
    wanted = result_in(k)
    for miss in [
      value.number(value.low(k)).minus(wanted),
      wanted.minus(value.number(value.high(k))),
    ] {
      if miss.compare(worst) > 0 { worst = miss }
    }
  })

  worst
}
