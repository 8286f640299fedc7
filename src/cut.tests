import random { Rng }
import ./helpers { rounded }
import ./lanes { is_in }
import ./number { Number }
import ./spans { any_groups, any_sample, holds, rubbish }

fn any_unit(edit rng: Rng, near: Int) -> Trimmed {
  Trimmed { units: [1, 1, 5, 3][rng.below(4)], places: near - [0, 1, 1, 2, 5, -2][rng.below(6)] }
}

fn Trimmed.number(self) -> Number { span.number_on_scale(@units, @places, 1) }

test "a lane that isn't unsure rounds as its exact number does" (seed: Int) {
  var rng = random.new(seed), found = Cut.new(), out = rubbish(edit rng)
  groups = any_groups(edit rng)
  sample = any_sample(edit rng, groups)
  unit = any_unit(edit rng, sample.span.places)
  found.set(sample.span, unit, groups)
  for mode in Mode.all {
    found.round(found.rising(mode.bit()), edit out, groups)
    for lane, number in sample.numbers {
      if is_in(out.lost, lane) { continue }
      expect holds(out, lane, rounded(number, unit.number(), mode))
      expect is_in(found.between, lane) != number.equals(rounded(number, unit.number(), mode))
    }
  }
}

test "the bounds for a set of modes are the least and the most that they give" (
  seed: Int,
  some_modes: u8,
) {
  var rng = random.new(seed), out = rubbish(edit rng)
  groups = any_groups(edit rng)
  value = any_sample(edit rng, groups).span
  (unit, modes) = (any_unit(edit rng, value.places), max(some_modes, 1))
  bound(value, unit, modes, edit out, groups)
  for lane in 0..8 * groups {
    if is_in(out.lost, lane) { continue }
    lows = rounding.modes_in(modes).map(
      mode => rounded(value.number(value.low(lane)), unit.number(), mode)
        .compare(out.number(out.low(lane)))
    )
    highs = rounding.modes_in(modes).map(
      mode => rounded(value.number(value.high(lane)), unit.number(), mode)
        .compare(out.number(out.high(lane)))
    )
    expect lows.min() == 0 and highs.max() == 0
  }
}

test "bounds that end on a multiple or a midpoint still settle the rounding" {
  var value = Span { top: 1, places: 1, size: 100, lost: 0 }, found = Cut.new()
  for lane, (low, high) in [(20, 21), (24, 25), (25, 26), (29, 30), (24, 26), (29, 31), (25, 25)] {
    (value.ends[0][lane], value.ends[1][lane]) = (low, high)
  }

  found.set(value, Trimmed { units: 1, places: 0 }, 1)
  expect found.unsure == 0b011_0000
  expect found.rising(Mode.half_even.bit()) & ~found.unsure == 0b000_1100
}

test "a lane matches a result only if it's that number, and not if they just share low bits" (
  seed: Int,
) {
  var rng = random.new(seed), found = Cut.new(), out = Span {}
  groups = any_groups(edit rng)
  value = any_sample(edit rng, groups).span
  unit = any_unit(edit rng, value.places)
  found.set(value, unit, groups)

  // The results are what a word makes of a nearby multiple, with more places.
  more = rng.below(19)
  var expected = Span { places: unit.places + more, lost: 0 }
  for k in 0..8 * groups {
    wrapped = (found.floors[k] +% rng.below(4) -% 1) *% unit.units *% 10.pow(more)
    expected.ends[0][k] = wrapped % (1 << 60)
    expected.size = max(expected.size, expected.low(k).abs())
  }

  matches = found.matches(expected, groups) else return
  for (rising, matched) in [(Mask(0), matches.lower), (u64.max_value(), matches.higher)] {
    found.round(rising, edit out, groups)
    for k in 0..8 * groups {
      if is_in(out.lost, k) { continue }
      expect is_in(matched, k) == out.number(out.low(k)).equals(expected.number(expected.low(k)))
    }
  }
}
