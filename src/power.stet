// Bounds a power without working out all of its digits.
//
// The work is done in fixed point, with 30 bits before the point and 90 after it, and always cuts
// downward. A product loses less than 2^-87 of its size, or of 1 if that's more, and squaring
// doubles what's been lost. So the nth power is low by less than (n + 1) * 2^-85 of its size, or
// of 1.
part of span

// Eight numbers, each in four limbs of 30 bits. The first limb is the whole part.
type Fixed = [[u64; 8]; 4]

const zero: Fixed = [[0; 8]; 4]
const limb_bits = 30
const limb_mask: u64 = (1 << limb_bits) - 1
const limb_base = F64(1 << limb_bits)
const max_exponent = 1 << 20

// The base has to be positive, and the exponent exact and whole. Other lanes are lost.
simd fn Span.set_power(edit self, base: Span, exponent: Span, groups: Groups) {
  simd512.enable()
  scale = times_ten_to(base.divisor, max(base.places, 0)) else return @lose()
  shift = times_ten_to(1, max(-base.places, 0)) else return @lose()
  if i128(base.size) * shift > max_size { return @lose() }
  var counts = [0; lane_count]
  var lost = base.lost
    | mask_where(groups, k => base.low(k) <= 0)
    | exponent.whole_numbers(edit counts, groups)

  // A negative exponent turns the base over, and then its high end gives the lesser power.
  var powers = [[zero; 8]; 2], bases = [zero; 8], overflows = [[u64(0); 8]; 8]
  for end in 0..=base.top {
    (same, other) = (end, if end == 0 { base.top } else { 0 })
    var fraction = [[0; lane_count]; 2]
    fill_pair(edit fraction, groups, k => {
      if counts[k] < 0 {
        (scale, base.ends[other][k] *% shift)
      } else {
        (base.ends[same][k] *% shift, scale)
      }
    })

    set_fixed(edit bases, edit fraction, edit overflows, groups)
    raise(edit powers[end], bases, counts, edit overflows, groups)
  }

  var wholes = [u64(0); lane_count], most: u64 = 0
  for group in 0..groups {
    lost |= u64(lanes.group_bits(k => overflows[group][k] >> limb_bits != 0)) << (8 * group)
    for k in 0..8 {
      wholes[8 * group + k] = max(powers[0][group][0][k], powers[base.top][group][0][k])
    }
  }

  for_each_in(lost & first_lanes(8 * groups), k => { wholes[k] = 0 })
  for k in 0..8 * groups { most = max(most, wholes[k]) }
  var places = 18
  while i128(most + 2) * tens[places] > max_size { places -= 1 }
  @top = 1
  @describe(places, 1, Int(most + 2) * tens[places], lost)
  for group in 0..groups {
    (low, low_rest) = in_units(powers[0][group], u64(tens[places]))
    (high, high_rest) = in_units(powers[base.top][group], u64(tens[places]))
    for k in 0..8 {
      @ends[0][8 * group + k] = Int.wrap(low[k]) -% Int(low_rest[k] == 0)
    }

    for k in 0..8 {
      // With units below 2^61, what was lost is less than (n + 1) * 2^6 of a rest's last bit.
      count = counts[8 * group + k]
      slack = u64.wrap(max(count, 0 -% count) *% 64 +% 128)
      @ends[1][8 * group + k] = Int.wrap(high[k] +% ((high_rest[k] +% slack) >> limb_bits) +% 1)
    }
  }

  // A rate of zero, or a term of zero, is common enough to be worth an exact answer.
  ones = mask_where(groups, k => {
    (counts[k] == 0) | ((base.low(k) *% shift == scale) & (base.high(k) *% shift == scale))
  })

  for_each_in(ones, k => { (@ends[0][k], @ends[1][k]) = (tens[places], tens[places]) })
}

// Writes each lane's number to `out`, and returns the lanes where it isn't a usable exponent.
inline fn Span.whole_numbers(self, edit out: Lanes, groups: Groups) -> Mask {
  scale = times_ten_to(@divisor, max(@places, 0)) else return u64.max_value()
  shift = times_ten_to(1, max(-@places, 0)) else return u64.max_value()
  ratio = F64(shift) / F64(scale)
  if i128(@size) * shift > max_size { return u64.max_value() }
  fill(edit out, groups, k => {
    estimate = F64(@low(k)) * ratio
    if estimate.abs() < F64(max_exponent) { lanes.nearest(estimate) } else { 0 }
  })

  @inexact(groups) | mask_where(groups, k => out[k] *% scale != @low(k) *% shift)
}

// Divides the first of the fraction's lanes by the second, a limb at a time. `overflows` gathers
// the bits of each whole part, so any beyond a limb's show that it didn't fit.
inline fn set_fixed(
  edit out: [Fixed; 8],
  edit fraction: [Lanes; 2],
  edit overflows: [[u64; 8]; 8],
  groups: Groups,
) {
  var inverses = [[0.0; 8]; 8]
  for group in 0..groups {
    for k in 0..8 { inverses[group][k] = 1.0 / F64(fraction[1][8 * group + k]) }
    for k in 0..8 {
      is_too_large = F64(fraction[0][8 * group + k]) * inverses[group][k] >= limb_base - 1.0
      overflows[group][k] |= if is_too_large { u64.max_value() } else { 0 }
    }
  }

  for i in 0..4 {
    shift = if i == 0 { 1 } else { 1 << limb_bits }
    for group in 0..groups {
      var limbs = [0; 8], rests = [0; 8]
      for k in 0..8 {
        (rest, divisor) = (fraction[0][8 * group + k], fraction[1][8 * group + k])
        (limbs[k], rests[k]) = lanes.divide_by(rest, shift, divisor, inverses[group][k])
      }

      for k in 0..8 { out[group][i][k] = u64.wrap(limbs[k]) & limb_mask }
      for k in 0..8 { fraction[0][8 * group + k] = rests[k] }
    }
  }
}

// Goes through the exponents' bits from the top, so no number on the way is larger than the answer.
// Each bit is done for all the groups, since one group's products would wait for each other.
inline fn raise(
  edit powers: [Fixed; 8],
  bases: [Fixed; 8],
  counts: Lanes,
  edit overflows: [[u64; 8]; 8],
  groups: Groups,
) {
  var times = [0; lane_count], all_bits = 1
  fill(edit times, groups, k => max(counts[k], 0 -% counts[k]))
  for k in 0..8 * groups { all_bits |= times[k] }
  var bit = 1 << (u64(all_bits).bit_width() - 1)
  for group in 0..groups {
    for i in 0..4 {
      for k in 0..8 {
        powers[group][i][k] = limb_or_one(bases[group][i][k], i, times[8 * group + k] & bit)
      }
    }
  }

  while bit > 1 {
    bit >>= 1
    for group in 0..groups {
      multiply(edit powers[group], edit overflows[group], (own, _, _) => own)
    }

    for group in 0..groups {
      multiply(edit powers[group], edit overflows[group], (_, i, k) => {
        limb_or_one(bases[group][i][k], i, times[8 * group + k] & bit)
      })
    }
  }
}

// Returns the base's limb if the exponent has this bit, and otherwise that limb of 1.
inline fn limb_or_one(limb: u64, index: Int, bit: Int) -> u64 {
  if bit != 0 { limb } else { u64(index == 0) }
}

inline fn limb_product(a: u64, b: u64) -> u64 { (a & 0xffff_ffff) * (b & 0xffff_ffff) }

// `other` gives a limb of the other factor, from this one's own limb, its index and its lane.
inline fn multiply(edit x: Fixed, edit overflow: [u64; 8], other: fn(u64, Int, Int) -> u64) {
  var wholes = [u64(0); 8], firsts = [u64(0); 8], seconds = [u64(0); 8], thirds = [u64(0); 8]
  for k in 0..8 {
    (a0, a1, a2, a3) = (x[0][k], x[1][k], x[2][k], x[3][k])
    (b0, b1, b2, b3) = (other(a0, 0, k), other(a1, 1, k), other(a2, 2, k), other(a3, 3, k))
    fourth = limb_product(a1, b3) +% limb_product(a3, b1) +% limb_product(a2, b2)
    third = limb_product(a0, b3)
      +% limb_product(a3, b0)
      +% limb_product(a1, b2)
      +% limb_product(a2, b1)
      +% (fourth >> limb_bits)
    second =
      limb_product(a0, b2) +% limb_product(a2, b0) +% limb_product(a1, b1) +% (third >> limb_bits)
    first = limb_product(a0, b1) +% limb_product(a1, b0) +% (second >> limb_bits)
    wholes[k] = limb_product(a0, b0) +% (first >> limb_bits)
    (firsts[k], seconds[k], thirds[k]) = (first, second, third)
  }

  for k in 0..8 { overflow[k] |= wholes[k] }
  for k in 0..8 { x[0][k] = wholes[k] & limb_mask }
  for k in 0..8 { x[1][k] = firsts[k] & limb_mask }
  for k in 0..8 { x[2][k] = seconds[k] & limb_mask }
  for k in 0..8 { x[3][k] = thirds[k] & limb_mask }
}

// Returns the floor of `x * scale`, and the first 30 bits of what's left.
inline fn in_units(x: Fixed, scale: u64) -> ([u64; 8], [u64; 8]) {
  (upper, lower) = (scale >> limb_bits, scale & limb_mask)
  var units = [u64(0); 8], rests = [u64(0); 8]
  for k in 0..8 {
    second = limb_product(x[2][k], lower)
      +% limb_product(x[3][k], upper)
      +% (limb_product(x[3][k], lower) >> limb_bits)
    first = limb_product(x[1][k], lower) +% limb_product(x[2][k], upper) +% (second >> limb_bits)
    units[k] = x[0][k] *% scale +% limb_product(x[1][k], upper) +% (first >> limb_bits)
    rests[k] = first & limb_mask
  }

  (units, rests)
}
