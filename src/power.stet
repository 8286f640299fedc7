// Bounds a power without working out all of its digits.
//
// The work is done in fixed point, with 30 bits before the point and 90 after it, and always cuts
// downward. A product loses less than 2^-87 of its size, or of 1 if that's more, and squaring
// doubles what's been lost. So the nth power is low by less than (n + 1) * 2^-85 of its size, or
// of 1.
part of span

// Eight numbers, each in four limbs of 30 bits. The first limb is the whole part.
type Fixed = [[u64; 8]; 4]

const limb_bits = 30
const limb_mask: u64 = (1 << limb_bits) - 1
const limb_base = F64(1 << limb_bits)
const max_exponent = 1 << 20

// The base has to be positive, and the exponent exact and whole. Other lanes are lost.
simd fn Span.set_power(edit self, base: Span, exponent: Span, groups: Groups) {
  simd512.enable()
  scale = times_ten_to(base.divisor, max(base.places, 0)) else return @lose()
  shift = times_ten_to(1, max(-base.places, 0)) else return @lose()
  if base.size * F64(shift) > max_size { return @lose() }
  var counts = [0; lane_count]
  var lost = base.lost
    | mask_where(groups, k => base.low(k) <= 0)
    | exponent.whole_numbers(edit counts, groups)

  // A negative exponent turns the base over, and then its high end gives the lesser power.
  var powers = [[[[u64(0); 8]; 4]; 8]; 2], most: u64 = 0
  for end in 0..=base.top {
    (same, other) = (end, if end == 0 { base.top } else { 0 })
    for group in 0..groups {
      var tops = [0; 8], bottoms = [0; 8], times = [u64(0); 8]
      for k in 0..8 {
        lane = 8 * group + k
        tops[k] = if counts[lane] < 0 { scale } else { base.ends[same][lane] *% shift }
        bottoms[k] = if counts[lane] < 0 { base.ends[other][lane] *% shift } else { scale }
        times[k] = u64.wrap(max(counts[lane], 0 -% counts[lane]))
      }

      var overflow = [u64(0); 8]
      power = raise(fixed_quotient(tops, bottoms, edit overflow), times, edit overflow)
      lost |= u64(lanes.group_bits(k => overflow[k] >> limb_bits != 0)) << (8 * group)
      for k in 0..8 { most = max(most, power[0][k]) }
      powers[end][group] = power
    }
  }

  var places = 18
  while F64(most + 2) * F64(tens[places]) > max_size { places -= 1 }
  @top = 1
  @describe(places, 1, F64(most + 2) * F64(tens[places]), lost)
  for group in 0..groups {
    (low, low_rest) = in_units(powers[0][group], u64(tens[places]))
    (high, high_rest) = in_units(powers[base.top][group], u64(tens[places]))
    for k in 0..8 {
      @ends[0][8 * group + k] = Int.wrap(low[k]) -% Int(low_rest[k] == 0)
    }

    for k in 0..8 {
      // With units below 2^61, what was lost is less than (n + 1) * 2^6 of a rest's last bit.
      count = counts[8 * group + k]
      slack = u64.wrap(max(count, 0 -% count) *% 64 +% 128)
      @ends[1][8 * group + k] = Int.wrap(high[k] +% ((high_rest[k] +% slack) >> limb_bits) +% 1)
    }
  }
}

// Writes each lane's number to `out`, and returns the lanes where it isn't a usable exponent.
inline fn Span.whole_numbers(self, edit out: Lanes, groups: Groups) -> Mask {
  scale = times_ten_to(@divisor, max(@places, 0)) else return u64.max_value()
  shift = times_ten_to(1, max(-@places, 0)) else return u64.max_value()
  ratio = F64(shift) / F64(scale)
  if @size * F64(shift) > max_size { return u64.max_value() }
  fill(edit out, groups, k => {
    estimate = F64(@low(k)) * ratio
    if estimate.abs() < F64(max_exponent) { lanes.nearest(estimate) } else { 0 }
  })

  @inexact(groups) | mask_where(groups, k => out[k] *% scale != @low(k) *% shift)
}

// `overflow` gathers the bits of each whole part, so any beyond a limb's show that it didn't fit.
inline fn fixed_quotient(tops: [Int; 8], bottoms: [Int; 8], edit overflow: [u64; 8]) -> Fixed {
  var limbs = [[u64(0); 8]; 4], rests = [0; 8], inverses = [0.0; 8]
  for k in 0..8 { inverses[k] = 1.0 / F64(bottoms[k]) }
  for k in 0..8 {
    estimate = F64(tops[k]) * inverses[k]
    (whole, rest) = lanes.divide(tops[k], estimate, bottoms[k])
    overflow[k] = if estimate < limb_base { u64.wrap(whole) } else { u64.max_value() }
    (limbs[0][k], rests[k]) = (u64.wrap(whole) & limb_mask, rest)
  }

  for i in 1..4 {
    for k in 0..8 {
      estimate = F64(rests[k]) * limb_base * inverses[k]
      (limb, rest) = lanes.divide(rests[k] *% (1 << limb_bits), estimate, bottoms[k])
      (limbs[i][k], rests[k]) = (u64.wrap(limb) & limb_mask, rest)
    }
  }

  limbs
}

// Goes through the exponents' bits from the top, so no number on the way is larger than the answer.
inline fn raise(base: Fixed, times: [u64; 8], edit overflow: [u64; 8]) -> Fixed {
  var all_bits: u64 = 0, power = [[u64(0); 8]; 4]
  for k in 0..8 { all_bits |= times[k] }
  top_bit = (all_bits | 1).bit_width() - 1
  for bit in reverse 0..=top_bit {
    var factor = [[u64(0); 8]; 4]
    for i in 0..4 {
      for k in 0..8 {
        factor[i][k] = if (times[k] >> bit) & 1 != 0 { base[i][k] } else { u64(i == 0) }
      }
    }

    power = if bit == top_bit {
      factor
    } else {
      fixed_product(fixed_product(power, power, edit overflow), factor, edit overflow)
    }
  }

  power
}

inline fn limb_product(a: u64, b: u64) -> u64 { (a & 0xffff_ffff) * (b & 0xffff_ffff) }

inline fn fixed_product(a: Fixed, b: Fixed, edit overflow: [u64; 8]) -> Fixed {
  var product = [[u64(0); 8]; 4]
  for k in 0..8 {
    (a0, a1, a2, a3) = (a[0][k], a[1][k], a[2][k], a[3][k])
    (b0, b1, b2, b3) = (b[0][k], b[1][k], b[2][k], b[3][k])
    fourth = limb_product(a1, b3) +% limb_product(a3, b1) +% limb_product(a2, b2)
    third = limb_product(a0, b3)
      +% limb_product(a3, b0)
      +% limb_product(a1, b2)
      +% limb_product(a2, b1)
      +% (fourth >> limb_bits)
    second =
      limb_product(a0, b2) +% limb_product(a2, b0) +% limb_product(a1, b1) +% (third >> limb_bits)
    first = limb_product(a0, b1) +% limb_product(a1, b0) +% (second >> limb_bits)
    whole = limb_product(a0, b0) +% (first >> limb_bits)
    overflow[k] |= whole
    product[0][k] = whole & limb_mask
    product[1][k] = first & limb_mask
    product[2][k] = second & limb_mask
    product[3][k] = third & limb_mask
  }

  product
}

// Returns the floor of `x * scale`, and the first 30 bits of what's left.
inline fn in_units(x: Fixed, scale: u64) -> ([u64; 8], [u64; 8]) {
  (upper, lower) = (scale >> limb_bits, scale & limb_mask)
  var units = [u64(0); 8], rests = [u64(0); 8]
  for k in 0..8 {
    second = limb_product(x[2][k], lower)
      +% limb_product(x[3][k], upper)
      +% (limb_product(x[3][k], lower) >> limb_bits)
    first = limb_product(x[1][k], lower) +% limb_product(x[2][k], upper) +% (second >> limb_bits)
    units[k] = x[0][k] *% scale +% limb_product(x[1][k], upper) +% (first >> limb_bits)
    rests[k] = first & limb_mask
  }

  (units, rests)
}
