// Bounds a power without working out all of its digits.
//
// The work is done in fixed point, with 30 bits before the point and 90 after it, and always cuts
// downward. A product loses less than 2^-88, and its factors' errors add up. So the nth power is
// low by less than 5n * 2^-90 of its size, or of 1 if that's more.
part of span

// Eight numbers, each in four limbs of 30 bits. The first limb is the whole part.
type Fixed = [[u64; 8]; 4]

// One lane of those.
type Limbs = (u64, u64, u64, u64)

// For each lane, the bits of all its whole parts so far. Any beyond a limb's show that one didn't
// fit.
type Overflows = [[u64; 8]; 8]

const zero: Fixed = [[0; 8]; 4]
const limb_bits = 30
const limb_base = 1 << limb_bits
const limb_mask: u64 = limb_base - 1

spec fn Span.holds_power(self, t: Trial) -> Bool {
  opaque
  n = t.y.top / t.y.bottom
  is_in(@lost, t.lane)
    or (t.x.top > 0
      and t.y.top % t.y.bottom == 0
      and is_within(n, max_exponent)
      and @holds(t.lane, (if n < 0 { t.x.inverse() } else { t.x }).power(n.abs()), t.is_strict))
}

// The base has to be positive, and the exponent exact and whole. Other lanes are lost.
simd fn Span.set_power(edit self, base: Span, exponent: Span, groups: Groups) {
  claim @loses(base.lost | exponent.lost)
  claim every t: Trial {
    if t.is_held(base, exponent, groups) { @holds_power(t) }
  }

  simd512.enable()
  scale = base.as_fraction() else return @lose()
  var counts = [0; lane_count]
  unusable = base.lost
    | exponent.whole_numbers(edit counts, groups)
    | mask_where(groups, k => base.low(k) <= 0)
  @bound_power(base, scale, counts, unusable, groups)
  @settle_ones(base, scale, counts, groups)
  @settle_short_powers(base, scale, counts, groups)
  prove every t: Trial {
    if t.is_held(base, exponent, groups) { @holds_power(t) }
  } by {
    if not is_in(@lost, t.lane) { prove t.is_power(base, counts, groups) }
  }
}

// The base holds `x`, and `y` is the lane's count.
spec fn Trial.is_power(self, base: Span, counts: Lanes, groups: Groups) -> Bool {
  nearest_works()
    and @lane < 8 * groups
    and base.holds(@lane, @x, @is_strict)
    and @y.equals(ratio.whole(counts[@lane]))
}

// Each lane has a usable count, and a positive base unless it's skipped.
spec fn can_raise(base: Span, counts: Lanes, skipped: Mask, groups: Groups) -> Bool {
  base.lost & ~skipped == 0 and every k in 0..8 * groups {
    is_within(counts[k], max_exponent) and (is_in(skipped, k) or base.low(k) > 0)
  }
}

// The span has two ends, and is a count of some decimal place with room for 1.
spec fn Span.has_power_scale(self) -> Bool {
  @divisor == 1 and @top == 1 and not @is_constant and 0 <= @places <= 18 and tens[@places] <= @size
}

// Gives each lane two ends that its power lies strictly between.
inline fn Span.bound_power(
  edit self,
  base: Span,
  scale: FractionScale,
  counts: Lanes,
  unusable: Mask,
  groups: Groups,
) {
  proved require scale.serves(base), can_raise(base, counts, unusable, groups)
  claim @loses(unusable) and @has_power_scale()
  claim every t: Trial {
    if t.is_power(base, counts, groups) { @holds_power(t) }
  }

  var powers = [[zero; 8]; 2]
  var bases = [zero; 8]
  var overflows = [[u64(0); 8]; 8]
  for end in 0..base.top + 1 {
    invariant every done in 0..end, k in 0..8 * groups {
      is_raised(
        lane_of(powers[done], k),
        overflows[k / 8][k % 8],
        scale.end_of(base, done, counts[k], k),
        counts[k].abs(),
      )
    }

    var fraction = [[0; lane_count]; 2]
    fill_pair(edit fraction, groups, k => scale.end_of(base, end, counts[k], k))
    spec given = fraction
    set_fixed(edit bases, edit fraction, edit overflows, groups)
    raise(edit powers[end], bases, counts, edit overflows, groups, proof_only(given))
  }

  lost = unusable | overflowed(overflows, groups)
  @set_between(powers[0], powers[base.top], counts, lost, groups)
  prove every t: Trial {
    if t.is_power(base, counts, groups) { @holds_power(t) }
  } by {
    k = t.lane
    if not is_in(lost, k) {
      power_holds(
        self,
        base,
        scale,
        t,
        counts[k],
        lane_of(powers[0], k),
        lane_of(powers[base.top], k),
        overflows[k / 8][k % 8],
      )
    }
  }
}

// A rate of zero, or a term of zero, is common enough to be worth an exact answer.
inline fn Span.settle_ones(
  edit self,
  base: Span,
  scale: FractionScale,
  counts: Lanes,
  groups: Groups,
) {
  spec before = old self
  proved require scale.serves(base), can_raise(base, counts, @lost, groups), @has_power_scale()
  claim @lost == before.lost and @has_power_scale()
  claim every t: Trial {
    if t.is_power(base, counts, groups) and before.holds_power(t) { @holds_power(t) }
  }

  ones = mask_where(groups, k => {
    (counts[k] == 0)
      | ((base.low(k) *% scale.shift == scale.bottom)
        & (base.high(k) *% scale.shift == scale.bottom))
  })

  @set_lanes(ones, tens[@places])
  prove every t: Trial {
    if t.is_power(base, counts, groups) and before.holds_power(t) { @holds_power(t) }
  } by {
    if is_in(ones, t.lane) and not is_in(@lost, t.lane) {
      one_holds(self, base, scale, t, counts[t.lane])
    }
  }
}

// Bounds can't settle how a short decimal rounds, such as a year or two of growth. They leave it
// just between their ends, so those lanes are worked out exactly.
inline fn Span.settle_short_powers(
  edit self,
  base: Span,
  scale: FractionScale,
  counts: Lanes,
  groups: Groups,
) {
  spec before = old self
  proved require scale.serves(base), can_raise(base, counts, @lost, groups), @has_power_scale()
  claim @lost == before.lost
  claim every t: Trial {
    if t.is_power(base, counts, groups) and before.holds_power(t) { @holds_power(t) }
  }

  var short = mask_where(groups, k => @high(k) -% @low(k) == 2) & ~base.inexact(groups) & ~@lost
  while short != 0 {
    invariant every t: Trial {
      if t.is_power(base, counts, groups) and before.holds_power(t) { @holds_power(t) }
    }

    k = lanes.first_in(short)
    short &= short - 1
    units = short_power(scale.end_of(base, 0, counts[k], k), counts[k].abs(), @places) else continue
    if not 0 <= units <= @size { continue }
    (@ends[0][k], @ends[1][k]) = (units, units)
    prove every t: Trial {
      if t.is_power(base, counts, groups) and before.holds_power(t) { @holds_power(t) }
    } by {
      if t.lane == k { short_power_holds(self, base, scale, t, counts[k]) }
    }
  }
}

// Raises a fraction, and counts the answer in this last place. Returns none if it has more places.
fn short_power(fraction: (Int, Int), count: Size, places: Places) -> Int? {
  claim if result is some(units) { is_short_power(units, fraction, count, places) }

  if count == 0 or fraction.1 <= 0 { return none }
  share = places / count
  top = i128(fraction.0) * tens[share]
  root = try Int.of(top / fraction.1)
  if i128(root) * fraction.1 != top { return none }
  proof tens_are_powers(share)
  proof root_is_raised(root, fraction, count, share, places)
  (try root.checked_pow(count)).checked_mul(tens[places - share * count])
}

// A lane's number is its units times `shift`, over `bottom`.
data FractionScale { shift: Factor, bottom: Factor }

spec fn FractionScale.serves(self, span: Span) -> Bool {
  @shift == 10.power(-span.places)
    and @bottom == span.divisor * 10.power(span.places)
    and span.size * @shift <= max_size
}

inline fn Span.as_fraction(self) -> FractionScale? {
  claim if result is some(scale) { scale.serves(self) }

  bottom = try times_ten_to(@divisor, max(@places, 0))
  shift = try times_ten_to(1, max(-@places, 0))
  if i128(@size) * shift > max_size { none } else { FractionScale { shift, bottom } }
}

// Returns the fraction to raise for one end of the power. A negative exponent turns the base over,
// and then its high end gives the lesser power.
inline fn FractionScale.end_of(self, base: Span, end: Int, count: Int, lane: Lane) -> (Int, Int) {
  (same, other) = if end == 0 { (0, Int(base.top)) } else { (Int(base.top), 0) }
  if count < 0 {
    (Int(@bottom), base.ends[other][lane] *% @shift)
  } else {
    (base.ends[same][lane] *% @shift, Int(@bottom))
  }
}

// Writes each lane's number to `out`, and returns the lanes where it isn't a usable exponent.
inline fn Span.whole_numbers(self, edit out: Lanes, groups: Groups) -> Mask {
  proved require every count in out { count == 0 }
  claim @lost & ~result == 0 and every k in 0..8 * groups { is_within(out[k], max_exponent) }
  claim every lane: Lane, y: Ratio, is_strict: Bool {
    if nearest_works()
        and lane < 8 * groups
        and @holds(lane, y, is_strict)
        and not is_in(result, lane) {
      y.equals(ratio.whole(out[lane]))
    }
  }

  scale = @as_fraction() else return u64.max_value()
  if i128(@size) * scale.shift > i128(max_quotient) * scale.bottom { return u64.max_value() }
  divisor = Divisor.new(scale.bottom)
  fill(edit out, groups, k => usable_exponent(divisor.divide(@low(k), scale.shift)))
  unusable = @inexact(groups) | mask_where(groups, k => (out[k] == 0) & (@low(k) != 0))
  prove every lane: Lane, y: Ratio, is_strict: Bool {
    if nearest_works()
        and lane < 8 * groups
        and @holds(lane, y, is_strict)
        and not is_in(unusable, lane) {
      y.equals(ratio.whole(out[lane]))
    }
  } by {
    exponent_is_whole(self, lane, y, is_strict, scale, divisor, out[lane])
  }

  unusable
}

// Returns 0 for a quotient that isn't whole, or is too large.
inline fn usable_exponent(division: (Int, Int)) -> Int {
  (count, rest) = division
  if (rest == 0) & (-max_exponent <= count) & (count <= max_exponent) { count } else { 0 }
}

inline fn overflowed(overflows: Overflows, groups: Groups) -> Mask {
  claim every k in 0..8 * groups { is_in(result, k) == (overflows[k / 8][k % 8] >= limb_base) }

  var mask: Mask = 0
  for group in 0..groups {
    mask = lanes.with_group(mask, group, lanes.group_bits(k => overflows[group][k] >= limb_base))
  }

  mask
}

// Divides the first of the fraction's lanes by the second, a limb at a time.
inline fn set_fixed(
  edit out: [Fixed; 8],
  edit fraction: [Lanes; 2],
  edit overflows: Overflows,
  groups: Groups,
) {
  spec given = old fraction
  claim have_grown(overflows, old overflows)
  claim every k in 0..8 * groups {
    is_raised(lane_of(out, k), overflows[k / 8][k % 8], (given[0][k], given[1][k]), 1)
  }

  var inverses = [[0.0; 8]; 8]
  for group in 0..groups {
    invariant every k in 0..8 * group {
      is_screened(given[0][k], given[1][k], inverses[k / 8][k % 8], overflows[k / 8][k % 8])
    }

    screen(fraction, group, edit inverses[group], edit overflows[group])
  }

  next_limbs(edit out, 0, 1, edit fraction, inverses, groups)
  spec first = fraction[0]
  next_limbs(edit out, 1, limb_base, edit fraction, inverses, groups)
  spec second = fraction[0]
  next_limbs(edit out, 2, limb_base, edit fraction, inverses, groups)
  spec third = fraction[0]
  next_limbs(edit out, 3, limb_base, edit fraction, inverses, groups)
  prove every k in 0..8 * groups {
    is_raised(lane_of(out, k), overflows[k / 8][k % 8], (given[0][k], given[1][k]), 1)
  } by {
    long_division_is_near(
      lane_of(out, k),
      overflows[k / 8][k % 8],
      (given[0][k], first[k], second[k], third[k], fraction[0][k]),
      given[1][k],
      inverses[k / 8][k % 8],
    )
  }
}

// Marks the lanes whose whole part won't fit.
inline fn screen(
  fraction: [Lanes; 2],
  group: Int,
  edit inverses: [F64; 8],
  edit overflows: [u64; 8],
) {
  require 0 <= group < 8
  claim every k in 0..8 {
    overflows[k] >= (old overflows)[k]
      and is_screened(
        fraction[0][8 * group + k],
        fraction[1][8 * group + k],
        inverses[k],
        overflows[k],
      )
  }

  for k in 0..8 { inverses[k] = 1.0 / F64(fraction[1][8 * group + k]) }
  for k in 0..8 {
    invariant every j in 0..8 {
      if j < k {
        overflows[j] >= (old overflows)[j]
          and is_screened(
            fraction[0][8 * group + j],
            fraction[1][8 * group + j],
            inverses[j],
            overflows[j],
          )
      } else {
        overflows[j] == (old overflows)[j]
      }
    }

    will_fit = F64(fraction[0][8 * group + k]) * inverses[k] < F64(limb_base - 1)
    overflows[k] = if will_fit { overflows[k] } else { u64.max_value() }
    proof whole_part_fits(fraction[0][8 * group + k], fraction[1][8 * group + k], overflows[k])
  }
}

// Leaves the remainders in place of the fraction's tops.
inline fn next_limbs(
  edit out: [Fixed; 8],
  index: Int,
  shift: Int,
  edit fraction: [Lanes; 2],
  inverses: [[F64; 8]; 8],
  groups: Groups,
) {
  spec given = old fraction
  require 0 <= index < 4
  claim fraction[1] == given[1] and have_other_limbs(out, old out, index)
  claim every k in 0..8 * groups {
    is_next_limb(
      out[k / 8][index][k % 8],
      fraction[0][k],
      given[0][k],
      shift,
      given[1][k],
      inverses[k / 8][k % 8],
    )
  }

  for group in 0..groups {
    invariant fraction[1] == given[1] and have_other_limbs(out, old out, index)
    invariant every k in 8 * group..lane_count { fraction[0][k] == given[0][k] }
    invariant every k in 0..8 * group {
      is_next_limb(
        out[k / 8][index][k % 8],
        fraction[0][k],
        given[0][k],
        shift,
        given[1][k],
        inverses[k / 8][k % 8],
      )
    }

    var limbs = [u64(0); 8], rests = [0; 8]
    for k in 0..8 {
      (top, bottom) = (fraction[0][8 * group + k], fraction[1][8 * group + k])
      (limb, rest) = lanes.divide_by(top, shift, bottom, inverses[group][k])
      (limbs[k], rests[k]) = (u64.wrap(limb) & limb_mask, rest)
      proof limb_is_next(limb, rest, top, shift, bottom, inverses[group][k])
    }

    out[group][index] = limbs
    lanes.store(edit fraction[0], group, rests)
  }
}

// Goes through the exponents' bits from the top, so no number on the way is larger than the answer.
// Each bit is done for all the groups, since one group's products would wait for each other.
inline fn raise(
  edit powers: [Fixed; 8],
  bases: [Fixed; 8],
  counts: Lanes,
  edit overflows: Overflows,
  groups: Groups,
  fractions: ProofOnly<[Lanes; 2]>,
) {
  proved require every k in 0..8 * groups {
    is_within(counts[k], max_exponent)
      and is_raised(
        lane_of(bases, k),
        overflows[k / 8][k % 8],
        (fractions[0][k], fractions[1][k]),
        1,
      )
  }

  claim have_grown(overflows, old overflows)
  claim every k in 0..8 * groups {
    is_raised(
      lane_of(powers, k),
      overflows[k / 8][k % 8],
      (fractions[0][k], fractions[1][k]),
      counts[k].abs(),
    )
  }

  var times = [0; lane_count], most = 1
  fill(edit times, groups, k => max(counts[k], 0 -% counts[k]))
  for k in 0..8 * groups { most = max(most, times[k]) }
  top_bit = u64(most).bit_width() - 1
  prove every k in 0..8 * groups {
    times[k] == counts[k].abs() and 0 <= times[k] >> top_bit <= 1
  }

  for group in 0..groups {
    set_limbs(
      edit powers[group],
      k => base_or_one(bases[group], k, times[8 * group + k] >> top_bit),
    )
  }

  prove every k in 0..8 * groups {
    is_raised(
      lane_of(powers, k),
      overflows[k / 8][k % 8],
      (fractions[0][k], fractions[1][k]),
      times[k] >> top_bit,
    )
  } by {
    one_is_raised(overflows[k / 8][k % 8], (fractions[0][k], fractions[1][k]))
  }

  for bit in reverse 0..top_bit {
    invariant have_grown(overflows, old overflows)
    invariant every k in 0..8 * groups {
      is_raised(
        lane_of(powers, k),
        overflows[k / 8][k % 8],
        (fractions[0][k], fractions[1][k]),
        times[k] >> bit,
      )
    }

    spec (first, first_overflows) = (powers, overflows)
    multiply_all(edit powers, edit overflows, groups, (own, _, _) => own)
    spec (second, second_overflows) = (powers, overflows)
    multiply_all(
      edit powers,
      edit overflows,
      groups,
      (_, group, k) => base_or_one(bases[group], k, times[8 * group + k] >> bit),
    )
    prove every k in 0..8 * groups {
      is_raised(
        lane_of(powers, k),
        overflows[k / 8][k % 8],
        (fractions[0][k], fractions[1][k]),
        times[k] >> bit,
      )
    } by {
      (g, j, fraction, half) =
        (k / 8, k % 8, (fractions[0][k], fractions[1][k]), times[k] >> (bit + 1))
      prove k == 8 * g + j
      next_bit_adds(times[k], bit)
      one_is_raised(overflows[g][j], fraction)
      product_is_raised(
        lane_of(first, k),
        half,
        lane_of(first, k),
        half,
        second_overflows[g][j],
        fraction,
      )
      product_is_raised(
        lane_of(second, k),
        2 * half,
        base_or_one(bases[g], j, times[k] >> bit),
        (times[k] >> bit) & 1,
        overflows[g][j],
        fraction,
      )
    }
  }
}

inline fn limbs_in(x: Fixed, k: Int) -> Limbs { (x[0][k], x[1][k], x[2][k], x[3][k]) }

// Returns the base if the lowest bit is set, and otherwise 1.
inline fn base_or_one(base: Fixed, k: Int, bits: Int) -> Limbs {
  ((a, b, c, d), is_set) = (limbs_in(base, k), bits & 1 != 0)
  (
    if is_set { a } else { 1 },
    if is_set { b } else { 0 },
    if is_set { c } else { 0 },
    if is_set { d } else { 0 },
  )
}

inline fn set_limbs(edit x: Fixed, limbs: fn(Int) -> Limbs) {
  claim every k in 0..8 { limbs_in(x, k) == limbs(k) }

  var wholes = [u64(0); 8], firsts = [u64(0); 8], seconds = [u64(0); 8], thirds = [u64(0); 8]
  for k in 0..8 { (wholes[k], firsts[k], seconds[k], thirds[k]) = limbs(k) }
  x = [wholes, firsts, seconds, thirds]
}

// `other` gives the other factor, from this one and its group and its place in that.
inline fn multiply_all(
  edit powers: [Fixed; 8],
  edit overflows: Overflows,
  groups: Groups,
  other: fn(Limbs, Int, Int) -> Limbs,
) {
  spec before = old powers
  claim have_grown(overflows, old overflows)
  claim every g in 0..groups, k in 0..8 {
    is_product(
      limbs_in(powers[g], k),
      overflows[g][k],
      limbs_in(before[g], k),
      other(limbs_in(before[g], k), g, k),
    )
  }

  for group in 0..groups {
    invariant have_grown(overflows, old overflows)
      and every g in group..8 { powers[g] == before[g] }
    invariant every g in 0..group, k in 0..8 {
      is_product(
        limbs_in(powers[g], k),
        overflows[g][k],
        limbs_in(before[g], k),
        other(limbs_in(before[g], k), g, k),
      )
    }

    multiply(edit powers[group], edit overflows[group], (own, k) => other(own, group, k))
  }
}

inline fn multiply(edit x: Fixed, edit overflow: [u64; 8], other: fn(Limbs, Int) -> Limbs) {
  spec before = old x
  claim every k in 0..8 {
    overflow[k] >= (old overflow)[k]
      and is_product(
        limbs_in(x, k),
        overflow[k],
        limbs_in(before, k),
        other(limbs_in(before, k), k),
      )
  }

  var wholes = [u64(0); 8], firsts = [u64(0); 8], seconds = [u64(0); 8], thirds = [u64(0); 8]
  for k in 0..8 {
    (wholes[k], firsts[k], seconds[k], thirds[k]) =
      carried_product(limbs_in(x, k), other(limbs_in(x, k), k))
  }

  for k in 0..8 { overflow[k] |= wholes[k] }
  for k in 0..8 { x[0][k] = wholes[k] & limb_mask }
  for k in 0..8 { x[1][k] = firsts[k] & limb_mask }
  for k in 0..8 { x[2][k] = seconds[k] & limb_mask }
  for k in 0..8 { x[3][k] = thirds[k] & limb_mask }
}

inline fn limb_product(a: u64, b: u64) -> u64 { (a & 0xffff_ffff) * (b & 0xffff_ffff) }

// Each limb still has the bits that were carried to the one before it.
inline fn carried_product(a: Limbs, b: Limbs) -> Limbs {
  ((a0, a1, a2, a3), (b0, b1, b2, b3)) = (a, b)
  fourth = limb_product(a1, b3) +% limb_product(a3, b1) +% limb_product(a2, b2)
  third = limb_product(a0, b3)
    +% limb_product(a3, b0)
    +% limb_product(a1, b2)
    +% limb_product(a2, b1)
    +% (fourth >> limb_bits)
  second =
    limb_product(a0, b2) +% limb_product(a2, b0) +% limb_product(a1, b1) +% (third >> limb_bits)
  first = limb_product(a0, b1) +% limb_product(a1, b0) +% (second >> limb_bits)
  (limb_product(a0, b0) +% (first >> limb_bits), first, second, third)
}

// Gives the span as many places as fit, and ends that allow for what the powers have lost.
inline fn Span.set_between(
  edit self,
  lows: [Fixed; 8],
  highs: [Fixed; 8],
  counts: Lanes,
  lost: Mask,
  groups: Groups,
) {
  claim @lost == lost and @has_power_scale()
  claim every k in 0..8 * groups {
    is_in(lost, k)
      or not is_within(counts[k], max_exponent)
      or @encloses(k, lane_of(lows, k), lane_of(highs, k), counts[k].abs())
  }

  var wholes = [0; lane_count], most = 0
  for group in 0..groups {
    invariant every k in 0..8 * group { wholes[k] == Int.wrap(highs[k / 8][0][k % 8] & limb_mask) }

    for k in 0..8 {
      wholes[8 * group + k] = Int.wrap(highs[group][0][k] & limb_mask)
    }
  }

  for k in 0..8 * groups {
    invariant 0 <= most < limb_base and every j in 0..k { is_in(lost, j) or wholes[j] <= most }

    most = max(most, if is_in(lost, k) { 0 } else { wholes[k] })
  }

  var places = 18
  while i128(most + 2) * tens[places] > max_size { places -= 1 }

  scale = tens[places]
  proof tens_are_powers(places)
  @top = 1
  @set_scale(places, 1, (most + 2) * scale, lost)
  for group in 0..groups {
    invariant every k in 0..8 * group {
      is_low_end(@ends[0][k], lane_of(lows, k), scale)
        and is_high_end(@ends[1][k], lane_of(highs, k), scale, counts[k])
    }

    var firsts = [0; 8], seconds = [0; 8]
    for k in 0..8 {
      invariant every j in 0..k { is_low_end(firsts[j], limbs_in(lows[group], j), scale) }

      firsts[k] = low_end(limbs_in(lows[group], k), scale)
    }

    for k in 0..8 {
      invariant every j in 0..k {
        is_high_end(seconds[j], limbs_in(highs[group], j), scale, counts[8 * group + j])
      }

      (x, count) = (limbs_in(highs[group], k), counts[8 * group + k])
      seconds[k] = high_end(x, scale, count)
    }

    lanes.store(edit @ends[0], group, firsts)
    lanes.store(edit @ends[1], group, seconds)
  }

  prove every k in 0..8 * groups {
    is_in(lost, k)
      or not is_within(counts[k], max_exponent)
      or @encloses(k, lane_of(lows, k), lane_of(highs, k), counts[k].abs())
  } by {
    unfold is_low_end(@ends[0][k], lane_of(lows, k), scale)
    unfold is_high_end(@ends[1][k], lane_of(highs, k), scale, counts[k])
    ends_enclose(self, k, lane_of(lows, k), lane_of(highs, k), counts[k], most, scale)
  }
}

inline fn low_end(x: Limbs, scale: Int) -> Int {
  (units, rest) = in_units(x, u64.wrap(scale))
  Int.wrap(units) -% Int(rest == 0)
}

// With units below 2^61, what was lost is less than (n + 1) * 2^6 of a rest's last bit.
inline fn high_end(x: Limbs, scale: Int, count: Int) -> Int {
  (units, rest) = in_units(x, u64.wrap(scale))
  slack = u64.wrap(max(count, 0 -% count) *% 64 +% 128)
  Int.wrap(units +% ((rest +% slack) >> limb_bits) +% 1)
}

// Returns the floor of `x * scale`, and the first 30 bits of what's left.
inline fn in_units(x: Limbs, scale: u64) -> (u64, u64) {
  (upper, lower) = (scale >> limb_bits, scale & limb_mask)
  second =
    limb_product(x.2, lower) +% limb_product(x.3, upper) +% (limb_product(x.3, lower) >> limb_bits)
  first = limb_product(x.1, lower) +% limb_product(x.2, upper) +% (second >> limb_bits)
  (x.0 *% scale +% limb_product(x.1, upper) +% (first >> limb_bits), first & limb_mask)
}

inline fn Span.set_lanes(edit self, chosen: Mask, units: Int) {
  spec before = (old self).ends
  claim every k in 0..lane_count, end in 0..2 {
    @ends[end][k] == if is_in(chosen, k) { units } else { before[end][k] }
  }

  var rest = chosen
  while rest != 0 {
    invariant rest & ~chosen == 0
    invariant every k in 0..lane_count, end in 0..2 {
      @ends[end][k] == if is_in(chosen, k) and not is_in(rest, k) { units } else { before[end][k] }
    }

    k = lanes.first_in(rest)
    (@ends[0][k], @ends[1][k]) = (units, units)
    rest &= rest - 1
  }
}
