// Exact numbers, held as scaled integers. A number is `units / scale`, so 12.50 is 1250 / 100. The
// scale is a power of ten until a division that doesn't come out even, which is also kept exactly.
//
// Most numbers fit in machine words. An operation that would overflow them is done again on
// integers of any length, so no result depends on which form its operands had.
import big { Integer }

const word_limit: i128 = 1 << 126

// The limit leaves room to negate a word, double it or add two of them.
pub type Word = i128 where -word_limit < it < word_limit
pub type Scale = Word where it > 0

pub data Short { units: Word, scale: Scale }

// `base_bits` is the length of the longest number that this one was worked out from, counting only
// those that were read, rounded, raised to a power or reduced.
pub data Long { units: Integer, scale: Integer, base_bits: Size } where scale.sign() > 0

pub const short_bits = 256  // for two words

// Fractions are seldom reduced, so compare numbers with `equals` and never with `==`.
pub type Number = short(Short) | long(Frozen<Long>)

// In claims, a number is the fraction top / bottom, whichever form it has.
pub spec fn Number.top(self) -> Int {
  match self {
    :short(short) => short.units
    :long(long) => long.units.value()
  }
}

pub spec fn Number.bottom(self) -> Int {
  claim result > 0

  match self {
    :short(short) => short.scale
    :long(long) => long.scale.value()
  }
}

pub fn Number.whole(n: Int) -> Number { :short(Short { units: n, scale: 1 }) }

// Returns `units / scale`, in the short form if it fits.
pub fn Number.scaled(take units: Integer, take scale: Integer, base_bits: Size? = none) -> Number {
  require scale.sign() > 0
  claim result.top() == (old units).value() and result.bottom() == (old scale).value()

  if to_word(units) is some(word) and to_word(scale) is some(divisor) and divisor > 0 {
    return :short(Short { units: word, scale: divisor })
  }

  bits = base_bits else bits_in(units, scale)
  :long(Frozen.of(Long { units, scale, base_bits: bits }))
}

fn bits_in(units: Integer, scale: Integer) -> Size {
  units.magnitude.bit_length() + scale.magnitude.bit_length()
}

// Returns a bound on the length of the units and the scale together.
pub fn Number.bits(self) -> Size {
  if self is :long(long) { bits_in(long.units, long.scale) } else { short_bits }
}

// Reducing a fraction takes far longer than a product does, and in most formulas nothing would
// cancel. But if a chain like `x / (x + y)` were never reduced, each step would double its length.
const max_growth = 4

// Returns `units / scale`, which was worked out from `a` and `b`.
fn worked_out(take units: Integer, take scale: Integer, a: Long, b: Long) -> Number {
  require scale.sign() > 0
  claim result.top() * (old scale).value() == (old units).value() * result.bottom()

  base_bits = max(a.base_bits, b.base_bits)
  if bits_in(units, scale) <= max_growth * base_bits {
    return Number.scaled(units, scale, base_bits)
  }

  common = units.magnitude.gcd(scale.magnitude).to_integer()
  Number.scaled(exact_quotient(units, common), exact_quotient(scale, common))
}

fn to_word(n: Integer) -> Word? { Word.of(try n.to_i128()) }

pub fn Number.to_long(self) -> Frozen<Long> {
  claim result.units.value() == @top() and result.scale.value() == @bottom()

  match self {
    :short(short) => Frozen.of(Long {
      units: Integer.from_i128(short.units),
      scale: Integer.from_i128(short.scale),
      base_bits: short_bits,
    })
    :long(long) => long
  }
}

// Returns none if the product doesn't fit.
pub inline fn word_product(a: Word, b: Word) -> Word? {
  claim if result is some(product) { product == a * b }

  if Int.of(a) is some(x) and Int.of(b) is some(y) { return Word.of(i128(x) * y) }
  Word.of(try a.checked_mul(b))
}

// Returns the quotient and the remainder, by a 64-bit division where that's enough.
pub inline fn word_division(a: Word, b: Scale) -> (Word, Word) {
  require a >= 0
  claim result.0 * b + result.1 == a and 0 <= result.1 < b and result.0 >= 0

  if u64.of(a) is some(x) and u64.of(b) is some(y) { return (x / y, x % y) }
  quotient = a / b
  (quotient, a - quotient * b)
}

pub fn Number.sign(self) -> Int {
  claim (result < 0) == (@top() < 0) and (result > 0) == (@top() > 0)

  match self {
    :short(short) => Int(short.units.sign())
    :long(long) => long.units.sign()
  }
}

pub fn Number.negated(self) -> Number {
  claim result.top() == -@top() and result.bottom() == @bottom()

  match self {
    :short(short) => :short(Short { ..short, units: -short.units })
    :long(long) => Number.scaled(long.units.neg(), copy long.scale, long.base_bits)
  }
}

pub fn Number.abs(self) -> Number {
  claim result.top() == max(@top(), -@top()) and result.bottom() == @bottom()

  if @sign() < 0 { @negated() } else { self }
}

pub spec fn is_sum(sum: Number, a: Number, b: Number) -> Bool {
  sum.top() * a.bottom() * b.bottom()
    == (a.top() * b.bottom() + b.top() * a.bottom()) * sum.bottom()
}

pub inline fn Number.plus(self, other: Number) -> Number {
  claim is_sum(result, self, other)

  if self is :short(a) and other is :short(b) and short_sum(a, b) is some(sum) {
    return :short(sum)
  }

  long_sum(self, other)
}

pub inline fn Number.minus(self, other: Number) -> Number {
  claim result.top() * @bottom() * other.bottom()
    == (@top() * other.bottom() - other.top() * @bottom()) * result.bottom()

  @plus(other.negated())
}

inline fn short_sum(a: Short, b: Short) -> Short? {
  claim if result is some(sum) { is_sum(:short(sum), :short(a), :short(b)) }

  if a.scale == b.scale {
    return Short { units: try Word.of(a.units + b.units), scale: a.scale }
  }

  // Between decimals, the finer scale is a multiple of the other, and serves for both.
  (fine, coarse) = if a.scale > b.scale { (a, b) } else { (b, a) }
  (factor, remainder) = word_division(fine.scale, coarse.scale)
  if remainder == 0 {
    units = fine.units + try word_product(coarse.units, factor)
    return Short { units: try Word.of(units), scale: fine.scale }
  }

  units = (try word_product(a.units, b.scale)) + (try word_product(b.units, a.scale))
  Short { units: try Word.of(units), scale: try word_product(a.scale, b.scale) }
}

// This uses the least common scale. With the product of the scales, a chain of unrounded steps
// could double its numbers' length at each one.
fn long_sum(left: Number, right: Number) -> Number {
  claim is_sum(result, left, right)

  (a, b) = (left.to_long(), right.to_long())
  common = a.scale.magnitude.gcd(b.scale.magnitude).to_integer()
  (a_factor, b_factor) = (exact_quotient(b.scale, common), exact_quotient(a.scale, common))
  worked_out(a.units.mul(a_factor).add(b.units.mul(b_factor)), a.scale.mul(a_factor), a, b)
}

fn exact_quotient(n: Integer, divisor: Integer) -> Integer {
  claim result.value() * divisor.value() == n.value()

  division = n.div_rem_floor(divisor) else panic("a common divisor isn't zero")
  if not division.remainder.is_zero() { panic("a common divisor leaves no remainder") }
  division.quotient
}

pub spec fn is_product(product: Number, a: Number, b: Number) -> Bool {
  product.top() * a.bottom() * b.bottom() == a.top() * b.top() * product.bottom()
}

pub inline fn Number.times(self, other: Number) -> Number {
  claim is_product(result, self, other)

  if self is :short(a)
      and other is :short(b)
      and word_product(a.units, b.units) is some(units)
      and word_product(a.scale, b.scale) is some(scale) {
    return :short(Short { units, scale })
  }

  long_product(self, other)
}

fn long_product(left: Number, right: Number) -> Number {
  claim is_product(result, left, right)

  (a, b) = (left.to_long(), right.to_long())
  worked_out(a.units.mul(b.units), a.scale.mul(b.scale), a, b)
}

// Returns none for zero.
pub fn Number.reciprocal(self) -> Number? {
  claim (result is none) == (@top() == 0)
  claim if result is some(inverse) { inverse.top() * @top() == inverse.bottom() * @bottom() }

  if @sign() == 0 { return none }
  match self {
    :short(short) => {
      units = if short.units < 0 { -short.scale } else { short.scale }
      :short(Short { units, scale: short.units.abs() })
    }
    :long(long) => {
      units = if long.units.negative { long.scale.neg() } else { copy long.scale }
      Number.scaled(units, long.units.abs(), long.base_bits)
    }
  }
}

pub fn Number.power(self, exponent: Size) -> Number {
  claim result.top() * @bottom().power(exponent) == @top().power(exponent) * result.bottom()

  // Every common factor that's left in would be raised to the power too.
  base = @to_long()
  common = base.units.magnitude.gcd(base.scale.magnitude).to_integer()
  (units, scale) = (exact_quotient(base.units, common), exact_quotient(base.scale, common))
  proof powers_agree(units.value(), exponent)
  proof common_factor_cancels(units.value(), scale.value(), common.value(), exponent)
  Number.scaled(units.pow(exponent), scale.pow(exponent))
}

// The library states its powers in a word of its own.
pub proof fn powers_agree(base: Int, n: Int) { claim big.power(base, n) == base.power(n) }

proof fn common_factor_cancels(top: Int, bottom: Int, common: Int, n: Int) {
  claim top.power(n) * (bottom * common).power(n) == (top * common).power(n) * bottom.power(n)
}

// Returns none if the number has a fraction.
pub fn Number.to_integer(self) -> Integer? {
  claim (result is none) == (@top() % @bottom() != 0)
  claim if result is some(whole) { whole.value() * @bottom() == @top() }

  long = @to_long()
  division = long.units.div_rem_floor(long.scale) else panic("a scale isn't zero")
  if division.remainder.is_zero() { division.quotient } else { none }
}

// Returns -1, 0 or 1, as this number is less than, equal to or greater than the other.
pub inline fn Number.compare(self, other: Number) -> Int {
  claim (result < 0) == (@top() * other.bottom() < other.top() * @bottom())
  claim (result > 0) == (@top() * other.bottom() > other.top() * @bottom())

  if self is :short(a) and other is :short(b) {
    if a.scale == b.scale { return Int((a.units - b.units).sign()) }
    if word_product(a.units, b.scale) is some(x) and word_product(b.units, a.scale) is some(y) {
      return Int((x - y).sign())
    }
  }

  long_comparison(self, other)
}

fn long_comparison(left: Number, right: Number) -> Int {
  (a, b) = (left.to_long(), right.to_long())
  a.units.mul(b.scale).compare(b.units.mul(a.scale))
}

pub inline fn Number.equals(self, other: Number) -> Bool {
  claim result == (@top() * other.bottom() == other.top() * @bottom())

  @compare(other) == 0
}
