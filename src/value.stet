// The operators of a formula, on values that may be undefined.
import ./number { Number }

pub table Fault       | message: Str {
  division_by_zero    | "division by zero"
  fractional_exponent | "an exponent that isn't whole"
  huge_exponent       | "an exponent too large to work out"
}

// A fault spreads to whatever is computed from it, but not out of a branch that isn't taken.
pub type Value = number(Number) | undefined(Fault)

// A mistyped cell could otherwise ask for a power with millions of digits.
pub const max_exponent = 100_000

// A comparison gives 1 if it holds, and otherwise 0.
pub type Operator =
  | add
  | subtract
  | multiply
  | divide
  | power
  | min
  | max
  | less
  | at_most
  | equal
  | unequal

// What each operator means, as a school book would define it on fractions.
pub spec fn is_answer(answer: Value, operator: Operator, a: Number, b: Number) -> Bool {
  // These are a and b over a common denominator.
  (x, y, common) = (a.top() * b.bottom(), b.top() * a.bottom(), a.bottom() * b.bottom())
  match operator {
    :add => is_fraction(answer, x + y, common)
    :subtract => is_fraction(answer, x - y, common)
    :multiply => is_fraction(answer, a.top() * b.top(), common)
    :divide => is_fraction(answer, x, y)
    :power => is_power(answer, a, b)
    :min => is_fraction(answer, min(x, y), common)
    :max => is_fraction(answer, max(x, y), common)
    :less => is_fraction(answer, Int(x < y), 1)
    :at_most => is_fraction(answer, Int(x <= y), 1)
    :equal => is_fraction(answer, Int(x == y), 1)
    :unequal => is_fraction(answer, Int(x != y), 1)
  }
}

pub spec fn is_fraction(answer: Value, top: Int, bottom: Int) -> Bool {
  match answer {
    :number(number) => bottom != 0 and number.top() * bottom == top * number.bottom()
    :undefined(fault) => bottom == 0 and fault is :division_by_zero
  }
}

pub spec fn is_power(answer: Value, base: Number, exponent: Number) -> Bool {
  if exponent.top() % exponent.bottom() != 0 { return answer is :undefined(:fractional_exponent) }
  n = exponent.top() / exponent.bottom()
  if n.abs() > 100_000 { return answer is :undefined(:huge_exponent) }
  if n >= 0 {
    is_fraction(answer, base.top().power(n), base.bottom().power(n))
  } else {
    is_fraction(answer, base.bottom().power(-n), base.top().power(-n))
  }
}

pub spec fn is_result(answer: Value, operator: Operator, left: Value, right: Value) -> Bool {
  if left is :number(a) and right is :number(b) {
    is_answer(answer, operator, a, b)
  } else {
    answer is :undefined(_)
  }
}

pub inline fn apply(operator: Operator, left: Value, right: Value) -> Value {
  claim is_result(result, operator, left, right)

  :number(a) = left else return left
  :number(b) = right else return right
  match operator {
    :add => :number(a.plus(b))
    :subtract => :number(a.minus(b))
    :multiply => :number(a.times(b))
    :divide => :number(a.times(b.reciprocal() else return :undefined(:division_by_zero)))
    :power => raise(a, b)
    :min => if a.compare(b) <= 0 { left } else { right }
    :max => if a.compare(b) >= 0 { left } else { right }
    :less => truth(a.compare(b) < 0)
    :at_most => truth(a.compare(b) <= 0)
    :equal => truth(a.equals(b))
    :unequal => truth(not a.equals(b))
  }
}

fn truth(holds: Bool) -> Value { :number(Number.whole(Int(holds))) }

fn raise(base: Number, exponent: Number) -> Value {
  claim is_power(result, base, exponent)

  whole = exponent.to_integer() else return :undefined(:fractional_exponent)
  count = whole.abs().to_int() else return :undefined(:huge_exponent)
  if count > max_exponent { return :undefined(:huge_exponent) }
  power = base.power(count)
  if not whole.negative { return :number(power) }
  :number(power.reciprocal() else return :undefined(:division_by_zero))
}

// The search for an input may replay 100,000 rows, so it keeps to short numbers. For loans of 600
// months its exponents go up to 1,200. The limit on bits is for a number that feeds on itself, such
// as a power of a power, or a balance that's squared on every row.
const max_short_exponent = 2000
const max_short_bits = 2_000_000

// Says whether the answer would be long, before it's worked out or reduced.
pub inline fn is_long(operator: Operator, left: Value, right: Value) -> Bool {
  :number(a) = left else return false
  :number(b) = right else return false
  match operator {
    :power => is_long_power(a, b)
    :multiply | :divide => a.bits() + b.bits() > max_short_bits

    // By themselves, these can't keep doubling a number's length.
    :add | :subtract | :min | :max | :less | :at_most | :equal | :unequal => false
  }
}

// A power that's undefined isn't long, since it's never worked out.
fn is_long_power(base: Number, exponent: Number) -> Bool {
  count = exponent.abs().to_integer()?.to_int() else return false
  count <= max_exponent and (count > max_short_exponent or count * base.bits() > max_short_bits)
}

pub fn choose(condition: Value, if_true: Value, if_false: Value) -> Value {
  claim match condition {
    :number(holds) => result == if holds.top() != 0 { if_true } else { if_false }
    :undefined(_) => result is :undefined(_)
  }

  :number(holds) = condition else return condition
  if holds.sign() != 0 { if_true } else { if_false }
}

// An undefined value is no number, so it never reproduces a result.
pub inline fn Value.is_number(self, expected: Number) -> Bool {
  claim result == is_fraction(self, expected.top(), expected.bottom())

  self is :number(number) and number.equals(expected)
}

pub spec fn Value.is_below(self, other: Value) -> Bool {
  self is :number(a) and (other is not :number(b) or a.top() * b.bottom() < b.top() * a.bottom())
}

// Orders numbers by size, with the faults after them all.
pub inline fn Value.compare(self, other: Value) -> Int {
  claim if self is :number(_) or other is :number(_) {
    (result < 0) == @is_below(other) and (result > 0) == other.is_below(self)
  }

  match self {
    :number(a) => if other is :number(b) { a.compare(b) } else { -1 }
    :undefined(a) => if other is :undefined(b) { (Int(a) - Int(b)).sign() } else { 1 }
  }
}
