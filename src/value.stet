// The operators of a formula, on values that may be undefined.
import ./number { Number }

pub table Fault       | message: Str {
  division_by_zero    | "division by zero"
  fractional_exponent | "an exponent that isn't whole"
  huge_exponent       | "an exponent too large to work out"
}

// A fault spreads to whatever is computed from it, but not out of a branch that isn't taken.
pub type Value = number(Number) | undefined(Fault)

// A comparison gives 1 if it holds, and otherwise 0.
pub type Operator =
  | add
  | subtract
  | multiply
  | divide
  | power
  | min
  | max
  | less
  | at_most
  | equal
  | unequal

pub inline fn apply(operator: Operator, left: Value, right: Value) -> Value {
  :number(a) = left else return left
  :number(b) = right else return right
  match operator {
    :add => :number(a.plus(b))
    :subtract => :number(a.minus(b))
    :multiply => :number(a.times(b))
    :divide => :number(a.times(b.reciprocal() else return :undefined(:division_by_zero)))
    :power => raise(a, b)
    :min => if a.compare(b) <= 0 { left } else { right }
    :max => if a.compare(b) >= 0 { left } else { right }
    :less => truth(a.compare(b) < 0)
    :at_most => truth(a.compare(b) <= 0)
    :equal => truth(a.equals(b))
    :unequal => truth(not a.equals(b))
  }
}

fn truth(holds: Bool) -> Value { :number(Number.whole(Int(holds))) }

fn raise(base: Number, exponent: Number) -> Value {
  whole = exponent.to_integer() else return :undefined(:fractional_exponent)
  count = whole.abs().to_int() else return :undefined(:huge_exponent)
  power = base.power(u32.of(count) else return :undefined(:huge_exponent))
  if not whole.negative { return :number(power) }
  :number(power.reciprocal() else return :undefined(:division_by_zero))
}

pub fn choose(condition: Value, if_true: Value, if_false: Value) -> Value {
  :number(holds) = condition else return condition
  if holds.sign() != 0 { if_true } else { if_false }
}

// An undefined value is no number, so it never reproduces a result.
pub inline fn Value.is_number(self, expected: Number) -> Bool {
  self is :number(number) and number.equals(expected)
}

// Orders numbers by size, with the faults after them all.
pub inline fn Value.compare(self, other: Value) -> Int {
  match self {
    :number(a) => if other is :number(b) { a.compare(b) } else { -1 }
    :undefined(a) => if other is :undefined(b) { (Int(a) - Int(b)).sign() } else { 1 }
  }
}
