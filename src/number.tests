import random
import ./plain { AnyNumber, fraction, value_of }

test "arithmetic agrees with plain fractions, in both forms" (left: AnyNumber, right: AnyNumber) {
  (a, b) = (left.number(), right.number())
  (x, y) = (value_of(a), value_of(b))
  expect value_of(a.plus(b)) == x.add(y)
  expect value_of(a.minus(b)) == x.sub(y)
  expect value_of(a.times(b)) == x.mul(y)
  expect a.reciprocal().map(n => value_of(n)) == fraction(1).div(x)
  expect value_of(a.power(3)) == x.mul(x).mul(x)
  expect a.compare(b) == x.compare(y)
  expect a.abs().sign() == x.top.sign().abs()
}

test "a third, tripled, is exactly one" {
  third = Number.whole(3).reciprocal() else panic("3 isn't zero")
  expect third.times(Number.whole(3)).equals(Number.whole(1))
  expect third.to_integer() is none
  expect third.times(Number.whole(-6)).to_integer() == Integer.from_int(-2)
}

test "a long number that shrinks becomes short again" {
  huge = Number.whole(10).power(60)
  expect huge is :long(_)
  expect huge.plus(Number.whole(7)).minus(huge) == Number.whole(7)
}

test "a chain of unrounded sums doesn't square its scale" {
  third = Number.whole(3).reciprocal() else panic("3 isn't zero")
  seventh = Number.whole(7).reciprocal() else panic("7 isn't zero")
  var x = Number.whole(1)
  for _ in 0..40 { x = x.times(third).plus(x.times(seventh)) }
  expect x.to_long().scale.magnitude.bit_length() < 400
}

fn over(a: Number, b: Number) -> Number { a.times(b.reciprocal() else panic("these are positive")) }

// Ways to go on from the last number, with an earlier one. In most of them, something cancels.
type Move = sum | product | share | there_and_back | square_and_back | parts_of_one

fn Move.apply(self, x: Number, y: Number) -> Number {
  match self {
    :sum => x.plus(y)
    :product => x.times(y)
    :share => over(x, x.plus(y))
    :there_and_back => over(x, x.plus(y)).times(x.plus(y))
    :square_and_back => over(x.negated().times(x), x.negated())
    :parts_of_one => over(x, x.plus(y)).plus(over(y, x.plus(y))).times(x)
  }
}

test "no chain of steps makes its numbers far longer than they'd be in lowest terms" (seed: Int) {
  var rng = random.new(seed), needed = 256
  var numbers = List.filled_by(2, _ => over(Number.whole(1 + rng.below(9999)), Number.whole(100)))
  while numbers.size < 30 and needed < 2000 {
    move = Move.all[rng.below(Move.all.size)]
    next = move.apply(numbers[numbers.size - 1], numbers[rng.below(numbers.size)])
    (lowest, held) = (value_of(next), next.to_long())
    needed = max(needed, bits_in(lowest.top, lowest.bottom))

    // A number within a move can need four times as much as those before it.
    expect bits_in(held.units, held.scale) <= 20 * needed
    numbers.push(next)
  }
}
