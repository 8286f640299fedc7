import ./plain { AnyNumber, fraction, value_of }

test "arithmetic agrees with plain fractions, in both forms" (left: AnyNumber, right: AnyNumber) {
  (a, b) = (left.number(), right.number())
  (x, y) = (value_of(a), value_of(b))
  expect value_of(a.plus(b)) == x.add(y)
  expect value_of(a.minus(b)) == x.sub(y)
  expect value_of(a.times(b)) == x.mul(y)
  expect a.reciprocal().map(n => value_of(n)) == fraction(1).div(x)
  expect value_of(a.power(3)) == x.mul(x).mul(x)
  expect a.compare(b) == x.compare(y)
  expect a.abs().sign() == x.top.sign().abs()
}

test "a third, tripled, is exactly one" {
  third = Number.whole(3).reciprocal() else panic("3 isn't zero")
  expect third.times(Number.whole(3)).equals(Number.whole(1))
  expect third.to_integer() is none
  expect third.times(Number.whole(-6)).to_integer() == Integer.from_int(-2)
}

test "a long number that shrinks becomes short again" {
  huge = Number.whole(10).power(60)
  expect huge is :long(_)
  expect huge.plus(Number.whole(7)).minus(huge) == Number.whole(7)
}

test "a chain of unrounded sums doesn't square its scale" {
  third = Number.whole(3).reciprocal() else panic("3 isn't zero")
  seventh = Number.whole(7).reciprocal() else panic("7 isn't zero")
  var x = Number.whole(1)
  for _ in 0..40 { x = x.times(third).plus(x.times(seventh)) }
  expect x.to_long().scale.magnitude.bit_length() < 400
}
