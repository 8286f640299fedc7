import random

// Returns a number of at most this many bits, which is often near the largest.
fn of_bits(raw: u64, bits: Int) -> Int {
  most = (1 << bits) - 1
  if raw % 3 == 0 { max(most - Int(raw >> 60), 0) } else { Int(raw & u64(most)) }
}

test "a quotient is exact, though its dividend is longer than a word" (seed: Int) {
  var rng = random.new(seed)
  for _ in 0..200 {
    divisor = 1 + of_bits(rng.next(), 1 + rng.below(61))
    a = of_bits(rng.next(), 1 + rng.below(61)) * [1, -1][rng.below(2)]
    limit = if divisor <= 1 << 49 and rng.chance(0.5) { 1 << 61 } else { 1 << 49 }
    b = Int(min(i128(limit) * divisor / (a.abs() + 1), 1 << 61)) / (1 + rng.below(3))

    inverse = 1.0 / F64(divisor)
    estimate = F64(a) * F64(b) * inverse
    (quotient, remainder) = if limit == 1 << 49 {
      divide(a *% b, estimate, divisor)
    } else {
      divide_long(a *% b, estimate, divisor, inverse)
    }

    expect i128(quotient) * divisor + remainder == i128(a) * b and 0 <= remainder < divisor
  }
}
