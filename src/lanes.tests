import random

// Returns a number of at most this many bits, which is often near the largest.
fn of_bits(raw: u64, bits: Int) -> Int {
  most = (1 << bits) - 1
  if raw % 3 == 0 { max(most - Int(raw >> 60), 0) } else { Int(raw & u64(most)) }
}

test "a quotient is exact, though its dividend is longer than a word" (seed: Int) {
  var rng = random.new(seed)
  for _ in 0..200 {
    divisor = 1 + of_bits(rng.next(), 1 + rng.below(61))
    a = of_bits(rng.next(), 1 + rng.below(61)) * [1, -1][rng.below(2)]
    limit = if divisor <= 1 << 49 and rng.chance(0.5) { 1 << 61 } else { 1 << 49 }
    b = Int(min(i128(limit) * divisor / (a.abs() + 1), 1 << 61)) / (1 + rng.below(3))

    (quotient, remainder) = if limit == 1 << 49 {
      Divisor.new(divisor).divide(a, b)
    } else {
      Divisor.new(divisor).divide_long(a, b)
    }

    expect i128(quotient) * divisor + remainder == i128(a) * b and 0 <= remainder < divisor
  }
}

// The proofs about division suppose this.
test "a float of any size that's used goes to the nearest integer" (raw: u64, bits: u8) {
  whole = of_bits(raw, bits % 51) * each(1, -1)
  for eighths in -3..=3 { expect nearest(F64(whole) + F64(eighths) / 8.0) == whole }
  expect nearest(F64(whole) + 0.5) == whole + (whole & 1)
}
