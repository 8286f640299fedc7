// How close a float's estimate of a quotient is. The prover follows rounding one sign at a time.
part of lanes

proof fn estimate_is_close(x: Int, y: Int, divisor: Int, near: Int) {
  spec estimate = F64(x) * (F64(y) * (1.0 / F64(divisor)))
  spec is_in_range = -1e15 <= estimate <= 1e15
  spec is_close = -divisor < x * y - near * divisor < divisor

  require 1 <= divisor <= max_size, is_quotient(x, y, divisor, max_quotient)
  require is_nearest(near, estimate)

  claim is_close and is_within(near, 1 << 51)

  if x == 0 or y == 0 {
    prove is_in_range
  } else if x > 0 {
    if y > 0 { prove is_in_range } else { prove is_in_range }
  } else {
    if y > 0 { prove is_in_range } else { prove is_in_range }
  }

  prove -0.5 <= F64(near) - estimate <= 0.5 and is_within(near, 1 << 51)
  if x >= 0 {
    if y >= 0 { prove is_close } else { prove is_close }
  } else {
    if y >= 0 { prove is_close } else { prove is_close }
  }
}

proof fn scaled_estimate_is_close(x: Int, first: Int, second: Int, y: Int, near: Int) {
  spec estimate = F64(x) * (F64(first) * F64(second)) / F64(y)
  spec is_in_range = -1e15 <= estimate <= 1e15
  spec is_close = -y < x * first * second - near * y < y

  require is_scaled_quotient(x, first, second, y), is_nearest(near, estimate)

  claim is_close and is_within(near, 1 << 51)

  if x >= 0 { prove is_in_range } else { prove is_in_range }
  prove -0.5 <= F64(near) - estimate <= 0.5 and is_within(near, 1 << 51)
  if x >= 0 { prove is_close } else { prove is_close }
}
