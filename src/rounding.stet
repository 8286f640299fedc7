// Rounds a number in every mode at once. Whatever the mode, the answer is one of the two nearest
// multiples of the unit, so one division and a mask of modes say what all of them do.
import ./number { Number, Short, Word, word_division, word_product }

pub type Mode =
  | half_up       // to the nearest, with ties away from zero
  | half_down     // to the nearest, with ties toward zero
  | half_even     // to the nearest, with ties to the even multiple
  | half_ceiling  // to the nearest, with ties to the greater, like floor(x + 0.5)
  | down          // toward zero
  | up            // away from zero
  | floor
  | ceiling

// A set of modes, with one bit for each.
pub type Modes = u8

pub const all_modes: Modes = 0xff

pub fn Mode.bit(self) -> Modes { u8(1) << Int(self) }

pub fn modes_in(modes: Modes) -> List<Mode> { Mode.all.filter(mode => modes & mode.bit() != 0) }

// The multiples of a unit on each side of a number. The modes in `away_modes` choose the one that's
// farther from zero, and all others choose `toward`. If the number is a multiple, none go away.
pub data Neighbors { toward: Number, away: Number, away_modes: Modes }

pub spec fn Neighbors.chosen_by(self, mode: Mode) -> Number {
  if @away_modes & mode.bit() != 0 { @away } else { @toward }
}

// What each mode means. `error` is the rounded value less the exact one, on a scale where the unit
// is `unit`, and `count` is the rounded value in units.
pub spec fn obeys(mode: Mode, error: Int, unit: Int, count: Int, is_negative: Bool) -> Bool {
  outward = if is_negative { -error } else { error }
  match mode {
    :half_up => -unit < 2 * outward <= unit
    :half_down => -unit <= 2 * outward < unit
    :half_even => -unit < 2 * error < unit or (-unit <= 2 * error <= unit and count % 2 == 0)
    :half_ceiling => -unit < 2 * error <= unit
    :down => -unit < outward <= 0
    :up => 0 <= outward < unit
    :floor => -unit < error <= 0
    :ceiling => 0 <= error < unit
  }
}

pub spec fn is_rounding(rounded: Number, exact: Number, unit: Number, mode: Mode) -> Bool {
  error = rounded.top() * exact.bottom() - exact.top() * unit.bottom()
  unit.top() > 0
    and rounded.bottom() == unit.bottom()
    and rounded.top() % unit.top() == 0
    and obeys(mode, error, unit.top() * exact.bottom(), rounded.top() / unit.top(), exact.top() < 0)
}

pub inline fn neighbors(number: Number, unit: Number) -> Neighbors {
  require unit.sign() > 0
  claim every mode: Mode { is_rounding(result.chosen_by(mode), number, unit, mode) }

  if number is :short(x) and unit is :short(step) and short_neighbors(x, step) is some(found) {
    return found
  }

  long_neighbors(number, unit)
}

// Returns none if a word would overflow.
inline fn short_neighbors(x: Short, unit: Short) -> Neighbors? {
  require unit.units > 0
  claim if result is some(found) {
    every mode: Mode {
      is_rounding(found.chosen_by(mode), :short(x), :short(unit), mode)
    }
  }

  dividend = try word_product(x.units.abs(), unit.scale)
  divisor = try word_product(x.scale, unit.units)
  (quotient, remainder) = word_division(dividend, divisor)

  is_negative = x.units < 0
  step = if is_negative { -unit.units } else { unit.units }
  toward = try word_product(quotient, step)
  away = try Word.of(toward + step)
  versus_half = Int((2 * remainder - divisor).sign())
  found = Neighbors {
    toward: :short(Short { units: toward, scale: unit.scale }),
    away: :short(Short { units: away, scale: unit.scale }),
    away_modes: if remainder == 0 {
      0
    } else {
      modes_going_away(is_negative, quotient & 1 == 1, versus_half)
    },
  }

  proof one_division_rounds(found, :short(x), :short(unit), quotient, remainder)
  found
}

fn long_neighbors(number: Number, unit: Number) -> Neighbors {
  require unit.sign() > 0
  claim every mode: Mode { is_rounding(result.chosen_by(mode), number, unit, mode) }

  (x, size) = (number.to_long(), unit.to_long())
  divisor = x.scale.mul(size.units)
  division = x.units.abs().mul(size.scale).div_rem_floor(divisor) else panic("a unit isn't zero")

  is_negative = x.units.sign() < 0
  step = if is_negative { size.units.neg() } else { size.units }
  toward = division.quotient.mul(step)
  versus_half = division.remainder.mul_int(2).compare(divisor)
  found = Neighbors {
    toward: Number.scaled(copy toward, copy size.scale),
    away: Number.scaled(toward.add(step), copy size.scale),
    away_modes: if division.remainder.is_zero() {
      0
    } else {
      modes_going_away(is_negative, division.quotient.magnitude.is_odd(), versus_half)
    },
  }

  prove found.away.top() == found.toward.top() + step.value()
  prove step.value() == if number.top() < 0 { -unit.top() } else { unit.top() }
  proof one_division_rounds(
    found,
    number,
    unit,
    division.quotient.value(),
    division.remainder.value(),
  )
  found
}

// This is for a number that lies strictly between two multiples. `is_odd` describes the one nearer
// to zero, and `versus_half` compares the distance from it with half a unit.
inline fn modes_going_away(is_negative: Bool, is_odd: Bool, versus_half: Int) -> Modes {
  directed = Mode.up.bit() | if is_negative { Mode.floor.bit() } else { Mode.ceiling.bit() }
  if versus_half != 0 {
    return directed | if versus_half > 0 { nearest_modes } else { 0 }
  }

  to_even = if is_odd { Mode.half_even.bit() } else { 0 }
  to_greater = if is_negative { 0 } else { Mode.half_ceiling.bit() }
  directed | Mode.half_up.bit() | to_even | to_greater
}

pub const nearest_modes: Modes =
  Mode.half_up.bit() | Mode.half_down.bit() | Mode.half_even.bit() | Mode.half_ceiling.bit()

// Both forms of `neighbors` divide the number's magnitude by the unit, and go on in this way.
proof fn one_division_rounds(
  found: Neighbors,
  x: Number,
  unit: Number,
  quotient: Int,
  remainder: Int,
) {
  spec is_negative = x.top() < 0
  spec sign = if is_negative { -1 } else { 1 }
  spec divisor = x.bottom() * unit.top()

  require unit.top() > 0, quotient >= 0, 0 <= remainder < divisor
  require sign * x.top() * unit.bottom() == quotient * divisor + remainder
  require found.toward.top() == sign * quotient * unit.top(), found.toward.bottom() == unit.bottom()
  require found.away.top() - found.toward.top()
      == if is_negative { -unit.top() } else { unit.top() },
    found.away.bottom() == unit.bottom()
  require found.away_modes == away_mask(is_negative, quotient, remainder, divisor)

  claim every mode: Mode { is_rounding(found.chosen_by(mode), x, unit, mode) }

  // The errors of the two neighbors are the remainder, and what it lacks of a whole unit.
  prove found.toward.top() * x.bottom() - x.top() * unit.bottom() == -sign * remainder
  prove found.away.top() * x.bottom() - x.top() * unit.bottom() == sign * (divisor - remainder)
  prove every mode: Mode { is_rounding(found.chosen_by(mode), x, unit, mode) } by {
    mask_obeys(mode, is_negative, quotient, remainder, divisor)
  }
}

spec fn away_mask(is_negative: Bool, quotient: Int, remainder: Int, divisor: Int) -> Modes {
  versus_half = if 2 * remainder < divisor { -1 } else if 2 * remainder > divisor { 1 } else { 0 }
  if remainder == 0 {
    0
  } else {
    modes_going_away(is_negative, quotient % 2 == 1, versus_half)
  }
}

proof fn mask_obeys(mode: Mode, is_negative: Bool, quotient: Int, remainder: Int, divisor: Int) {
  spec sign = if is_negative { -1 } else { 1 }

  require quotient >= 0, 0 <= remainder < divisor

  claim if away_mask(is_negative, quotient, remainder, divisor) & mode.bit() != 0 {
    obeys(mode, sign * (divisor - remainder), divisor, sign * (quotient + 1), is_negative)
  } else {
    obeys(mode, -sign * remainder, divisor, sign * quotient, is_negative)
  } by {
    cases mode
  }
}
