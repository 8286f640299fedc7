// Rounds a number in every mode at once. Whatever the mode, the answer is one of the two nearest
// multiples of the unit, so one division and a mask of modes say what all of them do.
import ./number { Number, Short, Word, word_division, word_product }

pub type Mode =
  | half_up       // to the nearest, with ties away from zero
  | half_down     // to the nearest, with ties toward zero
  | half_even     // to the nearest, with ties to the even multiple
  | half_ceiling  // to the nearest, with ties to the greater, like floor(x + 0.5)
  | down          // toward zero
  | up            // away from zero
  | floor
  | ceiling

// A set of modes, with one bit for each.
pub type Modes = u8

pub const all_modes: Modes = 0xff

pub fn Mode.bit(self) -> Modes { u8(1) << Int(self) }

pub fn modes_in(modes: Modes) -> List<Mode> { Mode.all.filter(mode => modes & mode.bit() != 0) }

// The multiples of a unit on each side of a number. The modes in `away_modes` choose the one that's
// farther from zero, and all others choose `toward`. If the number is a multiple, none go away.
pub data Neighbors { toward: Number, away: Number, away_modes: Modes }

pub inline fn neighbors(number: Number, unit: Number) -> Neighbors {
  if number is :short(x) and unit is :short(step) and short_neighbors(x, step) is some(found) {
    return found
  }

  long_neighbors(number, unit)
}

// Returns none if a word would overflow.
inline fn short_neighbors(x: Short, unit: Short) -> Neighbors? {
  require unit.units > 0

  dividend = try word_product(x.units.abs(), unit.scale)
  divisor = try word_product(x.scale, unit.units)
  (quotient, remainder) = word_division(dividend, divisor)

  is_negative = x.units < 0
  step = if is_negative { -unit.units } else { unit.units }
  toward = try word_product(quotient, step)
  away = try Word.of(toward + step)
  versus_half = Int((2 * remainder - divisor).sign())
  Neighbors {
    toward: :short(Short { units: toward, scale: unit.scale }),
    away: :short(Short { units: away, scale: unit.scale }),
    away_modes: if remainder == 0 {
      0
    } else {
      modes_going_away(is_negative, quotient & 1 == 1, versus_half)
    },
  }
}

fn long_neighbors(number: Number, unit: Number) -> Neighbors {
  require unit.sign() > 0

  (x, size) = (number.to_long(), unit.to_long())
  divisor = x.scale.mul(size.units)
  division = x.units.abs().mul(size.scale).div_rem_floor(divisor) else panic("a unit isn't zero")

  is_negative = x.units.negative
  step = if is_negative { size.units.neg() } else { size.units }
  toward = division.quotient.mul(step)
  versus_half = division.remainder.mul_int(2).compare(divisor)
  Neighbors {
    toward: Number.scaled(copy toward, copy size.scale),
    away: Number.scaled(toward.add(step), copy size.scale),
    away_modes: if division.remainder.is_zero() {
      0
    } else {
      modes_going_away(is_negative, division.quotient.magnitude.is_odd(), versus_half)
    },
  }
}

// This is for a number that lies strictly between two multiples. `is_odd` describes the one nearer
// to zero, and `versus_half` compares the distance from it with half a unit.
inline fn modes_going_away(is_negative: Bool, is_odd: Bool, versus_half: Int) -> Modes {
  directed = Mode.up.bit() | if is_negative { Mode.floor.bit() } else { Mode.ceiling.bit() }
  if versus_half != 0 {
    return directed | if versus_half > 0 { nearest_modes } else { 0 }
  }

  to_even = if is_odd { Mode.half_even.bit() } else { 0 }
  to_greater = if is_negative { 0 } else { Mode.half_ceiling.bit() }
  directed | Mode.half_up.bit() | to_even | to_greater
}

const nearest_modes: Modes =
  Mode.half_up.bit() | Mode.half_down.bit() | Mode.half_even.bit() | Mode.half_ceiling.bit()
