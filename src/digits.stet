// Reads and writes numbers in decimal.
import big { Integer, Nat }
import ./number { Number, Short, powers_agree }

// A number, and how many digits it had after the point.
pub data Written { number: Number, places: Size }

const max_int_digits = 18

pub fn ten_to(power: Size) -> Integer {
  claim result.value() == 10.power(power)

  proof powers_agree(10, power)
  Integer.from_int(10).pow(power)
}

// What a decimal is: an optional sign, and then digits with at most one point among them.
pub spec fn is_decimal(text: [u8]) -> Bool {
  (whole, fraction) = (whole_part(text), fraction_part(text))
  whole.size + fraction.size > 0 and are_digits(whole) and are_digits(fraction)
}

// A decimal's number is its units over ten to the power of the size of its fraction part.
pub spec fn units_of(text: [u8]) -> Int {
  magnitude = value_of_digits(whole_part(text) + fraction_part(text), 10)
  if text.starts_with("-") { -magnitude } else { magnitude }
}

pub spec fn unsigned_part(text: [u8]) -> [u8] {
  if text.starts_with("-") or text.starts_with("+") { text[1..] } else { text }
}

pub spec fn whole_part(text: [u8]) -> [u8] { unsigned_part(text).cut('.').0 }

pub spec fn fraction_part(text: [u8]) -> [u8] { unsigned_part(text).cut('.').1 else [] }

pub spec fn are_digits(text: [u8]) -> Bool {
  every byte in text { '0' <= byte <= '9' }
}

pub fn parse(text: Str) -> Written? {
  claim (result is not none) == is_decimal(text)
  claim if result is some(written) {
    written.places == fraction_part(text).size
      and written.number.top() == units_of(text)
      and written.number.bottom() == 10.power(written.places)
  }

  is_negative = text.starts_with("-")
  unsigned = if is_negative { text.trim_prefix("-") } else { text.trim_prefix("+") }
  (whole, after_point) = unsigned.cut('.')
  fraction = after_point else ""
  prove unsigned == unsigned_part(text)
  if whole.is_empty() and fraction.is_empty() { return none }
  if not is_digits(whole) or not is_digits(fraction) { return none }

  magnitude = join_digits(whole, fraction)
  Written {
    number: if is_negative { magnitude.negated() } else { magnitude },
    places: fraction.size,
  }
}

fn is_digits(text: Str) -> Bool {
  claim result == are_digits(text)

  text.bytes.all(byte => byte.is_digit())
}

fn join_digits(whole: Str, fraction: Str) -> Number {
  proved require are_digits(whole), are_digits(fraction)
  claim result.top() == value_of_digits(whole + fraction, 10)
  claim result.bottom() == 10.power(fraction.size)

  if whole.size + fraction.size <= max_int_digits {
    var units = 0
    for at, digit in whole.bytes {
      invariant units == value_of_digits(whole.bytes[..at], 10)

      units = 10 * units + (digit - '0')
    }

    for at, digit in fraction.bytes {
      invariant units == value_of_digits(whole.bytes + fraction.bytes[..at], 10)

      units = 10 * units + (digit - '0')
    }

    return :short(Short { units, scale: 10.pow(fraction.size) })
  }

  all = "{whole}{fraction}"
  units = Nat.parse_decimal(all, all.size) else panic("these are all digits")
  Number.scaled(units.to_integer(), ten_to(fraction.size))
}

pub proof fn one_more_digit(start: [u8], digit: u8) {
  claim value_of_digits(start + [digit], 10) == 10 * value_of_digits(start, 10) + digit_of(digit)
}

// The text is just the number, or else it's the number's first digits and then "...".
pub spec fn shows(text: [u8], number: Number) -> Bool {
  if text.ends_with("...") {
    start = text[..text.size - 3]
    is_start_of(start, number) and not is_all_of(start, number)
  } else {
    is_start_of(text, number) and is_all_of(text, number)
  }
}

// The text has the number's sign, and falls short of it by less than one in its last place.
spec fn is_start_of(text: [u8], number: Number) -> Bool {
  shifted = number.top().abs() * 10.power(fraction_part(text).size)
  is_decimal(text)
    and text.starts_with("-") == (number.top() < 0)
    and 0 <= shifted - units_of(text).abs() * number.bottom() < number.bottom()
}

spec fn is_all_of(text: [u8], number: Number) -> Bool {
  units_of(text) * number.bottom() == number.top() * 10.power(fraction_part(text).size)
}

// Writes at least `min_places` after the point, and then as many as the number needs. If that's
// more than `max_places`, the digits stop there, unrounded, and end with "...".
pub fn format(number: Number, min_places: Size, max_places: Size) -> Text {
  claim shows(result, number)

  places = max(min_places, max_places)
  long = number.to_long()
  shifted = long.units.abs().mul(ten_to(places))
  division = shifted.div_rem_floor(long.scale) else panic("a scale isn't zero")
  all = padded_digits(division.quotient, places + 1)
  point = all.size - places
  is_exact = division.remainder.is_zero()

  var end = all.size
  while is_exact and end > point + min_places and all[end - 1] == '0' {
    invariant value_of_digits(all.bytes[..end], 10) * number.bottom() + division.remainder.value()
      == number.top().abs() * 10.power(end - point)

    end -= 1
  }

  text = spelled(number.sign() < 0, all[..point], all[point..end])
  if is_exact { text } else { text + "..." }
}

fn padded_digits(n: Integer, width: Size) -> Text {
  proved require n.value() >= 0
  claim are_digits(result) and result.size >= width and value_of_digits(result, 10) == n.value()

  digits = n.decimal()
  proof zeros_add_nothing(width - digits.bytes.char_count(), digits)
  digits.pad_start(width, '0')
}

fn spelled(is_negative: Bool, whole: Str, fraction: Str) -> Text {
  proved require whole.size > 0, are_digits(whole), are_digits(fraction)
  claim result.starts_with("-") == is_negative and not result.ends_with("...")
  claim whole_part(result) == whole and fraction_part(result) == fraction

  unsigned = if fraction.is_empty() { "{whole}" } else { "{whole}.{fraction}" }
  text = if is_negative { "-{unsigned}" } else { "{unsigned}" }
  text
}

proof fn zeros_add_nothing(count: Int, digits: [u8]) {
  claim value_of_digits(repeated_byte('0', count) + digits, 10) == value_of_digits(digits, 10)

  if digits.last() is some(last) {
    zeros_add_nothing(count, digits[..digits.size - 1])
  } else {
    zeros_are_zero(repeated_byte('0', count))
  }
}

proof fn zeros_are_zero(zeros: [u8]) {
  require every byte in zeros { byte == '0' }
  claim value_of_digits(zeros, 10) == 0
}

// Writes every digit of a number that was read from decimal, or is a multiple of one that was.
pub fn format_exact(number: Number, min_places: Size = 0) -> Text {
  format(number, min_places, number.to_long().scale.magnitude.bit_length())
}

const usual_extra_places = 10

// Writes numbers that all differ, with enough places that no two look the same.
pub fn format_apart(numbers: [Number], min_places: Size) -> List<Text> {
  var places = min_places + usual_extra_places
  ascending = sorted(numbers)
  for i in 1..ascending.size {
    (low, high) = (ascending[i - 1], ascending[i])
    if low.equals(high) { continue }
    while bare_digits(low, places) == bare_digits(high, places) { places *= 2 }
  }

  numbers.map(number => format(number, min_places, places))
}

fn sorted(numbers: [Number]) -> List<Number> {
  var list = copy numbers
  list.sort_with((a, b) => a.compare(b) < 0)
  list
}

fn bare_digits(number: Number, places: Size) -> Text {
  format(number, places, places).trim_suffix("...")
}
