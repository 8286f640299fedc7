// Reads and writes numbers in decimal.
import big { Integer }
import ./number { Number, Short }

// A number, and how many digits it had after the point.
pub data Written { number: Number, places: Size }

const max_int_digits = 18

pub fn ten_to(power: Size) -> Integer { Integer.from_int(10).pow(power) }

// Reads an optional sign, and then digits with at most one point among them.
pub fn parse(text: Str) -> Written? {
  is_negative = text.starts_with("-")
  unsigned = if is_negative { text.trim_prefix("-") } else { text.trim_prefix("+") }
  (whole, after_point) = unsigned.cut('.')
  fraction = after_point else ""
  if whole.is_empty() and fraction.is_empty() { return none }
  if not is_digits(whole) or not is_digits(fraction) { return none }

  magnitude = join_digits(whole, fraction)
  Written {
    number: if is_negative { magnitude.negated() } else { magnitude },
    places: fraction.size,
  }
}

fn is_digits(text: Str) -> Bool { text.bytes.all(byte => byte.is_digit()) }

fn join_digits(whole: Str, fraction: Str) -> Number {
  if whole.size + fraction.size <= max_int_digits {
    var units = 0
    for digit in whole.bytes { units = 10 * units + (digit - '0') }
    for digit in fraction.bytes { units = 10 * units + (digit - '0') }
    return :short(Short { units, scale: 10.pow(fraction.size) })
  }

  all = "{whole}{fraction}"
  units = Integer.parse_decimal(all, all.size) else panic("these are all digits")
  Number.scaled(units, ten_to(fraction.size))
}

// Writes at least `min_places` after the point, and then as many as the number needs. If that's
// more than `max_places`, the digits stop there, unrounded, and end with "...".
pub fn format(number: Number, min_places: Size, max_places: Size) -> Text {
  places = max(min_places, max_places)
  long = number.to_long()
  shifted = long.units.abs().mul(ten_to(places))
  division = shifted.div_rem_floor(long.scale) else panic("a scale isn't zero")
  all = division.quotient.decimal().pad_start(places + 1, '0')
  point = all.size - places
  is_exact = division.remainder.is_zero()

  var end = all.size
  while is_exact and end > point + min_places and all[end - 1] == '0' { end -= 1 }

  sign = if number.sign() < 0 { "-" } else { "" }
  var text = "{sign}{all[..point]}"
  if end > point { text.add(".{all[point..end]}") }
  if not is_exact { text.add("...") }
  text
}

// Writes every digit of a number that was read from decimal, or is a multiple of one that was.
pub fn format_exact(number: Number, min_places: Size = 0) -> Text {
  format(number, min_places, number.to_long().scale.magnitude.bit_length())
}

pub fn Written.text(self) -> Text { format(@number, @places, @places) }

const usual_extra_places = 10

// Writes numbers that all differ, with enough places that no two look the same.
pub fn format_apart(numbers: [Number], min_places: Size) -> List<Text> {
  var places = min_places + usual_extra_places
  ascending = sorted(numbers)
  for i in 1..ascending.size {
    (low, high) = (ascending[i - 1], ascending[i])
    if low.equals(high) { continue }
    while bare_digits(low, places) == bare_digits(high, places) { places *= 2 }
  }

  numbers.map(number => format(number, min_places, places))
}

fn sorted(numbers: [Number]) -> List<Number> {
  var list = copy numbers
  list.sort_with((a, b) => a.compare(b) < 0)
  list
}

fn bare_digits(number: Number, places: Size) -> Text {
  format(number, places, places).trim_suffix("...")
}
