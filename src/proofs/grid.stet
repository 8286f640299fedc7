// Why a cell that's converted in a word gets the number that its text spells.
part of grid

// A word's last byte is the highest.
spec fn byte_back(word: u64, distance: Int) -> Int {
  opaque
  if 0 <= distance < 8 { Int(u8.wrap(word >> (56 - 8 * distance))) } else { 0 }
}

// The digit that stands for this power of ten, or 0 if the cell has no such digit.
spec fn digit_back(last: u64, earlier: u64, count: Int, point: Int, power: Int) -> Int {
  if power >= count {
    48
  } else if power < point {
    byte_back(last, power)
  } else {
    byte_back(earlier, power)
  }
}

// How many bytes the point is from the end, or 9 if there's none.
spec fn point_at(last: u64, size: u64, places: u64) -> Int {
  if places < size and places < 8 and byte_back(last, Int(places)) == '.' { Int(places) } else { 9 }
}

spec fn ends_with_words(text: [u8], last: u64, earlier: u64) -> Bool {
  (every back in 0..min(text.size, 8) { byte_back(last, back) == text[text.size - 1 - back] })
    and every back in 0..min(text.size - 1, 8) {
      byte_back(earlier, back) == text[text.size - 2 - back]
    }
}

spec fn digit_count(last: u64, size: u64, places: u64) -> Int {
  size - Int(point_at(last, size, places) < 9)
}

spec fn is_point_found(last: u64, size: u64, to_point: u64, places: u64) -> Bool {
  point = point_at(last, size, places)
  has_one = every power in 0..8 {
    byte_back(to_point, power) == if power >= point { 255 } else { 0 }
  }

  has_two = places + 1 < size and byte_back(to_point, Int(places)) <= 1
  places < 8
    and (to_point == 0) == (point == 9)
    and (point < 9 or places == 0)
    and (has_one or (point < 9 and has_two))
}

spec fn is_moved(
  last: u64,
  earlier: u64,
  to_point: u64,
  count: u64,
  values: u64,
  power: Int,
) -> Bool {
  (value, mask) = (byte_back(values, power), byte_back(to_point, power))
  if power >= count { return value == 0 }
  value > 9
    or ((mask > 1 or byte_back(last, power) != '.')
      and (mask != 0 or byte_back(last, power) == 48 + value)
      and (mask != 255 or byte_back(earlier, power) == 48 + value))
}

spec fn is_word_number(last: u64, earlier: u64, size: u64, units: u64, places: u64) -> Bool {
  (count, point) = (digit_count(last, size, places), point_at(last, size, places))
  1 <= count <= 8
    and (point < 9 or places == 0)
    and (every power in 0..8 { '0' <= digit_back(last, earlier, count, point, power) <= '9' })
    and units
      == Int(digit_back(last, earlier, count, point, 0))
        - 48
        + 10 * (Int(digit_back(last, earlier, count, point, 1)) - 48)
        + 100 * (Int(digit_back(last, earlier, count, point, 2)) - 48)
        + 1000 * (Int(digit_back(last, earlier, count, point, 3)) - 48)
        + 10_000 * (Int(digit_back(last, earlier, count, point, 4)) - 48)
        + 100_000 * (Int(digit_back(last, earlier, count, point, 5)) - 48)
        + 1_000_000 * (Int(digit_back(last, earlier, count, point, 6)) - 48)
        + 10_000_000 * (Int(digit_back(last, earlier, count, point, 7)) - 48)
}

spec fn word_of(last: u64, earlier: u64, size: u64, sign: Int) -> (u64, u64, u64) {
  opaque
  read_word(last, earlier, size -% if sign == Int('-') { u64(1) } else { 0 })
}

spec fn is_converted(
  last: u64,
  earlier: u64,
  size: u64,
  sign: Int,
  units: Int,
  places: Int,
) -> Bool {
  (word, count, fault) = word_of(last, earlier, size, sign)
  magnitude = Int(word & 0xffff_ffff)
  fault == 0
    and places == Int(count & 7)
    and units == if sign == Int('-') { -magnitude } else { magnitude }
}

// An empty cell's `sign` is the byte after it.
spec fn is_loaded(text: [u8], last: u64, earlier: u64, size: u64, sign: Int) -> Bool {
  opaque
  size == text.size
    and (text.is_empty() or sign == text[0])
    and ends_with_words(text, last, earlier)
}

proof fn tail_is_loaded(bytes: [u8], start: Int, end: Int) {
  require 0 <= start <= end <= bytes.size, 9 <= end, start < bytes.size, bytes.size <= 1 << 56

  spec tail = bytes[end - 9..end]
  claim is_loaded(
    bytes[start..end],
    tail.load_le64(1),
    tail.load_le64(0),
    u64(end - start),
    bytes[start],
  )
}

proof fn word_is_read(text: [u8], last: u64, earlier: u64, size: u64, sign: Int) {
  require is_loaded(text, last, earlier, size, sign)
  claim every units: Int, places: i8 {
    if is_converted(last, earlier, size, sign, units, places) { is_read(text, units, places) }
  }

  is_negative = sign == Int('-')
  rest = size -% if is_negative { u64(1) } else { 0 }
  (word, count, fault) = read_word(last, earlier, rest)
  if fault != 0 { return }
  unsigned = text[Int(is_negative)..]
  word_spells(unsigned, last, earlier, word, count)
}

proof fn word_spells(text: [u8], last: u64, earlier: u64, units: u64, places: u64) {
  require text.size <= 9, is_word_number(last, earlier, u64(text.size), units, places)
  require ends_with_words(text, last, earlier)
  claim spells(text, Int(units), Int(places)) and text[0] != '-' and text[0] != '+'

  has_point = places < text.size and byte_back(last, Int(places)) == '.'
  (count, point) = if has_point { (text.size - 1, Int(places)) } else { (text.size, 9) }
  (whole, fraction) = if has_point {
    (text[..count - point], text[text.size - point..])
  } else {
    (text, text[..0])
  }

  all = whole + fraction
  prove every power in 0..8 {
    digit_back(last, earlier, count, point, power) == digit_at(all, power)
  }

  prove are_digits(all) by {
    prove every i in 0..all.size { '0' <= all[i] <= '9' }
  }

  eight_digits(all)
}

spec fn digit_at(all: [u8], power: Int) -> u8 {
  if 0 <= power < all.size { all[all.size - 1 - power] } else { '0' }
}

proof fn eight_digits(all: [u8]) {
  require all.size <= 8, are_digits(all)
  claim value_of_digits(all, 10)
    == Int(digit_at(all, 0))
      - 48
      + 10 * (Int(digit_at(all, 1)) - 48)
      + 100 * (Int(digit_at(all, 2)) - 48)
      + 1000 * (Int(digit_at(all, 3)) - 48)
      + 10_000 * (Int(digit_at(all, 4)) - 48)
      + 100_000 * (Int(digit_at(all, 5)) - 48)
      + 1_000_000 * (Int(digit_at(all, 6)) - 48)
      + 10_000_000 * (Int(digit_at(all, 7)) - 48)
}
