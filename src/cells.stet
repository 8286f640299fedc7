// One column's numbers, for a run of rows. Ordinary numbers take two or three bytes each.
import cpu/simd512
import ./digits { Written }
import ./number { Number, Short }

pub type Places = Int where 0 <= it <= 18

pub const tens: List<Int> = List.filled_by(19, power => 10.pow(power))

pub proof fn tens_are_powers(n: Int) {
  require 0 <= n <= 18
  claim tens[n] == 10.power(n)
}

// Packed numbers are less than this in size, when they're counted in their last place.
pub const unit_limit = 1 << 55

// A number is `least` plus the `width` bytes at its place, over ten to the power of `places`.
pub type Packed {
  pub readonly places: Places,
  pub readonly least: Int,
  pub readonly most: Int,
  width: Int where 0 <= it <= 7,
  bytes: List<u8>,
  pub readonly blanks: List<Bool>,  // empty if no cell is blank
}

pub type Cells = packed(Packed) | plain(cells: List<Written?>)

// Cells as they're read. A blank one has 0 units, and `blank` in place of its places.
pub data Draft { units: List<Int> = [], places: List<i8> = [] }

pub const blank: i8 = -1

pub fn Cells.of(take cells: List<Written?>) -> Cells {
  var draft = Draft {}
  for cell in cells {
    (units, places) = small_form(cell) else return :plain(cells)
    draft.units.push(units)
    draft.places.push(places)
  }

  :packed(draft.pack() else return :plain(cells))
}

pub fn small_form(cell: Written?) -> (Int, i8)? {
  claim if result is some((units, places)) {
    match cell {
      some(written) => units == written.number.top() and places == written.places
      none => units == 0 and places == blank
    }
  }

  written = cell else return (0, blank)
  :short(short) = written.number else return none
  (try Int.of(short.units), i8(try Places.of(written.places)))
}

// Brings the draft's numbers to the same places, and packs them. Returns none if one is too long.
pub simd fn Draft.pack(edit self) -> Packed? {
  claim @places == (old self).places
  claim if result is some(packed) and (old self).is_whole() {
    every i in 0..@places.size { packed.has(i, (old self).units[i], @places[i]) }
  }

  simd512.enable()
  var fewest = i8(18), places = i8(0)
  for at, count in @places {
    invariant places >= 0 and every i in 0..at { fewest <= @places[i] <= places }
    invariant if (old self).is_whole() { fewest >= blank }

    (fewest, places) = (min(fewest, count), max(places, count))
  }

  if fewest != places {
    for i, count in @places {
      invariant every j in i..@units.size { @units[j] == (old self).units[j] }
      invariant every j in 0..min(i, @units.size) {
        @places[j] == blank or @units[j] == (old self).units[j] * 10.power(places - @places[j])
      }

      if count == blank { continue }
      factor = tens[places - count]
      proof tens_are_powers(places - count)
      @units[i] = try @units[i].checked_mul(factor)
    }
  }

  var least = unit_limit, most = -unit_limit
  for units in @units { (least, most) = (min(least, units), max(most, units)) }
  if not (-unit_limit < least <= most < unit_limit) { return none }

  width = u64(most - least).bit_width().ceil_div(8)
  blanks = if fewest == blank { @places.map(count => count == blank) } else { List<Bool>() }
  Packed { places, least, most, width, bytes: overlapped(@units, least, most, width), blanks }
}

pub spec fn Draft.is_whole(self) -> Bool {
  @units.size == @places.size and every places in @places { places >= blank }
}

// Says that the cell at this index is blank, or else has this number, which is in the range.
pub spec fn Packed.has(self, index: Int, units: Int, places: Int) -> Bool {
  stored = @least + offset_at(@bytes, index * @width, @width)
  (@blanks.get(index) == true) == (places == blank)
    and @least <= stored <= @most
    and (places == blank or (places <= @places and stored == units * 10.power(@places - places)))
}

spec fn offset_at(bytes: [u8], at: Int, width: Int) -> Int {
  if 0 <= at <= at + width <= bytes.size { little_endian(bytes[at..at + width]) } else { 0 }
}

// Each number is stored as eight bytes, and the next one overwrites those that it doesn't need.
inline fn overlapped(numbers: [Int], least: Int, most: Int, width: Int) -> List<u8> {
  proved require 0 <= width <= 7, most - least < 1 << (8 * width)
  proved require every units in numbers { least <= units <= most }
  claim every i in 0..numbers.size { offset_at(result, i * width, width) == numbers[i] - least }

  var bytes = List.filled(numbers.size * width + 8, u8(0))
  for i, units in numbers {
    bytes.store_le64(i * width, u64(units - least))
    prove offset_at(bytes, i * width, width) == units - least
  }

  bytes
}

proof fn low_bytes_are_loaded(bytes: [u8], at: Int, width: Int) {
  require 0 <= width <= 7, 0 <= at, at + 8 <= bytes.size
  claim bytes.load_le64(at) & ((u64(1) << (8 * width)) - 1) == offset_at(bytes, at, width) by {
    unfold little_endian(bytes[at..at + width]) 8
  }
}

pub inline fn Packed.units(self, index: Size) -> Int {
  claim result == @least + offset_at(@bytes, index * @width, @width)

  word = @bytes.load_le64(index * @width)
  proof low_bytes_are_loaded(@bytes, index * @width, @width)
  @least + Int(word & ((u64(1) << (8 * @width)) - 1))
}

pub inline fn Packed.is_blank(self, index: Size) -> Bool {
  not @blanks.is_empty() and @blanks[index]
}

fn Packed.number(self, units: Int) -> Number { :short(Short { units, scale: tens[@places] }) }

pub inline fn Cells.prefetch(self, index: Size) {
  if self is :packed(packed) { packed.bytes.prefetch(index * packed.width) }
}

// Returns none for a blank cell.
pub fn Cells.get(self, index: Size) -> Number? {
  claim every units: Int, places: i8 {
    if self is :packed(packed) and places >= blank and packed.has(index, units, places) {
      match result {
        some(number) =>
          places != blank and number.top() * 10.power(places) == units * number.bottom()
        none => places == blank
      }
    }
  } by {
    if self is :packed(packed) and 0 <= places <= packed.places {
      power_of_sum(10, packed.places - places, places)
    }
  }

  match self {
    :packed(packed) => if packed.is_blank(index) {
      none
    } else {
      packed.number(packed.units(index))
    }
    :plain(cells) => cells[index]?.number
  }
}

// Says whether `holds` is true of any of the `count` cells that are this number. None may be blank.
pub inline fn Cells.any_row_with(
  self,
  number: Number,
  count: Size,
  holds: fn(Size) -> Bool,
) -> Bool {
  :packed(packed) =
    self else return count.any_below(i => @get(i)?.equals(number) == true and holds(i))
  units = number.times(Number.whole(tens[packed.places])).to_integer()?.to_int() else return false
  count.any_below(i => packed.units(i) == units and holds(i))
}

// Returns the most places that any cell was written with.
pub fn Cells.places(self) -> Size {
  match self {
    :packed(packed) => packed.places
    :plain(cells) => cells.map(cell => cell?.places else 0).max() else 0
  }
}

pub fn Cells.blank_count(self) -> Size {
  match self {
    :packed(packed) => packed.blanks.count(is_blank => is_blank)
    :plain(cells) => cells.count(cell => cell is none)
  }
}

// Returns some of the numbers, among which are the least and the greatest. No cell may be blank.
pub fn Cells.extremes(self) -> List<Number> {
  match self {
    :packed(packed) => [packed.number(packed.least), packed.number(packed.most)]
    :plain(cells) => cells.filter_map(cell => cell?.number)
  }
}
