// One column's numbers, for a run of rows. Ordinary numbers take two or three bytes each.
import cpu/simd512
import ./digits { Written }
import ./number { Number, Short }

pub type Places = Int where 0 <= it <= 18

pub const tens: List<Int> = List.filled_by(19, power => 10.pow(power))

// Packed numbers are less than this in size, when they're counted in their last place.
const unit_limit = 1 << 55

// A number is `least` plus the `width` bytes at its place, over ten to the power of `places`.
pub type Packed {
  pub readonly places: Places,
  pub readonly least: Int,
  pub readonly most: Int,
  width: Int where 0 <= it <= 7,
  bytes: List<u8>,
  pub readonly blanks: List<Bool>,  // empty if no cell is blank
}

pub type Cells = packed(Packed) | plain(cells: List<Written?>)

// Cells as they're read. A blank one has 0 units, and `blank` in place of its places.
pub data Draft { units: List<Int> = [], places: List<i8> = [] }

pub const blank: i8 = -1

pub fn Cells.of(take cells: List<Written?>) -> Cells {
  var draft = Draft {}
  for cell in cells {
    (units, places) = small_form(cell) else return :plain(cells)
    draft.units.push(units)
    draft.places.push(places)
  }

  :packed(draft.pack() else return :plain(cells))
}

pub fn small_form(cell: Written?) -> (Int, i8)? {
  written = cell else return (0, blank)
  :short(short) = written.number else return none
  (try Int.of(short.units), i8(try Places.of(written.places)))
}

// Brings the draft's numbers to the same places, and packs them. Returns none if one is too long.
pub simd fn Draft.pack(edit self) -> Packed? {
  simd512.enable()
  var fewest = i8(18), places = i8(0)
  for count in @places { (fewest, places) = (min(fewest, count), max(places, count)) }
  if fewest != places {
    for i, count in @places {
      if count != blank { @units[i] = try @units[i].checked_mul(tens[places - count]) }
    }
  }

  var least = unit_limit, most = -unit_limit
  for units in @units { (least, most) = (min(least, units), max(most, units)) }
  if not (-unit_limit < least <= most < unit_limit) { return none }

  // Each number is stored as eight bytes, and the next one overwrites those that it doesn't need.
  width = u64(most - least).bit_width().ceil_div(8)
  var bytes = List.filled(@units.size * width + 8, u8(0))
  for i, units in @units { bytes.store_le64(i * width, u64(units - least)) }
  blanks = if fewest == blank { @places.map(count => count == blank) } else { List<Bool>() }
  Packed { places, least, most, width, bytes, blanks }
}

pub inline fn Packed.units(self, index: Size) -> Int {
  @least + Int(@bytes.load_le64(index * @width) & ((u64(1) << (8 * @width)) - 1))
}

pub inline fn Packed.is_blank(self, index: Size) -> Bool {
  not @blanks.is_empty() and @blanks[index]
}

fn Packed.number(self, units: Int) -> Number { :short(Short { units, scale: tens[@places] }) }

pub inline fn Cells.prefetch(self, index: Size) {
  if self is :packed(packed) { packed.bytes.prefetch(index * packed.width) }
}

// Returns none for a blank cell.
pub fn Cells.get(self, index: Size) -> Number? {
  match self {
    :packed(packed) => if packed.is_blank(index) {
      none
    } else {
      packed.number(packed.units(index))
    }
    :plain(cells) => cells[index]?.number
  }
}

// Says whether `holds` is true of any of the `count` cells that are this number. None may be blank.
pub inline fn Cells.any_row_with(
  self,
  number: Number,
  count: Size,
  holds: fn(Size) -> Bool,
) -> Bool {
  :packed(packed) =
    self else return count.any_below(i => @get(i)?.equals(number) == true and holds(i))
  units = number.times(Number.whole(tens[packed.places])).to_integer()?.to_int() else return false
  count.any_below(i => packed.units(i) == units and holds(i))
}

// Returns the most places that any cell was written with.
pub fn Cells.places(self) -> Size {
  match self {
    :packed(packed) => packed.places
    :plain(cells) => cells.map(cell => cell?.places else 0).max() else 0
  }
}

pub fn Cells.blank_count(self) -> Size {
  match self {
    :packed(packed) => packed.blanks.count(is_blank => is_blank)
    :plain(cells) => cells.count(cell => cell is none)
  }
}

// Returns some of the numbers, among which are the least and the greatest. No cell may be blank.
pub fn Cells.extremes(self) -> List<Number> {
  match self {
    :packed(packed) => [packed.number(packed.least), packed.number(packed.most)]
    :plain(cells) => cells.filter_map(cell => cell?.number)
  }
}
