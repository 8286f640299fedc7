// Reads the usual kind of CSV quickly: no quotes, no blank lines, and one kind of line break.
// It finds all the cells first, and then converts a column at a time, eight cells side by side.
part proofs/grid

import masks
import cpu/simd512
import ./cells { Cells, Draft, blank }
import ./digits { are_digits, fraction_part, is_decimal, one_more_digit, units_of }
import ./lanes { group_bits, is_in, with_group }
import ./samples { Page, Samples }

// Text is read in whole words and blocks, so it has this many zero bytes on each side.
pub const margin = 64

// `ends` has the place just before the text, and then that of each comma and line feed.
data Grid { bytes: [u8], ends: List<u32>, width: Size, row_count: Size, has_returns: Bool }

// Returns none unless the text is of the usual kind and all is well with it. `layout` has the
// columns of the header, which is taken to be line 1.
pub fn read(bytes: [u8], layout: Samples) -> Page? {
  require bytes.size >= 2 * margin

  // Without an input, a row could be all blank.
  if layout.input_columns.is_empty() or bytes.size > u32.max_value() { return none }
  grid = try find_cells(bytes, layout.width)
  var columns = List<Cells>(), draft = Draft {}
  for i, column in layout.input_columns + layout.result_columns {
    packed = try grid.read_column(column.cell, edit draft)
    if i < layout.input_columns.size and not packed.blanks.is_empty() { return none }
    columns.push(:packed(packed))
  }

  Page { row_count: grid.row_count, columns, lines: :consecutive(2) }
}

simd fn find_cells(bytes: [u8], width: Size) -> Grid? {
  require width > 0, 2 * margin <= bytes.size <= u32.max_value()

  simd512.enable()
  var ends = List.filled(1024, u32(margin - 1)), count = 1, feeds = 0, returns = 0
  var quotes: u64 = 0, non_ascii: u64 = 0
  for at in margin..bytes.size - margin by 64 {
    block = bytes[at..at + 64]
    line_feeds = masks.bitmask_x64(k => block[k] == '\n')
    feeds += line_feeds.count_ones()
    returns += masks.bitmask_x64(k => block[k] == '\r').count_ones()
    quotes |= masks.bitmask_x64(k => block[k] == '"')
    non_ascii |= masks.bitmask_x64(k => block[k] >= 0x80)

    if count + 64 > ends.size { ends.grow_by(ends.size / 2, 0) }
    count += list_bits(
      line_feeds | masks.bitmask_x64(k => block[k] == ','),
      u32(at),
      edit ends[count..],
    )
  }

  if feeds == 0 or count != feeds * width + 1 or ends[count - 1] != bytes.size - margin - 1 {
    return none
  }

  if quotes != 0 or (non_ascii != 0 and bytes.utf8() is none) { return none }
  if returns != 0 and returns != feeds { return none }
  for row in 1..=feeds {
    end = ends[row * width]
    if bytes[end] != '\n' or (returns != 0 and bytes[end - 1] != '\r') { return none }
  }

  Grid { bytes, ends, width, row_count: feeds, has_returns: returns != 0 }
}

// Writes `start` plus the position of each set bit, and returns how many there are. Writing a dozen
// at a time, wanted or not, saves a branch that would be hard to predict.
inline fn list_bits(mask: u64, start: u32, edit out: [u32]) -> Size {
  require out.size >= 64, start <= u32.max_value() - 64

  var rest = mask
  for k in 0..12 {
    out[k] = start + u32(masks.first_set_bit(rest))
    rest = masks.clear_first_set_bit(rest)
  }

  for k in 12..mask.count_ones() {
    out[k] = start + u32(masks.first_set_bit(rest))
    rest = masks.clear_first_set_bit(rest)
  }

  mask.count_ones()
}

inline fn Grid.cell_range(self, row: Size, cell: Size) -> (Int, Int) {
  claim if 0 <= result.0 <= result.1 <= @bytes.size {
    @bytes[result.0..result.1] == @text_at(row, cell)
  }

  at = row * @width + cell
  (Int(@ends[at]) + 1, Int(@ends[at + 1]) - Int(@has_returns and cell == @width - 1))
}

spec fn Grid.text_at(self, row: Int, cell: Int) -> [u8] {
  at = row * @width + cell
  if not (0 <= at < @ends.size - 1) { return [] }
  (start, end) = (@ends[at] + 1, @ends[at + 1] - Int(@has_returns and cell == @width - 1))
  if start <= end <= @bytes.size { @bytes[start..end] } else { [] }
}

// Says that these are the units and the places of a cell with this text.
spec fn is_read(text: [u8], units: Int, places: Int) -> Bool {
  opaque
  spells(text, units, places)
    or spells(text.trim(), units, places)
    or (text.utf8() is some(spaces) and spaces.is_blank() and units == 0 and places == blank)
}

spec fn spells(text: [u8], units: Int, places: Int) -> Bool {
  is_decimal(text) and units == units_of(text) and places == fraction_part(text).size
}

const batch_size = 64

simd fn Grid.read_column(self, cell: Size, edit draft: Draft) -> cells.Packed? {
  claim if result is some(packed)
      and (old draft).units.size <= @row_count
      and (old draft).places.size <= @row_count {
    every row in 0..@row_count {
      any units: Int, places: i8 {
        is_read(@text_at(row, cell), units, places) and packed.has(row, units, places)
      }
    }
  }

  simd512.enable()
  if not @fill_draft(cell, edit draft) { return none }

  draft.pack()
}

// Returns false if a cell is neither blank nor a number that's short enough for a draft.
inline fn Grid.fill_draft(self, cell: Size, edit draft: Draft) -> Bool {
  claim draft.units.size == max((old draft).units.size, @row_count)
  claim draft.places.size == max((old draft).places.size, @row_count)
  claim if result {
    every row in 0..@row_count {
      is_read(@text_at(row, cell), draft.units[row], draft.places[row])
    }
  }

  draft.units.grow_to(@row_count, 0)
  draft.places.grow_to(@row_count, 0)
  var last = [u64(0); batch_size], earlier = [u64(0); batch_size], sizes = [u64(0); batch_size]
  var signs = [0; batch_size], units = [0; batch_size], places = [i8(0); batch_size]
  for first in 0..@row_count by batch_size {
    invariant every row in 0..min(first, @row_count) {
      is_read(@text_at(row, cell), draft.units[row], draft.places[row])
    }

    count = min(batch_size, @row_count - first)
    for k in 0..count {
      invariant every j in 0..k {
        is_loaded(@text_at(first + j, cell), last[j], earlier[j], sizes[j], signs[j])
      }

      (start, end) = @cell_range(first + k, cell)
      tail = @bytes[end - 9..end]
      (last[k], earlier[k]) = (tail.load_le64(1), tail.load_le64(0))
      (sizes[k], signs[k]) = (u64(end - start), Int(@bytes[start]))
      proof tail_is_loaded(@bytes, start, end)
    }

    var unread = read_words(last, earlier, sizes, signs, edit units, edit places)
    unread &= u64.max_value() >> (64 - count)
    prove every j in 0..count {
      is_in(unread, j) or is_read(@text_at(first + j, cell), units[j], places[j])
    } by {
      if not is_in(unread, j) {
        word_is_read(@text_at(first + j, cell), last[j], earlier[j], sizes[j], signs[j])
      }
    }

    while unread != 0 {
      invariant every j in 0..count {
        is_in(unread, j) or is_read(@text_at(first + j, cell), units[j], places[j])
      }

      k = masks.first_set_bit(unread)
      unread = masks.clear_first_set_bit(unread)
      (start, end) = @cell_range(first + k, cell)
      (units[k], places[k]) = read_slowly(@bytes[start..end]) else return false
    }

    draft.units[first..first + count].copy_from(units[..count])
    draft.places[first..first + count].copy_from(places[..count])
  }

  true
}

// Converts a batch of cells, and returns those that are of another kind.
inline fn read_words(
  last: [u64; batch_size],
  earlier: [u64; batch_size],
  sizes: [u64; batch_size],
  signs: [Int; batch_size],
  edit units: [Int; batch_size],
  edit places: [i8; batch_size],
) -> u64 {
  claim every j in 0..batch_size {
    is_in(result, j) or is_converted(last[j], earlier[j], sizes[j], signs[j], units[j], places[j])
  }

  var unread: u64 = 0
  for group in 0..8 {
    var words = [u64(0); 8], counts = [u64(0); 8], faults = [u64(0); 8]
    for k in 0..8 {
      invariant every j in 8 * group..8 * group + k {
        (words[j - 8 * group], counts[j - 8 * group], faults[j - 8 * group])
          == word_of(last[j], earlier[j], sizes[j], signs[j])
      }

      at = 8 * group + k
      size = sizes[at] -% if signs[at] == Int('-') { u64(1) } else { 0 }
      (words[k], counts[k], faults[k]) = read_word(last[at], earlier[at], size)
    }

    for k in 0..8 {
      magnitude = Int(words[k] & 0xffff_ffff)
      units[8 * group + k] = if signs[8 * group + k] == Int('-') { -magnitude } else { magnitude }
    }

    for k in 0..8 { places[8 * group + k] = i8(counts[k] & 7) }
    unread = with_group(unread, group, group_bits(k => faults[k] != 0))
  }

  unread
}

const every_byte: u64 = 0x0101_0101_0101_0101

// Reads up to eight digits, with at most one point among them, from the `size` bytes that end a
// cell. `last` has its last eight bytes, and `earlier` the eight that end one byte sooner. Returns
// the units, the places, and a word that isn't zero if the cell is of another kind.
inline fn read_word(last: u64, earlier: u64, size: u64) -> (u64, u64, u64) {
  claim if result.2 == 0 { is_word_number(last, earlier, size, result.0, result.1) }

  (to_point, places, is_no_point) = find_point(last, size)
  count = size -% if to_point == 0 { u64(0) } else { 1 }
  values = digit_values(last, earlier, to_point, count)
  fault = is_no_point | non_digits(values) | ((count -% 1) >> 3)

  (joined(values), places, fault)
}

// Returns a mask of the bytes as far as the point, how many come after it, and a word that isn't
// zero if it's some other sign. A second point is left for `non_digits` to find.
inline fn find_point(last: u64, size: u64) -> (u64, u64, u64) {
  claim if result.2 == 0 { is_point_found(last, size, result.0, result.1) }

  // Bit 4 is set in a digit, and clear in a point.
  point = ~last & (every_byte * 0x10) & top_bytes(size)
  to_point = if point == 0 { u64(0) } else { (point <<% 4) -% 1 }
  is_no_point = (last ^ (every_byte * 0x2e)) & ((point <<% 4) -% (point >> 4))
  (to_point, (u64(point.leading_zeros()) >> 3) & 7, is_no_point)
}

// The digits before the point move up into its place.
inline fn digit_values(last: u64, earlier: u64, to_point: u64, count: u64) -> u64 {
  claim every power in 0..8 { is_moved(last, earlier, to_point, count, result, power) }

  (((last & ~to_point) | (earlier & to_point)) ^ (every_byte * 0x30)) & top_bytes(count)
}

inline fn non_digits(values: u64) -> u64 {
  claim if result == 0 {
    every power in 0..8 { byte_back(values, power) <= 9 }
  }

  ((values +% every_byte * 0x76) | values) & (every_byte * 0x80)
}

inline fn joined(values: u64) -> u64 {
  claim if every power in 0..8 { byte_back(values, power) <= 9 } {
    result
      == byte_back(values, 0)
        + 10 * byte_back(values, 1)
        + 100 * byte_back(values, 2)
        + 1000 * byte_back(values, 3)
        + 10_000 * byte_back(values, 4)
        + 100_000 * byte_back(values, 5)
        + 1_000_000 * byte_back(values, 6)
        + 10_000_000 * byte_back(values, 7)
  }

  pairs = (values *% 10 +% (values >> 8)) & 0x00ff_00ff_00ff_00ff
  fours = (pairs *% 100 +% (pairs >> 16)) & 0x0000_ffff_0000_ffff
  (fours & 0xffff) * 10_000 + (fours >> 32)
}

// Returns a mask of a word's top `count` bytes.
inline fn top_bytes(count: u64) -> u64 {
  if count >= 8 { u64.max_value() } else { ~(u64.max_value() >> Int((count & 7) << 3)) }
}

fn read_slowly(cell: [u8]) -> (Int, i8)? {
  claim if result is some((units, places)) { is_read(cell, units, places) }

  text = try cell.utf8()
  if text.is_blank() { (0, blank) } else { cells.small_form(try digits.parse(text.trim())) }
}
