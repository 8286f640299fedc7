import ./plain { value_of }

fn written(texts: [Str]) -> List<Written?> { texts.map(text => digits.parse(text)) }

fn keeps(cells: List<Written?>) -> Bool {
  stored = Cells.of(cells)
  stored.places() == (cells.map(cell => cell?.places else 0).max() else 0)
    and stored.blank_count() == cells.count(cell => cell is none)
    and cells.size.all_below(i => {
      stored.get(i).map(n => value_of(n)) == cells[i].map(cell => value_of(cell.number))
    })
}

test "ordinary numbers are packed, whatever their places" {
  cells = written(["1.5", "-20000.25", "", "7"])
  expect keeps(cells) and Cells.of(cells) is :packed(Packed { width: 3, places: 2, .. })
}

test "numbers that are too long to pack are kept too" {
  long = each("36028797018963968", "0.0000000000000000001", "123456789012345678901234567890")
  expect keeps(written(["1.5", "", long])) and Cells.of(written(["1.5", long])) is :plain(_)
}

test "any cells come back as they were" (cells: List<(Int, u8, u8)>) {
  expect keeps(cells.map(((units, shift, places)) => {
    if places > 240 { return none }
    number =
      Number.whole(units >> (shift % 64)).times(:short(Short { units: 1, scale: tens[places % 4] }))
    digits.parse(digits.format_exact(number))
  }))
}
