import ./formula
import ./plain { value_of }
import ./sample_reader

// Reads rows of a note, an input and a result.
fn page_of(text: Str) -> Page? {
  options = sample_reader.Options { ignored: ["note"] }
  layout = sample_reader.read_rows("note,x,y", formula.parse("y = x"), options)
  zeros = List.filled(margin, u8(0))
  read(concat([zeros, text, zeros]), layout)
}

fn agrees_with_plain_digits(cell: Str) -> Bool {
  page = page_of("9.9,{cell},0\n")
  written = digits.parse(cell.trim()) else return page is none
  column = (page else return false).columns[0]
  column.places() == written.places
    and column.get(0).map(n => value_of(n)) == value_of(written.number)
}

test "a cell is read as it is one digit at a time" (picks: List<u8>) {
  alphabet = "0123456789012345678901234567899..-+ /:>n"
  expect agrees_with_plain_digits(
    picks.first_items(11).map(pick => "{Char(alphabet[pick % 40])}").join("")
  )
}

test "the point can be anywhere, in a cell of any length" {
  for size in 0..12 {
    all = "987654321012"[..size]
    for sign in ["", "-"] {
      expect agrees_with_plain_digits("{sign}{all}")
      for at in 0..=size {
        for mark in [".", "..", "/", "-", ">"] {
          expect agrees_with_plain_digits("{sign}{all[..at]}{mark}{all[at..]}")
        }
      }
    }
  }
}

test "the usual kinds of file are read here" {
  row = each("é,1.5,2\n", "a,1.5,\r\n", ",1,2\n")
  expect page_of(row.repeat(500))?.row_count == 500
}

test "any other kind is left to the CSV library" {
  expect page_of(
    each(
      "",
      "a,1,2",
      "a,1,2\n3",
      "\"a\",1,2\n",
      "a,1,2\n\n",
      "a,1\n2,3,4,5\n",
      "a\r,1,2\n",
      "a,1,2\r\na,1,2\n",
      "a,,2\n",
    )
  ) is none
}
