import random { Rng }
import system { FakeDisk }
import ./digits

with Fs, Disk, FileInfo, FileControl = FakeDisk.new()

fn describe(rows: Samples) -> Text {
  var text = "{rows.input_columns} {rows.result_columns} {rows.result_count()}"
  for row in 0..rows.row_count() {
    inputs = rows.inputs_of(row).map(number => digits.format_exact(number))
    results = rows.results_of(row).map(result => result.map(n => digits.format_exact(n)) else "?")
    text.add("\n{rows.line_of(row)}: {inputs} {results}")
  }

  text
}

// Returns what's read in pieces, and what's read whole.
fn both_ways(text: Str, piece_size: Size) -> (Text?, Text?) {
  parsed = formula.parse("net = price * count\ntotal = net * 1.2")
  io.save("s", text)
  in_pieces = read("s", parsed, ["note"], piece_size).map(rows => describe(rows))
  options = sample_reader.Options { ignored: ["note"] }
  whole = sample_reader.parse(text, parsed, options) catch _ { return (in_pieces, none) }
  (in_pieces, describe(whole))
}

const odd_cells: List<Text> = [
  "",
  " ",
  "-",
  ".",
  "+1",
  " 2 ",
  "-.5",
  "7.",
  "1.2.3",
  "--1",
  "1-",
  "1e3",
  "1:",
  "/1",
  ">.1",
  "1>1",
  "\"3.5\"",
  "\"",
  "é",
  "1\r",
  "1,",
  "1\n",
  "\u{feff}1",
  "123456789012345678901234567890",
]

fn any_cell(edit rng: Rng, oddness: F64) -> Text {
  if rng.chance(oddness) { return odd_cells[rng.below(odd_cells.size)] }
  sign = if rng.chance(0.2) { "-" } else { "" }
  whole = rng.below(10.pow(rng.below(11)))
  places = rng.below(8)
  if places < 2 {
    "{sign}{whole}"
  } else {
    "{sign}{whole}.{rng.below(10.pow(places - 1)).zero_pad(places - 1)}"
  }
}

test "a file that's read in pieces gives the same samples, or is refused as it is whole" (
  seed: Int,
) {
  var rng = random.new(seed)
  line_break = if rng.chance(0.3) { "\r\n" } else { "\n" }
  oddness = [0.0, 0.01, 0.05][rng.below(3)]
  var text = "total,note,price,count"
  for _ in 0..rng.below(30) {
    text.add(line_break.repeat(1 + Int(rng.chance(oddness))))
    text.add(List.filled_by(4, _ => any_cell(edit rng, oddness)).join(","))
  }

  if rng.chance(0.7) { text.add(line_break) }
  (in_pieces, whole) = both_ways(text, [1, 100, 10_000][rng.below(3)])
  expect in_pieces == whole or (in_pieces is none and text.has('"'))
}

test "a blank row counts just as an empty line does, whatever its width and its place" (seed: Int) {
  var rng = random.new(seed), with_blanks = "", with_empty = ""
  for index in 0..2 + rng.below(6) {
    while rng.chance(0.3) {
      blanks = List.filled_by(1 + rng.below(6), _ => ["", " ", "\t", `""`][rng.below(4)])
      with_blanks.add("{blanks.join(",")}\n")
      with_empty.add("\n")
    }

    cells = List.filled_by(4, _ => any_cell(edit rng, 0.0))
    line = if index == 0 { "total,note,price,count" } else { cells.join(",") }
    with_blanks.add("{line}\n")
    with_empty.add("{line}\n")
  }

  piece_size = [1, 10_000][rng.below(2)]
  (in_pieces, whole) = both_ways(with_empty, piece_size)
  expect whole is not none and both_ways(with_blanks, piece_size) == (in_pieces, whole)
}

test "each odd cell is taken as it is in a whole file" {
  cell = each(odd_cells)
  row = each("{cell},a,1,2", "3,{cell},1,2", "3,a,1,{cell}")
  (in_pieces, whole) = both_ways("total,note,price,count\n1,a,2,3\n{row}\n4,a,5,6\n", 1000)
  expect in_pieces == whole
}

test "a quoted line break isn't mistaken for the end of a row" {
  text = "price,count,total,note\n1,2,3,\"a\n4,5,6\n\"\n"
  (in_pieces, whole) = both_ways(text, 1)
  expect in_pieces is none and whole is not none
  expect both_ways(text, 100).0 == whole
}

test "a quoted cell that holds a whole row is refused, wherever the pieces are cut" {
  text = "price,count,total,note\n1,2,3,\"a\n4,5,6,b\n\"\n"
  expect both_ways(text, each(1..30)) == (none, none)
}

test "a line that's longer than one read isn't cut in two" {
  note = "x".repeat(each(line_size - 7, line_size, 3 * line_size))
  (in_pieces, whole) =
    both_ways("price,count,total,note\n{"1,2,3,{note}\n".repeat(3)}", each(1, 700))
  expect in_pieces == whole and whole is not none
}

test "a file with no result is refused, since every candidate would fit it" {
  expect both_ways("price,count,total\n{each("", "1,2,\n")}", 100) == (none, none)
}
