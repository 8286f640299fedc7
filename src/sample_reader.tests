import random
import ./number { Number }

fn invoice() -> Formula { formula.parse("net = price * count\ntotal = net * 1.2") }

test "columns are found by name, and a blank result is unknown" {
  samples = parse("total, count ,net,price\n3.6,2,,1.5\n\n\"7.200\",1,6,6\n,,,\n", invoice())
  expect [0, 1].map(row => samples.line_of(row)) == [2, 4] and samples.row_count() == 2
  expect samples.result_count() == 3
  expect samples.inputs_of(0).map(n => digits.format_exact(n)) == ["1.5", "2"]
  expect samples.results_of(0)[0] is none
  expect samples.results_of(1).filter_map(n => digits.format_exact(try n)) == ["6", "7.2"]
  expect samples.result_columns.map(column => column.places) == [0, 3]
}

test "an ignored column may hold anything" {
  samples =
    parse("id,price,count,net,total\nA-1,1,2,n/a,3", invoice(), Options { ignored: ["id", "net"] })
  expect samples.result_columns.map(column => column.index) == [1]
}

fn mistake_in(text: Str) -> Text {
  _ = parse(text, invoice()) catch Mistake(e) { return "{e.line}: {e.message}" }
  "none"
}

test "a misspelled result column is refused, and not passed over" {
  expect mistake_in("price,count,Net,total\n1,2,2,2.4")
    == `1: the column "Net" is neither an input nor a step: rename it, or pass --ignore`
}

test mistake_in {
  ""                                 => "1: there's no column for the input price"
  "price,total\n1,2"                 => "1: there's no column for the input count"
  "price,count\n1,2"                 => "1: no column is named after a step, so there are no results"
  "price,count,total\n"              => "1: no row has a result"
  "price,count,total\n1,2,"          => "1: no row has a result"
  "price,count,total\n1,2,3\n1,,3"   => `3: count should be a number such as -1234.50, but is ""`
  "price,count,total\n1,2,\"1,000\"" => `2: total should be a number such as -1234.50, but is "1,000"`
}

test "a repeated column or a row of the wrong length is refused" {
  expect mistake_in("price,count,total, total\n1,2,3,4").starts_with("1: ")
  expect mistake_in("price,count,total\n1,2,3\n1,2,1,000").starts_with("3: ")
  expect mistake_in("price,count,total\n1,2").starts_with("2: ")
}

test "rows keep their numbers and lines across pages" {
  count = rows_per_page + 2
  samples = parse(
    "price,count,total\n{List.filled_by(count, i => "{i},1,2\n").join("")}\n0.5,1,",
    invoice(),
  )
  expect samples.row_count() == count + 1 and samples.result_count() == count
  expect [0, rows_per_page, count].map(row => samples.line_of(row))
    == [2, rows_per_page + 2, count + 3]
  expect samples.inputs_of(rows_per_page)[0].equals(Number.whole(rows_per_page))
  expect samples.input_columns[0].places == 1
}

test "a line with only spaces, or too few commas, is a blank row" {
  expect mistake_in("price,count,total\n1,2,3\n{each(" ", "\t", ",")}\n") == "none"
}

test "with a stray quote on any lines, the file is refused or all of its results are read" (
  seed: Int,
) {
  var rng = random.new(seed)
  for _ in 0..20 {
    names = rng.sample(["price", "count", "total", "id", "note"], 5)
    (row_count, marked) = (2 + rng.below(4), rng.below(5))
    var lines: List<Text> = [names.join(",")]
    for _ in 0..row_count {
      var cells = List<Text>.filled(5, "1")
      at = if rng.chance(0.9) { marked } else { rng.below(5) }
      cells[at] = ["1", `"`, `"`, `"1`, `1"`][rng.below(5)]
      lines.push(cells.join(","))
    }

    text = lines.join(["\n", "\r\n"][rng.below(2)])
    column: Text? = if rng.chance(0.5) { "id" } else { none }
    options = Options {
      ignored: ["id", "note"],
      account_column: column,
      has_ditto: rng.chance(0.5),
    }

    samples = parse(text, invoice(), options) catch _ { continue }
    expect samples.result_count() == row_count
  }
}

fn stray_quote_in(text: Str, steps: Str = "y = x") -> Int? {
  _ = parse(text, formula.parse(steps), Options { ignored: [""] }) catch Mistake(e) {
    expect e.message.contains("a stray or a ditto mark")
    return e.line
  }

  none
}

test "a quoted cell is refused where it opens, just if it has a line break and a row's commas" (
  seed: Int,
) {
  var rng = random.new(seed), refused: Int? = none
  notes = 1 + rng.below(3)
  var text = "x{",".repeat(notes)},y\n"
  for _ in 0..3 {
    text.add("1,")
    for _ in 0..notes {
      (breaks, commas) = (rng.below(3), rng.below(notes + 3))
      if refused is none and breaks > 0 and commas >= notes + 1 { refused = text.count("\n") + 1 }
      text.add("\"{",".repeat(commas)}{["\n", "\r\n", "\r"][rng.below(3)].repeat(breaks)}\",")
    }

    text.add("1\n")
  }

  expect stray_quote_in(text) == refused
}

test "a stray quote is named in a header, a blank row, a number or a row of the wrong length" {
  expect stray_quote_in("\nx,y,\"\n1,77,\"\n2,2,\n") == 2
  expect stray_quote_in("y\n1\n\"\n\"\n", "y = 1") == 3
  expect stray_quote_in("x,y\n1,\"\n2,\"\n") == 2
  expect stray_quote_in("x,y\n1,1\n\",2\n3,\"\n") == 3
}

fn by_id_with_ditto() -> Options { Options { account_column: "id", has_ditto: true } }

fn accounts_in(text: Str, column: Text = "id") -> Text {
  samples = parse(text, invoice(), Options { account_column: column }) catch Mistake(e) {
    return "{e.line}: {e.message}"
  }

  "{samples.accounts}"
}

test "rows with the same text are one account, wherever they are" {
  rows = "007,1,1,\n7,1,1,2\n,,,\n 007 ,1,1,\na,1,1,\nA,1,1,\n\"7\",1,1,\n"
  expect accounts_in("id,price,count,total\n{rows}") == "[[0, 2], [1, 5], [3], [4]]"
}

// Every character that makes a cell blank.
fn all_spaces() -> List<Text> {
  List.filled_by(0x1_0000, code => "{Char.of(u32(code)) else 'x'}").filter(text => text.is_blank())
}

test "whatever makes a cell blank is dropped from around a name, and counts inside one" {
  has_ditto = each(false, true)
  for space in all_spaces() {
    names: List<Text> = [
      "é",
      "{space}é",
      "é{space}",
      "{space} {space}é{space} {space}",
      "éé",
      "é{space}é",
    ]
    text = "id,price,count,total\n{names.map(name => "\"{name}\",1,1,1\n").join("")}"
    expect parse(text, invoice(), Options { account_column: "id", has_ditto }).accounts
      == [[0, 1, 2, 3], [4], [5]]
  }
}

test "only ASCII spaces are dropped from around a number or a column's name" {
  (space, is_dropped) = each((" ", true), ("\t", true), ("\u{a0}", false), ("\u{200b}", false))
  expect (mistake_in("price,count,total\n1{space},2,3") == "none") == is_dropped
  expect (mistake_in("price,{space}count,total\n1,2,3") == "none") == is_dropped
}

test "an account cell of any such spaces is blank" {
  for space in all_spaces() {
    text = "id,price,count,total\nA,1,1,1\n\"{space} {space}\",1,1,1\n"
    expect accounts_in(text) == "3: id is blank, so this row has no account"
    expect parse(text, invoice(), by_id_with_ditto()).accounts == [[0, 1]]
  }
}

test "an account goes on across pages" {
  text = "id,price,count,total\nA,1,1,1\n{"B,1,1,\n".repeat(rows_per_page)}A,1,1,\n"
  expect accounts_in(text).starts_with("[[0, {rows_per_page + 1}], [1, 2, ")
}

test "a row with no account is refused" {
  expect accounts_in("id,price,count,total\nA,1,1,1\n\n{each("", " ")},1,1,\n")
    == "4: id is blank, so this row has no account"
}

test "the accounts' column has to be there, and can't be an input or a step" {
  text = "\nid,price,count,total\nA,1,1,1\n"
  expect accounts_in(text, "ID") == `2: there's no column "ID" for --by`
  name = each("price", "net", "total")
  expect accounts_in(text, name) == "2: --by can't name {name}, which is an input or a step"
}

// Gives each row's line, inputs and total, as they're read with --ditto.
fn repeated(text: Str, column: Text? = none) -> Text {
  options = Options { ignored: ["note"], account_column: column, has_ditto: true }
  samples = parse(text, invoice(), options) catch Mistake(e) { return "{e.line}: {e.message}" }

  List
    .filled_by(samples.row_count(), row => {
      inputs = samples.inputs_of(row).map(n => digits.format_exact(n)).join(" ")
      total = samples.results_of(row)[0].map(n => digits.format_exact(n)) else "?"
      "{samples.line_of(row)}: {inputs} {total}"
    })
    .join("; ")
}

test "any kind of blank repeats an input, and none repeats a result" {
  blank = each("", "  ", "\t", `""`, "\u{a0}")
  expect repeated("price,count,total\n1.5,2,3\n{blank},0,{blank}\n4,{blank},5\n")
    == "2: 1.5 2 3; 3: 1.5 0 ?; 4: 4 0 5"
}

test "a blank row doesn't interrupt the repeating, and one with only a note is a row" {
  expect repeated("note,price,count,total\n,1,2,3\n,,,\n\n , \nFeb,,,\n,,,4\n")
    == "2: 1 2 3; 6: 1 2 ?; 7: 1 2 4"
}

test "a mistyped or missing cell isn't taken for a blank one" {
  expect repeated("price,count,total\n1,2,3\n-,2,3")
    == `3: price should be a number such as -1234.50, but is "-"`
  expect repeated("price,count,total\n1,2,3\n1").starts_with("3: ")
}

test "a value of any length is repeated across pages" {
  price = each("1.5", "1.{"0".repeat(40)}1")
  expect repeated("price,count,total\n{price},1,1\n{",2,\n".repeat(rows_per_page)}")
    .ends_with("; {rows_per_page + 2}: {price} 2 ?")
}

test "an account repeats its own values, and never another's" {
  rows = "id,price,count,total\nA,1,2,3\nB,4,5,\n"
  expect repeated("{rows}A,,6,\nB,7,,\nA,,,\n", "id")
    == "2: 1 2 3; 3: 4 5 ?; 4: 1 6 ?; 5: 7 5 ?; 6: 1 6 ?"
  expect repeated("{rows}C,6,,\n", "id")
    == "4: count is blank, and no earlier row of its account has a value to repeat"
}

test "any kind of blank continues the account of the row above, even one that was taken up again" {
  blank = each("", "  ", "\t", `""`, "\u{a0}")
  header = "id,price,count,total"
  text = "{header}\nA,1,2,3\nB,4,5,\n{blank},,6,\nA,,,\n,,,\n{blank},7,,\n"
  expect parse(text, invoice(), by_id_with_ditto()).accounts == [[0, 3, 4], [1, 2]]
  expect repeated(text, "id") == "2: 1 2 3; 3: 4 5 ?; 4: 4 6 ?; 5: 1 2 ?; 7: 7 2 ?"
  expect repeated("{header}\n,,,\n{blank},1,2,3\n", "id")
    == "3: id is blank, so this row has no account"
}

test "a blank account continues across pages" {
  text = "id,price,count,total\nA,1,1,1\nB,2,2,\n{",,,3\n".repeat(rows_per_page)}"
  accounts = parse(text, invoice(), by_id_with_ditto()).accounts
  expect accounts.map(rows => rows.size) == [1, rows_per_page + 1]
}
