// Reads samples from CSV. A column that's named after an input holds its values, and one that's
// named after a step holds what the old system printed for it.
import csv
import ./cells { Cells }
import ./digits { Written }
import ./ditto { Ditto, Key }
import ./formula { Formula }
import ./samples { Account, Column, Page, Samples }

// What --ignore, --by and --ditto ask for.
pub data Options { ignored: [Text] = [], account_column: Text? = none, has_ditto: Bool = false }

pub data Mistake { line: Int, message: Text }

const rows_per_page = 4096

// Reads a whole file, which has to have a result.
pub fn parse(text: Str, formula: Formula, options: Options = Options {}) -> Samples {
  samples = read_rows(text, formula, options)
  if samples.result_count() == 0 { fail Mistake { line: 1, message: "no row has a result" } }
  samples
}

// Reads a header and any number of rows.
pub fn read_rows(text: Str, formula: Formula, options: Options) -> Samples {
  {
    var reader = csv.reader(text, ',')
    header = read_header(edit reader, formula, options)
    var samples = match_columns(header, formula, options.ignored, reader.line)
    var above = Above { ditto: if options.has_ditto { Ditto.new() } else { none } }
    while read_page(edit reader, header, samples, edit above) is some(page) {
      samples.add_page(page)
    }

    samples.set_accounts(above.accounts.values())
    samples
  } catch csv.ParseError(e) {
    fail Mistake { line: e.line, message: "{e.kind.message()}" }
  }
}

data Header { names: List<Text>, account_cell: Size? }

// What the rows that have been read leave for those below them.
data Above {
  accounts: Map<Text, Account> = Map(),
  account: Size = 0,  // the position of the last row's
  ditto: Ditto?,
}

// A spreadsheet often leaves rows of bare commas, and an editor leaves lines of spaces.
// `width` is the header's, once that's been read.
fn next_row(edit reader: csv.Reader, width: Size? = none) -> Bool {
  while reader.next() {
    if width is some(count) { check_quotes(reader, count) }
    if not reader.row.all(cell => cell.is_blank()) { return true }
  }

  false
}

// Two stray quotes in a column make one cell of all that's between them, which has a row's commas.
fn check_quotes(reader: csv.Reader, width: Size) {
  for at, cell in reader.row {
    if cell.size < width { continue }
    if (cell.has('\n') or cell.has('\r')) and cell.count(",") >= width - 1 {
      fail Mistake {
        line: reader.line + reader.row[..at].sum(earlier => earlier.count("\n")),
        message: "this quote could hide a row, so it may be a stray or a ditto mark",
      }
    }
  }
}

fn read_header(edit reader: csv.Reader, formula: Formula, options: Options) -> Header {
  names = read_names(edit reader)
  column = options.account_column else return Header { names, account_cell: none }
  Header { account_cell: find_account_cell(names, formula, column, reader.line), names }
}

fn read_names(edit reader: csv.Reader) -> List<Text> {
  if not next_row(edit reader) { return [] }
  check_quotes(reader, reader.row.size)
  names: List<Text> = reader.row.map(name => copy name.trim())
  given = names.filter(name => not name.is_empty())
  if Set.of(given).size < given.size {
    fail csv.ParseError { line: reader.line, kind: :duplicate_column }
  }

  names
}

fn find_account_cell(names: [Text], formula: Formula, name: Str, line: Int) -> Size {
  if formula.inputs.any(input => input.name == name)
      or formula.steps.any(step => step.name == name) {
    fail Mistake { line, message: "--by can't name {name}, which is an input or a step" }
  }

  names.find(name) else fail Mistake { line, message: "there's no column \"{name}\" for --by" }
}

// Returns samples with the header's columns, and no rows.
fn match_columns(header: Header, formula: Formula, ignored: [Text], line: Int) -> Samples {
  Header { names, account_cell } = header
  var input_columns = List<Column>(), result_columns = List<Column>()
  for index, input in formula.inputs {
    if names.find(input.name) is some(cell) and not ignored.has(input.name) {
      input_columns.push(Column { index, cell })
    } else {
      fail Mistake { line, message: "there's no column for the input {input.name}" }
    }
  }

  for index, step in formula.steps {
    if names.find(step.name) is some(cell) and not ignored.has(step.name) {
      result_columns.push(Column { index, cell })
    }
  }

  // Passing over a column that's only misspelled would leave its results unchecked.
  used = Set.of((input_columns + result_columns).map(column => column.cell))
  for cell, name in names {
    if used.has(cell) or ignored.has(name) or account_cell == cell { continue }
    fail Mistake {
      line,
      message: "the column \"{name}\" is neither an input nor a step: rename it, or pass --ignore",
    }
  }

  if result_columns.is_empty() {
    fail Mistake { line, message: "no column is named after a step, so there are no results" }
  }

  Samples.new(input_columns, result_columns, names.size)
}

// Adds each row to its account, if it has one. Returns none if there are no more rows.
fn read_page(
  edit reader: csv.Reader,
  header: Header,
  samples: Samples,
  edit above: Above,
) -> Page? {
  Header { names, account_cell } = header
  columns = samples.input_columns + samples.result_columns
  var numbers = List.filled(columns.size, List<Written?>()), lines = List<Size>()
  while lines.size < rows_per_page and next_row(edit reader, samples.width) {
    if reader.row.size != samples.width {
      fail csv.ParseError { line: reader.line, kind: :wrong_cell_count }
    }

    if account_cell is some(cell) {
      above.find_account(reader, names, cell)
      above.accounts.value_at(above.account).push(samples.row_count() + lines.size)
    }

    for i, column in columns {
      numbers[i].push(
        if i < samples.input_columns.size {
          above.read_input(reader, names, column)
        } else {
          read_unless_blank(reader, names, column.cell)
        }
      )
    }

    lines.push(reader.line)
  }

  first = try lines.first()
  Page {
    row_count: lines.size,
    columns: numbers.map(cells => Cells.of(cells)),
    lines: if lines.last() == first + lines.size - 1 {
      :consecutive(first)
    } else {
      :listed(lines)
    },
  }
}

// Moves on to the account of the reader's row.
fn Above.find_account(edit self, reader: csv.Reader, names: [Text], cell: Size) {
  claim if succeeds and not reader.row[cell].is_blank() {
    @accounts.position(without_spaces(reader.row[cell])) == @account
  }

  claim if succeeds and reader.row[cell].is_blank() {
    @ditto is not none and not @accounts.is_empty() and @account == old @account
  }

  if reader.row[cell].is_blank() {
    if @ditto is not none and not @accounts.is_empty() { return }
    fail Mistake {
      line: reader.line,
      message: "{names[cell]} is blank, so this row has no account",
    }
  }

  @account = @accounts.position_or_insert(without_spaces(reader.row[cell]), [])
}

// Trims whatever `is_blank` takes for a space. Even `unicode.trim` would leave the zero-width ones.
//
// This is just for an account's name, where a space that can't be seen would silently make another
// account. Numbers and the header's names are meant to lose only their ASCII spaces, by `trim`. Any
// other space there stays, and the cell is refused as a mistyped one would be.
fn without_spaces(cell: Str) -> Str {
  var name = cell, rest = cell
  while rest.next_char() is not none and name[..name.size - rest.size].is_blank() { name = rest }
  rest = name
  while rest.next_back() is not none and name[rest.size..].is_blank() { name = rest }
  name
}

spec fn is_written_as(written: Written, text: [u8]) -> Bool {
  digits.is_decimal(text)
    and written.places == digits.fraction_part(text).size
    and written.number.top() == digits.units_of(text)
    and written.number.bottom() == 10.power(written.places)
}

fn Above.read_input(edit self, reader: csv.Reader, names: [Text], column: Column) -> Written {
  // A value that's written is never replaced.
  claim if succeeds and not reader.row[column.cell].is_blank() {
    is_written_as(result, reader.row[column.cell].trim())
  }

  // A blank is the last value of its own account, and is refused just if there's none.
  claim if reader.row[column.cell].is_blank() and old @ditto is some(before) {
    match before.last_value(Key { account: old @account, input: column.index }) {
      some(last) => succeeds and result == last
      none => fails
    }
  }

  claim if succeeds and old @ditto is not none {
    @ditto is some(after)
      and after.last_value(Key { account: @account, input: column.index }) == result
  }

  edit memory = @ditto else return read_number(reader, names, column.cell)
  key = Key { account: @account, input: column.index }
  memory.fill(key, read_unless_blank(reader, names, column.cell)) else {
    rows = if @accounts.is_empty() { "row" } else { "row of its account" }
    message = "{names[column.cell]} is blank, and no earlier {rows} has a value to repeat"
    fail Mistake { line: reader.line, message }
  }
}

fn read_unless_blank(reader: csv.Reader, names: [Text], cell: Size) -> Written? {
  claim if reader.row[cell].is_blank() {
    succeeds and result is none
  } else if succeeds {
    result is some(written) and is_written_as(written, reader.row[cell].trim())
  }

  if reader.row[cell].is_blank() { none } else { read_number(reader, names, cell) }
}

fn read_number(reader: csv.Reader, names: [Text], cell: Size) -> Written {
  (name, text) = (names[cell][..], reader.row[cell][..])
  digits.parse(text.trim()) else {
    message = "{name} should be a number such as -1234.50, but is \"{text}\""
    fail Mistake { line: reader.line, message }
  }
}
