// Sample rows, read from CSV. A column that's named after an input holds its values, and one that's
// named after a step holds what the old system printed for it.
import csv
import parallel
import ./cells { Cells, tens }
import ./digits { Written }
import ./ditto { Ditto, Key }
import ./formula { Formula }
import ./number { Number }

// `index` is an input's or a step's position in the formula, and `places` is the most that any of
// the column's cells has.
pub data Column { index: Size, cell: Size, places: Size = 0 }

// A run of rows. It has the cells of each input column, and then those of each result column.
pub data Page { row_count: Size, columns: List<Cells>, lines: Lines }

// Where a page's rows are in the file.
pub type Lines = consecutive(first: Size) | listed(List<Size>)

// Returns the lines as they'd be numbered with `count` more before them.
pub fn Lines.after(self, count: Size) -> Lines {
  match self {
    :consecutive(first) => :consecutive(first + count)
    :listed(lines) => :listed(lines.map(line => line + count))
  }
}

pub type Samples {
  pub readonly input_columns: List<Column>,  // in the order of the formula's inputs
  pub readonly result_columns: List<Column>,  // in the order of its steps
  pub readonly width: Size,  // how many cells a row has, with those that are ignored
  pub readonly pages: List<Page> = [],
  pub readonly starts: List<Size> = [0],  // the first row of each page, and then the row count
  account_cell: Size? = none,
  pub readonly accounts: List<Account> = [],  // empty unless a column names them
}

// An account's rows, in the file's order.
pub type Account = List<Size>

pub data Mistake { line: Int, message: Text }

const rows_per_page = 4096

pub fn Samples.row_count(self) -> Size { @starts[@pages.size] }

pub fn Samples.has_accounts(self) -> Bool { not @accounts.is_empty() }

pub fn Samples.result_count(self) -> Size {
  @pages.sum(page => {
    page.columns[@input_columns.size..].sum(cells => page.row_count - cells.blank_count())
  })
}

pub fn Samples.page_of(self, row: Size) -> Size {
  @starts.partition_point(start => start <= row) - 1
}

pub fn Samples.line_of(self, row: Size) -> Size {
  page = @page_of(row)
  match @pages[page].lines {
    :consecutive(first) => first + row - @starts[page]
    :listed(lines) => lines[row - @starts[page]]
  }
}

// The columns are numbered as a page's are. Returns none for a blank cell.
pub fn Samples.cell(self, row: Size, column: Size) -> Number? {
  page = @page_of(row)
  @pages[page].columns[column].get(row - @starts[page])
}

pub fn Samples.inputs_of(self, row: Size) -> List<Number> {
  page = @page_of(row)
  @pages[page].columns[..@input_columns.size].map(cells => {
    cells.get(row - @starts[page]) else panic("an input isn't blank")
  })
}

pub fn Samples.inputs_of_account(self, account: [Size]) -> List<List<Number>> {
  account.map(row => @inputs_of(row))
}

// Has an item for each result column, which is none if the cell was blank.
pub fn Samples.results_of(self, row: Size) -> List<Number?> {
  page = @page_of(row)
  @pages[page].columns[@input_columns.size..].map(cells => cells.get(row - @starts[page]))
}

pub fn Samples.has_inputs(self, inputs: [Number]) -> Bool {
  parallel.find_where(@pages, page => page.has_inputs(inputs)) is not none
}

// Says whether an account has just these inputs, row by row.
pub fn Samples.has_account(self, rows: [List<Number>]) -> Bool {
  @accounts.any(account => {
    account.size == rows.size and rows.size.all_below(at => {
      inputs = @inputs_of(account[at])
      inputs.size.all_below(i => inputs[i].equals(rows[at][i]))
    })
  })
}

fn Page.has_inputs(self, inputs: [Number]) -> Bool {
  first = inputs.first() else return true
  @columns[0].any_row_with(first, @row_count, row => {
    inputs.size.all_below(i => @columns[i].get(row)?.equals(inputs[i]) == true)
  })
}

pub fn Samples.add_page(edit self, take page: Page) {
  for i, cells in page.columns {
    if i < @input_columns.size {
      @input_columns[i].allow_for(cells)
    } else {
      @result_columns[i - @input_columns.size].allow_for(cells)
    }
  }

  @starts.push(@row_count() + page.row_count)
  @pages.push(page)
}

// Returns samples with the same columns, these inputs and no results. Returns none if an input
// isn't a short decimal.
pub fn Samples.with_rows(self, rows: [List<Number>]) -> Samples? {
  var columns = List<Cells>()
  for input in 0..@input_columns.size {
    var numbers = List<Written?>()
    for inputs in rows {
      :short(short) = inputs[input] else return none
      numbers.push(Written {
        number: inputs[input],
        places: try tens.find(try Int.of(short.scale)),
      })
    }

    columns.push(Cells.of(numbers))
  }

  columns.grow_by(@result_columns.size, Cells.of(List<Written?>.filled(rows.size, none)))
  var fresh = Samples {
    input_columns: @input_columns,
    result_columns: @result_columns,
    width: @width,
  }

  fresh.add_page(Page { row_count: rows.size, columns, lines: :consecutive(1) })
  fresh
}

fn Column.allow_for(edit self, cells: Cells) { @places = max(@places, cells.places()) }

pub fn parse(
  text: Str,
  formula: Formula,
  ignored: [Text] = [],
  account_column: Text? = none,
  has_ditto: Bool = false,
) -> Samples {
  samples = read_rows(text, formula, ignored, account_column, has_ditto)
  if samples.result_count() == 0 { fail Mistake { line: 1, message: "no row has a result" } }
  samples
}

// Reads a header and any number of rows.
pub fn read_rows(
  text: Str,
  formula: Formula,
  ignored: [Text],
  account_column: Text? = none,
  has_ditto: Bool = false,
) -> Samples {
  read_pages(text, formula, ignored, account_column, has_ditto) catch csv.ParseError(e) {
    fail Mistake { line: e.line, message: "{e.kind.message()}" }
  }
}

// What the rows that have been read leave for those below them.
data Above {
  accounts: Map<Text, Account> = Map(),
  account: Size = 0,  // the position of the last row's
  ditto: Ditto?,
}

fn read_pages(
  text: Str,
  formula: Formula,
  ignored: [Text],
  account_column: Text?,
  has_ditto: Bool,
) -> Samples {
  var reader = csv.reader(text, ',')
  names = read_names(edit reader)
  var samples = match_columns(names, formula, ignored, account_column, reader.line)
  var above = Above { ditto: if has_ditto { Ditto.new() } else { none } }
  while samples.read_page(edit reader, names, edit above) is some(page) { samples.add_page(page) }

  samples.accounts = above.accounts.values()
  samples
}

// A spreadsheet often leaves rows of bare commas, and an editor leaves lines of spaces.
// `width` is the header's, once that's been read.
fn next_row(edit reader: csv.Reader, width: Size? = none) -> Bool {
  while reader.next() {
    if width is some(count) { check_quotes(reader, count) }
    if not reader.row.all(cell => cell.is_blank()) { return true }
  }

  false
}

// Two stray quotes in a column make one cell of all that's between them, which has a row's commas.
fn check_quotes(reader: csv.Reader, width: Size) {
  for at, cell in reader.row {
    if cell.size < width { continue }
    if (cell.has('\n') or cell.has('\r')) and cell.count(",") >= width - 1 {
      fail Mistake {
        line: reader.line + reader.row[..at].sum(earlier => earlier.count("\n")),
        message: "this quote could hide a row, so it may be a stray or a ditto mark",
      }
    }
  }
}

fn read_names(edit reader: csv.Reader) -> List<Text> {
  if not next_row(edit reader) { return [] }
  check_quotes(reader, reader.row.size)
  names: List<Text> = reader.row.map(name => copy name.trim())
  given = names.filter(name => not name.is_empty())
  if Set.of(given).size < given.size {
    fail csv.ParseError { line: reader.line, kind: :duplicate_column }
  }

  names
}

fn find_account_cell(names: [Text], formula: Formula, name: Str, line: Int) -> Size {
  if formula.inputs.any(input => input.name == name)
      or formula.steps.any(step => step.name == name) {
    fail Mistake { line, message: "--by can't name {name}, which is an input or a step" }
  }

  names.find(name) else fail Mistake { line, message: "there's no column \"{name}\" for --by" }
}

fn match_columns(
  names: [Text],
  formula: Formula,
  ignored: [Text],
  account_column: Text?,
  line: Int,
) -> Samples {
  account_cell = if account_column is some(name) {
    some(find_account_cell(names, formula, name, line))
  } else {
    none
  }

  var input_columns = List<Column>(), result_columns = List<Column>()
  for index, input in formula.inputs {
    if names.find(input.name) is some(cell) and not ignored.has(input.name) {
      input_columns.push(Column { index, cell })
    } else {
      fail Mistake { line, message: "there's no column for the input {input.name}" }
    }
  }

  for index, step in formula.steps {
    if names.find(step.name) is some(cell) and not ignored.has(step.name) {
      result_columns.push(Column { index, cell })
    }
  }

  // Passing over a column that's only misspelled would leave its results unchecked.
  used = Set.of((input_columns + result_columns).map(column => column.cell))
  for cell, name in names {
    if used.has(cell) or ignored.has(name) or account_cell == cell { continue }
    fail Mistake {
      line,
      message: "the column \"{name}\" is neither an input nor a step: rename it, or pass --ignore",
    }
  }

  if result_columns.is_empty() {
    fail Mistake { line, message: "no column is named after a step, so there are no results" }
  }

  Samples { input_columns, result_columns, width: names.size, account_cell }
}

// Adds each row to its account, if it has one. Returns none if there are no more rows.
fn Samples.read_page(self, edit reader: csv.Reader, names: [Text], edit above: Above) -> Page? {
  columns = @input_columns + @result_columns
  var numbers = List.filled(columns.size, List<Written?>()), lines = List<Size>()
  while lines.size < rows_per_page and next_row(edit reader, @width) {
    if reader.row.size != @width {
      fail csv.ParseError { line: reader.line, kind: :wrong_cell_count }
    }

    if @account_cell is some(cell) {
      above.find_account(reader, names, cell)
      above.accounts.value_at(above.account).push(@row_count() + lines.size)
    }

    for i, column in columns {
      numbers[i].push(
        if i < @input_columns.size {
          above.read_input(reader, names, column)
        } else {
          column.read_unless_blank(reader, names)
        }
      )
    }

    lines.push(reader.line)
  }

  first = try lines.first()
  Page {
    row_count: lines.size,
    columns: numbers.map(cells => Cells.of(cells)),
    lines: if lines.last() == first + lines.size - 1 {
      :consecutive(first)
    } else {
      :listed(lines)
    },
  }
}

// Moves on to the account of the reader's row.
fn Above.find_account(edit self, reader: csv.Reader, names: [Text], cell: Size) {
  claim if succeeds and not reader.row[cell].is_blank() {
    @accounts.position(without_spaces(reader.row[cell])) == @account
  }

  claim if succeeds and reader.row[cell].is_blank() {
    @ditto is not none and not @accounts.is_empty() and @account == old @account
  }

  if reader.row[cell].is_blank() {
    if @ditto is not none and not @accounts.is_empty() { return }
    fail Mistake {
      line: reader.line,
      message: "{names[cell]} is blank, so this row has no account",
    }
  }

  @account = @accounts.position_or_insert(without_spaces(reader.row[cell]), [])
}

// Trims whatever `is_blank` takes for a space. Even `unicode.trim` would leave the zero-width ones.
fn without_spaces(cell: Str) -> Str {
  var name = cell, rest = cell
  while rest.next_char() is not none and name[..name.size - rest.size].is_blank() { name = rest }
  rest = name
  while rest.next_back() is not none and name[rest.size..].is_blank() { name = rest }
  name
}

spec fn is_written_as(written: Written, text: [u8]) -> Bool {
  digits.is_decimal(text)
    and written.places == digits.fraction_part(text).size
    and written.number.top() == digits.units_of(text)
    and written.number.bottom() == 10.power(written.places)
}

fn Above.read_input(edit self, reader: csv.Reader, names: [Text], column: Column) -> Written {
  // A value that's written is never replaced.
  claim if succeeds and not reader.row[column.cell].is_blank() {
    is_written_as(result, reader.row[column.cell].trim())
  }

  // A blank is the last value of its own account, and is refused just if there's none.
  claim if reader.row[column.cell].is_blank() and old @ditto is some(before) {
    match before.last_value(Key { account: old @account, input: column.index }) {
      some(last) => succeeds and result == last
      none => fails
    }
  }

  claim if succeeds and old @ditto is not none {
    @ditto is some(after)
      and after.last_value(Key { account: @account, input: column.index }) == result
  }

  edit memory = @ditto else return column.read(reader, names)
  key = Key { account: @account, input: column.index }
  memory.fill(key, column.read_unless_blank(reader, names)) else {
    rows = if @accounts.is_empty() { "row" } else { "row of its account" }
    message = "{names[column.cell]} is blank, and no earlier {rows} has a value to repeat"
    fail Mistake { line: reader.line, message }
  }
}

fn Column.read_unless_blank(self, reader: csv.Reader, names: [Text]) -> Written? {
  claim if reader.row[@cell].is_blank() {
    succeeds and result is none
  } else if succeeds {
    result is some(written) and is_written_as(written, reader.row[@cell].trim())
  }

  if reader.row[@cell].is_blank() { none } else { @read(reader, names) }
}

fn Column.read(self, reader: csv.Reader, names: [Text]) -> Written {
  (name, cell) = (names[@cell][..], reader.row[@cell][..])
  digits.parse(cell.trim()) else {
    message = "{name} should be a number such as -1234.50, but is \"{cell}\""
    fail Mistake { line: reader.line, message }
  }
}
