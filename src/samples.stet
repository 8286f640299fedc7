// Sample rows, read from CSV. A column that's named after an input holds its values, and one that's
// named after a step holds what the old system printed for it.
import csv
import ./digits
import ./formula { Formula }
import ./number { Number }

// `index` is an input's or a step's position in the formula, and `places` is the most that any of
// the column's cells has.
pub data Column { index: Size, cell: Size, places: Size = 0 }

// The numbers are stored row after row.
pub type Samples {
  pub readonly input_columns: List<Column>,   // in the order of the formula's inputs
  pub readonly result_columns: List<Column>,  // in the order of its steps
  pub readonly lines: List<Size> = [],        // where each row is in the file
  inputs: List<Number> = [],
  results: List<Number?> = [],
}

pub data Mistake { line: Int, message: Text }

pub fn Samples.row_count(self) -> Size { @lines.size }

pub fn Samples.result_count(self) -> Size { @results.count(result => result is not none) }

pub fn Samples.inputs_of(self, row: Size) -> [Number] {
  @inputs[row * @input_columns.size..][..@input_columns.size]
}

// Has an item for each result column, which is none if the cell was blank.
pub fn Samples.results_of(self, row: Size) -> [Number?] {
  @results[row * @result_columns.size..][..@result_columns.size]
}

pub fn parse(text: Str, formula: Formula, ignored: [Text] = []) -> Samples {
  read_rows(text, formula, ignored) catch csv.ParseError(e) {
    fail Mistake { line: e.line, message: "{e.kind.message()}" }
  }
}

fn read_rows(text: Str, formula: Formula, ignored: [Text]) -> Samples {
  var reader = csv.named_reader(text, ',')
  reader.rename_columns(name => name.trim())
  var samples = match_columns(reader.names, formula, ignored, reader.line)
  while reader.next() {
    // A spreadsheet often leaves rows of bare commas at the end.
    if reader.row.all(cell => cell.is_blank()) { continue }
    samples.add_row(reader.row, reader.names, reader.line)
  }

  if samples.result_count() == 0 { fail Mistake { line: 1, message: "no row has a result" } }
  samples
}

fn match_columns(names: [Text], formula: Formula, ignored: [Text], line: Int) -> Samples {
  var input_columns = List<Column>(), result_columns = List<Column>()
  for index, input in formula.inputs {
    if names.find(input.name) is some(cell) and not ignored.has(input.name) {
      input_columns.push(Column { index, cell })
    } else {
      fail Mistake { line, message: "there's no column for the input {input.name}" }
    }
  }

  for index, step in formula.steps {
    if names.find(step.name) is some(cell) and not ignored.has(step.name) {
      result_columns.push(Column { index, cell })
    }
  }

  // Passing over a column that's only misspelled would leave its results unchecked.
  used = Set.of((input_columns + result_columns).map(column => column.cell))
  for cell, name in names {
    if used.has(cell) or ignored.has(name) { continue }
    fail Mistake {
      line,
      message: "the column \"{name}\" is neither an input nor a step: rename it, or pass --ignore",
    }
  }

  if result_columns.is_empty() {
    fail Mistake { line, message: "no column is named after a step, so there are no results" }
  }

  Samples { input_columns, result_columns }
}

fn Samples.add_row(edit self, cells: [Text], names: [Text], line: Size) {
  for edit column in @input_columns { @inputs.push(column.read(cells, names, line)) }
  for edit column in @result_columns {
    @results.push(
      if cells[column.cell].is_blank() { none } else { column.read(cells, names, line) }
    )
  }

  @lines.push(line)
}

fn Column.read(edit self, cells: [Text], names: [Text], line: Size) -> Number {
  written = digits.parse(cells[@cell].trim()) else {
    message = "{names[@cell]} should be a number such as -1234.50, but is \"{cells[@cell]}\""
    fail Mistake { line, message }
  }

  @places = max(@places, written.places)
  written.number
}
