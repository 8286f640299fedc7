// The sample rows, a page at a time, and the accounts that they form. ./sample_reader reads them.
import parallel
import ./cells { Cells, tens }
import ./digits { Written }
import ./number { Number }

// `index` is an input's or a step's position in the formula, and `places` is the most that any of
// the column's cells has.
pub data Column { index: Size, cell: Size, places: Size = 0 }

// A run of rows. It has the cells of each input column, and then those of each result column.
pub data Page { row_count: Size, columns: List<Cells>, lines: Lines }

// Where a page's rows are in the file.
pub type Lines = consecutive(first: Size) | listed(List<Size>)

// Returns the lines as they'd be numbered with `count` more before them.
pub fn Lines.after(self, count: Size) -> Lines {
  match self {
    :consecutive(first) => :consecutive(first + count)
    :listed(lines) => :listed(lines.map(line => line + count))
  }
}

pub type Samples {
  pub readonly input_columns: List<Column>,  // in the order of the formula's inputs
  pub readonly result_columns: List<Column>,  // in the order of its steps
  pub readonly width: Size,  // how many cells a row has, with those that are ignored
  pub readonly pages: List<Page> = [],
  pub readonly starts: List<Size> = [0],      // the first row of each page, and then the row count
  pub readonly accounts: List<Account> = [],  // empty unless a column names them
}

// An account's rows, in the file's order.
pub type Account = List<Size>

// Returns samples that have no rows yet.
pub fn Samples.new(
  take input_columns: List<Column>,
  take result_columns: List<Column>,
  width: Size,
) -> Samples {
  Samples { input_columns, result_columns, width }
}

pub fn Samples.row_count(self) -> Size { @starts[@pages.size] }

pub fn Samples.has_accounts(self) -> Bool { not @accounts.is_empty() }

pub fn Samples.result_count(self) -> Size {
  @pages.sum(page => {
    page.columns[@input_columns.size..].sum(cells => page.row_count - cells.blank_count())
  })
}

pub fn Samples.page_of(self, row: Size) -> Size {
  @starts.partition_point(start => start <= row) - 1
}

pub fn Samples.line_of(self, row: Size) -> Size {
  page = @page_of(row)
  match @pages[page].lines {
    :consecutive(first) => first + row - @starts[page]
    :listed(lines) => lines[row - @starts[page]]
  }
}

// The columns are numbered as a page's are. Returns none for a blank cell.
pub fn Samples.cell(self, row: Size, column: Size) -> Number? {
  page = @page_of(row)
  @pages[page].columns[column].get(row - @starts[page])
}

pub fn Samples.inputs_of(self, row: Size) -> List<Number> {
  page = @page_of(row)
  @pages[page].columns[..@input_columns.size].map(cells => {
    cells.get(row - @starts[page]) else panic("an input isn't blank")
  })
}

pub fn Samples.inputs_of_account(self, account: [Size]) -> List<List<Number>> {
  account.map(row => @inputs_of(row))
}

// Has an item for each result column, which is none if the cell was blank.
pub fn Samples.results_of(self, row: Size) -> List<Number?> {
  page = @page_of(row)
  @pages[page].columns[@input_columns.size..].map(cells => cells.get(row - @starts[page]))
}

pub fn Samples.has_inputs(self, inputs: [Number]) -> Bool {
  parallel.find_where(@pages, page => page.has_inputs(inputs)) is not none
}

// Says whether an account has just these inputs, row by row.
pub fn Samples.has_account(self, rows: [List<Number>]) -> Bool {
  @accounts.any(account => {
    account.size == rows.size and rows.size.all_below(at => {
      inputs = @inputs_of(account[at])
      inputs.size.all_below(i => inputs[i].equals(rows[at][i]))
    })
  })
}

fn Page.has_inputs(self, inputs: [Number]) -> Bool {
  first = inputs.first() else return true
  @columns[0].any_row_with(first, @row_count, row => {
    inputs.size.all_below(i => @columns[i].get(row)?.equals(inputs[i]) == true)
  })
}

pub fn Samples.add_page(edit self, take page: Page) {
  for i, cells in page.columns {
    if i < @input_columns.size {
      @input_columns[i].allow_for(cells)
    } else {
      @result_columns[i - @input_columns.size].allow_for(cells)
    }
  }

  @starts.push(@row_count() + page.row_count)
  @pages.push(page)
}

pub fn Samples.set_accounts(edit self, take accounts: List<Account>) { @accounts = accounts }

// Returns samples with the same columns, these inputs and no results. Returns none if an input
// isn't a short decimal.
pub fn Samples.with_rows(self, rows: [List<Number>]) -> Samples? {
  var columns = List<Cells>()
  for input in 0..@input_columns.size {
    var numbers = List<Written?>()
    for inputs in rows {
      :short(short) = inputs[input] else return none
      numbers.push(Written {
        number: inputs[input],
        places: try tens.find(try Int.of(short.scale)),
      })
    }

    columns.push(Cells.of(numbers))
  }

  columns.grow_by(@result_columns.size, Cells.of(List<Written?>.filled(rows.size, none)))
  var fresh = Samples.new(@input_columns, @result_columns, @width)
  fresh.add_page(Page { row_count: rows.size, columns, lines: :consecutive(1) })
  fresh
}

fn Column.allow_for(edit self, cells: Cells) { @places = max(@places, cells.places()) }
