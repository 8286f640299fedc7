// Puts a column of the samples in lanes.
import ./cells { Packed, tens, tens_are_powers }
import ./lanes { Lane, Magnitude, Mask, lane_count }
import ./long_cells
import ./ratio { Ratio }
import ./samples { Samples }
import ./span { Span }

// Neighboring lanes whose rows are all on one page. They start where the run before them ends.
pub data Run { page: Size, end: Size }

pub inline fn runs_of(samples: Samples, rows: [Size]) -> List<Run> {
  var runs = List<Run>(), done = 0
  while done < rows.size {
    page = samples.page_of(rows[done])
    (first, end) = (samples.starts[page], samples.starts[page + 1])
    while done < rows.size and first <= rows[done] < end { done += 1 }
    runs.push(Run { page, end: done })
  }

  runs
}

// Fills the first `count` lanes, and returns those that are blank. `row` says which sample goes in
// each.
pub inline fn load(
  edit out: Span,
  samples: Samples,
  column: Size,
  runs: [Run],
  count: Size,
  row: fn(Size) -> Size,
) -> Mask {
  load_packed(edit out, samples, column, runs, row)
    else load_long(edit out, samples, column, List.filled_by(count, k => row(k)))
}

// This is the quick way, in which every lane is exact. Returns none if no one scale holds all of
// the cells, as when one has stray digits.
inline fn load_packed(
  edit out: Span,
  samples: Samples,
  column: Size,
  runs: [Run],
  row: fn(Size) -> Size,
) -> Mask? {
  var places = 0, blanks: Mask = 0, start = 0
  for run in runs {
    :packed(packed) = samples.pages[run.page].columns[column] else return none
    places = max(places, packed.places)
  }

  out.top = 0  // Only the low ends are filled in, and they serve as the high ones too.
  out.set_scale(places, 1, 0, 0)
  for Run { page, end } in runs {
    :packed(packed) = samples.pages[page].columns[column] else panic("these pages are packed")
    first_row = samples.starts[page]
    if not add_cells(edit out, packed, start, end, k => row(k) - first_row) { return none }
    blanks |= blank_lanes(packed, start, end, k => row(k) - first_row)
    start = end
  }

  blanks
}

// A result that's lost counts as known, so that its row gets replayed.
fn load_long(edit out: Span, samples: Samples, column: Size, rows: [Size]) -> Mask {
  numbers = rows.map(row => samples.cell(row, column))
  out = long_cells.span_of(numbers)
  var blanks: Mask = 0
  for k, number in numbers { blanks |= u64(number is none) << k }
  blanks
}

inline fn blank_lanes(packed: Packed, start: Size, end: Size, index: fn(Size) -> Size) -> Mask {
  var blanks: Mask = 0
  if packed.blanks.is_empty() { return blanks }
  for k in start..end { blanks |= u64(packed.is_blank(index(k))) << k }
  blanks
}

// The cell that goes in a lane, as it was read.
spec data Cell { lane: Lane, units: Int, places: Size }

spec fn Cell.number(self) -> Ratio { Ratio { top: @units, bottom: 10.power(@places) } }

// Puts cells in the lanes `start..end`, with the span's places. Returns false if that would make
// one too long.
inline fn add_cells(
  edit out: Span,
  packed: Packed,
  start: Size,
  end: Size,
  index: fn(Size) -> Size,
) -> Bool {
  spec before = old out
  spec is_column = before.has_same_ends() and before.divisor == 1 and not before.is_constant
  claim every cell: Cell {
    if result
        and is_column
        and start <= cell.lane < end
        and packed.has(index(cell.lane), cell.units, cell.places) {
      out.holds(cell.lane, cell.number(), true)
    }
  }

  claim every lane: Lane, x: Ratio {
    if result and is_column and lane < start and before.holds(lane, x, true) {
      out.holds(lane, x, true)
    }
  }

  factor = tens[out.places - packed.places]
  proof tens_are_powers(out.places - packed.places)
  size = Magnitude.of(i128(max(-packed.least, packed.most)) * factor) else return false
  out.size = max(out.size, size)
  for k in start..end {
    invariant every j in 0..lane_count {
      out.ends[0][j]
        == if start <= j < k { packed.units(index(j)) *% factor } else { before.ends[0][j] }
    }

    out.ends[0][k] = packed.units(index(k)) *% factor
  }

  prove every cell: Cell {
    if is_column
        and start <= cell.lane < end
        and packed.has(index(cell.lane), cell.units, cell.places) {
      out.holds(cell.lane, cell.number(), true)
    }
  } by {
    cell_is_held(
      out,
      cell,
      packed.units(index(cell.lane)),
      packed.places,
      max(-packed.least, packed.most),
      factor,
    )
  }

  true
}

proof fn cell_is_held(out: Span, cell: Cell, stored: Int, places: Int, size: Int, factor: Int) {
  require out.has_same_ends(),
    out.divisor == 1,
    not out.is_constant,
    out.low(cell.lane) == stored *% factor
  require cell.places <= places <= out.places, factor == 10.power(out.places - places)
  require stored == cell.units * 10.power(places - cell.places),
    -size <= stored <= size,
    size * factor <= out.size
  claim out.holds(cell.lane, cell.number(), true)

  ratio.exact_rescaled(
    cell.number(),
    cell.units,
    stored,
    10.power(places - cell.places),
    1,
    (cell.places, 1),
    (places, 1),
  )
  ratio.exact_rescaled(
    cell.number(),
    stored,
    stored * factor,
    factor,
    1,
    (places, 1),
    (out.places, 1),
  )
}
