// Reads a file of samples a piece at a time, on all cores, so its text is never all in memory.
//
// Pieces are cut at line breaks. A break inside a quoted cell leaves a piece with a quote that
// isn't closed, so if every piece can be read, each of them began at a row.
import cores
import io
import ./formula { Formula }
import ./grid
import ./sample_reader
import ./samples { Page, Samples }

const usual_piece_size = 128 << 10

// How much is read at a time while looking for the end of a line.
const line_size = 512

data Source {
  file: read io.File,
  size: Size,
  header: Str,
  layout: read Samples,
  formula: read Formula,
  options: sample_reader.Options,
}

// The pages' lines are numbered as if the piece came just after the header.
data Piece { pages: List<Page>, line_count: Size }

data Unreadable {}

// Returns none if anything is amiss, or if the file is a pipe. The caller then reads it whole,
// which gives the same samples or else says what's wrong.
pub fn read(
  path: Path,
  formula: Formula,
  ignored: [Text],
  piece_size: Size = usual_piece_size,
) -> Samples? {
  require piece_size > 0

  {
    if io.stat(path)?.kind != :file { return none }
    file = io.open(path)
    file.fail_if_changed(() => read_file(file, formula, ignored, piece_size))
  } catch _ {
    none
  }
}

fn read_file(file: io.File, formula: Formula, ignored: [Text], piece_size: Size) -> Samples {
  size = file.size()
  first_line = file.read_exact(0, line_end(file, size, 0)) else fail Unreadable {}
  header = first_line.utf8() else fail Unreadable {}
  options = sample_reader.Options { ignored }
  layout = sample_reader.read_rows(header, formula, options)
  var all = copy layout, lines_before = 0
  source = Source { file, size, header, layout, formula, options }
  starts =
    List.filled_by((size - header.size).ceil_div(piece_size), i => header.size + i * piece_size)
  for piece in take cores.map(
    starts,
    start => source.read_piece(start, min(start + piece_size, size)),
  ) {
    Piece { pages, line_count } = take piece
    for page in take pages {
      all.add_page(Page { ..page, lines: page.lines.after(lines_before) })
    }

    lines_before += line_count
  }

  if all.result_count() == 0 { fail Unreadable {} }
  all
}

// Returns where the line ends that has the byte at `start`, counting its line break.
fn line_end(file: io.File, size: Size, start: Size) -> Size {
  for at in start..size by line_size {
    bytes = file.read_exact(at, min(line_size, size - at)) else fail Unreadable {}
    if bytes.find('\n') is some(offset) { return at + offset + 1 }
  }

  size
}

// Reads the lines that begin in `from..to`.
fn Source.read_piece(self, from: Size, to: Size) -> Piece {
  (start, end) = (line_end(@file, @size, from - 1), line_end(@file, @size, to - 1))
  var padded = List.filled(end - start + 2 * grid.margin, u8(0))
  text_end = padded.size - grid.margin
  if @file.read_at(start, edit padded[grid.margin..text_end]) != end - start { fail Unreadable {} }
  if grid.read(padded, @layout) is some(page) {
    return Piece { line_count: page.row_count, pages: [page] }
  }

  text = padded[grid.margin..text_end].utf8() else fail Unreadable {}
  pages = sample_reader.read_rows("{@header}{text}", @formula, @options).pages
  Piece { pages, line_count: text.count("\n") }
}
