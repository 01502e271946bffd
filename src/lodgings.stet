// Reads the list of lodgings from CSV.
import csv
import ./columns { ColumnError, Columns, find_column }
import ./ditto_marks { is_between_ditto_marks }
import ./spelling { Spelling, is_blank, may_mark_thousands }

// Last year's figure, such as guest nights or takings. The upper limit keeps whole figures exact,
// and their squares far from overflowing. -0 is left out, so that figures which tie in a sort are
// the same to the last bit.
pub type Figure = F64 where 0.0 <= it <= 1e15 and it.bits() != F64(-0.0).bits()

// A size is a count, such as rooms or beds. A filled figure was blank in the list.
pub data Lodging { size: Size, figure: Figure, is_filled: Bool = false }

// `may_mark_thousands` is true if the figures' points may not be the decimal points that they were
// read as.
pub data Listing { lodgings: List<Lodging>, may_mark_thousands: Bool }

// A lodging as the list gives it, with no figure if that's blank.
data Row { line: Size, size: Size, figure: Figure?, spelling: Spelling }

pub type ListError =
  | not_csv(csv.ParseError)
  | ditto_marks(line: Int)
  | bad_size(line: Int, cell: Text)
  | bad_figure(line: Int, cell: Text)
  | no_rate(line: Int)
  | filled_too_large(line: Int)

pub fn ListError.message(self) -> Text {
  match self {
    :not_csv(error) => "line {error.line}: {error.kind.message()}"
    :ditto_marks(line) =>
      "line {line}: ditto marks (\") seem to have joined several rows into one. "
        + "Write out what they stand for"
    :bad_size(line, cell) => "line {line}: the size \"{cell}\" isn't a whole number from 0 to 2^56"
    :bad_figure(line, cell) => {
      hint = if is_blank(cell) { ". To fill it in from the size, use --fill-blanks" } else { "" }
      "line {line}: the figure \"{cell}\" isn't a number from 0 to 10^15{hint}"
    }
    :no_rate(line) => "line {line}: the blank can't be filled in, as no lodging has both a figure and a size above 0"
    :filled_too_large(line) => "line {line}: the blank would be filled in with more than 10^15"
  }
}

// Returns a lodging for each row. A row that can't be read fails the whole list, since a lodging
// that was skipped would be in no band.
pub fn parse(text: Str, columns: Columns, fill_blanks: Bool = false) -> Listing {
  claim if succeeds {
    last read_rows returned rows and keeps_rows(result.lodgings, rows)
  }

  // No figure is made up unless the user asked for that.
  claim if succeeds and not fill_blanks {
    every lodging in result.lodgings { not lodging.is_filled }
  }

  // Only the header and the end of the list give no lodging.
  claim if succeeds { result.lodgings.size == csv.Reader.next.calls.size - 2 }

  // A named reader would refuse any repeated heading, even of columns that aren't read.
  var reader = csv.reader(text, ',')
  if not next_row(edit reader) { fail ColumnError.missing_column(columns.size) }

  size_at = find_column(reader.row, columns.size)
  figure_at = find_column(reader.row, columns.figure)
  width = reader.row.size
  rows = read_rows(edit reader, width, size_at, figure_at, fill_blanks)
  Listing {
    lodgings: filled(rows),
    may_mark_thousands: may_mark_thousands(rows.map(row => row.spelling)),
  }
}

fn read_rows(
  edit reader: csv.Reader,
  width: Size,
  size_at: Size,
  figure_at: Size,
  allows_blanks: Bool,
) -> List<Row> {
  // It reads to the end, and each row gives one lodging. The last call is the one that finds no
  // row.
  claim if succeeds {
    csv.Reader.next never failed
      and last csv.Reader.next returned false
      and result.size == csv.Reader.next.calls.size - 1
  }

  claim if succeeds and not allows_blanks {
    every row in result { row.figure is not none }
  }

  var rows = List<Row>()
  while next_row(edit reader) {
    if reader.row.size != width {
      fail ListError.not_csv(csv.ParseError { line: reader.line, kind: :wrong_cell_count })
    }

    size_cell = reader.row[size_at]
    figure_cell = reader.row[figure_at]
    size = parse_size(size_cell) else fail ListError.bad_size(reader.line, size_cell)
    figure = parse_figure(figure_cell)
    if figure is none and not (allows_blanks and is_blank(figure_cell)) {
      fail ListError.bad_figure(reader.line, figure_cell)
    }

    rows.push(Row { line: reader.line, size, figure, spelling: Spelling.of(figure_cell) })
  }

  rows
}

// Reads the header or a lodging's row, or returns false at the end of the list.
fn next_row(edit reader: csv.Reader) -> Bool {
  has_row = reader.next() catch e { fail ListError.not_csv(e) }
  if has_row and reader.row.any(cell => is_between_ditto_marks(cell)) {
    fail ListError.ditto_marks(reader.line)
  }

  has_row
}

// Each row is one lodging, with its own size, and with its own figure unless that was blank.
spec fn keeps_rows(lodgings: [Lodging], rows: [Row]) -> Bool {
  lodgings.size == rows.size and every at, row in rows {
    lodgings[at].size == row.size
      and lodgings[at].is_filled == (row.figure is none)
      and if row.figure is some(given) { identical(lodgings[at].figure, given) }
  }
}

// Takes each blank as its size times a rate: the given figures' total, over their total size.
fn filled(rows: [Row]) -> List<Lodging> {
  claim if succeeds { keeps_rows(result, rows) }

  given_total = total(rows.filter_map(row => row.figure))
  given_size = rows.sum(row => i128(if row.figure is none { 0 } else { row.size }))
  rows.map(row => {
    if row.figure is some(figure) { return Lodging { size: row.size, figure } }
    if given_size == 0 { fail ListError.no_rate(row.line) }

    // Dividing last keeps a whole answer exact, where a rate such as a third would be rounded.
    figure = Figure.of(F64(row.size) * given_total / F64(given_size))
      else fail ListError.filled_too_large(row.line)
    Lodging { size: row.size, figure, is_filled: true }
  })
}

// Adds in rising order, since the order of a sum affects its rounding.
pub fn total(figures: [Figure]) -> F64 { figures.sorted().sum(figure => F64(figure)) }

fn parse_size(cell: Str) -> Size? { Size.of(try cell.trim().to_int()) }

fn parse_figure(cell: Str) -> Figure? {
  number = try cell.trim().to_float()
  Figure.of(if number == 0.0 { 0.0 } else { number })  // A spreadsheet may write 0 as -0.00.
}
