// Reads each row's size and figure from CSV.
import csv
import ./columns { ColumnError, Columns, find_column }
import ./ditto_marks { is_between_ditto_marks }
import ./lodgings { Figure }
import ./spelling { Spelling, is_blank }

// A lodging as the list gives it, with no figure if that's blank.
pub data Row { line: Size, size: Size, figure: Figure?, spelling: Spelling }

pub type RowError =
  | not_csv(csv.ParseError)
  | ditto_marks(line: Int)
  | bad_size(line: Int, cell: Text)
  | bad_figure(line: Int, cell: Text)

pub fn RowError.message(self) -> Text {
  match self {
    :not_csv(error) => "line {error.line}: {error.kind.message()}"
    :ditto_marks(line) =>
      "line {line}: ditto marks (\") seem to have joined several rows into one. "
        + "Write out what they stand for"
    :bad_size(line, cell) => "line {line}: the size \"{cell}\" isn't a whole number from 0 to 2^56"
    :bad_figure(line, cell) => {
      hint = if is_blank(cell) { ". To fill it in from the size, use --fill-blanks" } else { "" }
      "line {line}: the figure \"{cell}\" isn't a number from 0 to 10^15{hint}"
    }
  }
}

// A row that can't be read fails the whole list, since a lodging that was skipped would be in no
// band. A blank figure can only be read if it's going to be filled in.
pub fn read_rows(text: Str, columns: Columns, fill_blanks: Bool) -> List<Row> {
  // It reads to the end. Only the header, and the last call, which finds no row, give no lodging.
  claim if succeeds {
    csv.Reader.next never failed
      and last csv.Reader.next returned false
      and result.size == csv.Reader.next.calls.size - 2
  }

  claim if succeeds and not fill_blanks {
    every row in result { row.figure is not none }
  }

  // A named reader would refuse any repeated heading, even of columns that aren't read.
  var reader = csv.reader(text, ',')
  if not next_row(edit reader) { fail ColumnError.missing_column(columns.size) }

  size_at = find_column(reader.row, columns.size)
  figure_at = find_column(reader.row, columns.figure)
  width = reader.row.size

  var rows = List<Row>()
  while next_row(edit reader) {
    invariant rows.size == csv.Reader.next.calls.size - 1

    if reader.row.size != width {
      fail RowError.not_csv(csv.ParseError { line: reader.line, kind: :wrong_cell_count })
    }

    size_cell = reader.row[size_at]
    figure_cell = reader.row[figure_at]
    size = parse_size(size_cell) else fail RowError.bad_size(reader.line, size_cell)
    figure = parse_figure(figure_cell)
    if figure is none and not (fill_blanks and is_blank(figure_cell)) {
      fail RowError.bad_figure(reader.line, figure_cell)
    }

    rows.push(Row { line: reader.line, size, figure, spelling: Spelling.of(figure_cell) })
  }

  rows
}

// Reads the header or a lodging's row, or returns false at the end of the list.
fn next_row(edit reader: csv.Reader) -> Bool {
  has_row = reader.next() catch e { fail RowError.not_csv(e) }
  if has_row and reader.row.any(cell => is_between_ditto_marks(cell)) {
    fail RowError.ditto_marks(reader.line)
  }

  has_row
}

fn parse_size(cell: Str) -> Size? { Size.of(try cell.trim().to_int()) }

fn parse_figure(cell: Str) -> Figure? {
  number = try cell.trim().to_float()
  Figure.of(if number == 0.0 { 0.0 } else { number })  // A spreadsheet may write 0 as -0.00.
}
