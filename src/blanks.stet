// Fills in the figures of new lodgings, which the list leaves blank.
import ./lodgings { Figure, Lodging }
import ./rows { Row }

pub type BlankError = no_rate(line: Int) | filled_too_large(line: Int)

pub fn BlankError.message(self) -> Text {
  match self {
    :no_rate(line) => "line {line}: the blank can't be filled in, "
      + "as no lodging has both a figure and a size above 0"
    :filled_too_large(line) => "line {line}: the blank would be filled in with more than 10^15"
  }
}

// Each row is one lodging, with its own size, and with its own figure unless that was blank.
pub spec fn keeps_rows(lodgings: [Lodging], rows: [Row]) -> Bool {
  lodgings.size == rows.size and every at, row in rows {
    lodgings[at].size == row.size
      and lodgings[at].is_filled == (row.figure is none)
      and if row.figure is some(given) { identical(lodgings[at].figure, given) }
  }
}

// Takes each blank as its size times a rate: the given figures' total, over their total size.
pub fn filled(rows: [Row]) -> List<Lodging> {
  claim if succeeds { keeps_rows(result, rows) }

  given_total = lodgings.total(rows.filter_map(row => row.figure))
  given_size = rows.sum(row => i128(if row.figure is none { 0 } else { row.size }))
  rows.map(row => {
    if row.figure is some(figure) { return Lodging { size: row.size, figure } }
    if given_size == 0 { fail BlankError.no_rate(row.line) }

    // Dividing last keeps a whole answer exact, where a rate such as a third would be rounded.
    figure = Figure.of(F64(row.size) * given_total / F64(given_size))
      else fail BlankError.filled_too_large(row.line)
    Lodging { size: row.size, figure, is_filled: true }
  })
}
