// Spots ditto marks (") that were typed by hand, and have joined several lines into one row.

// CSV takes two ditto marks for the quotes around one cell. Each was a whole cell as it was
// typed, so what lies between them begins and ends with a separator.
pub fn is_between_ditto_marks(cell: [u8]) -> Bool {
  cell.first() is some(',' | '\r' | '\n')
    and cell.last() is some(',' | '\r' | '\n')
    and cell.has(',')
    and (cell.has('\r') or cell.has('\n'))
}
