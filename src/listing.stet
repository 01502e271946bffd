// The list as a design needs it: a lodging for each row.
import csv
import ./blanks { keeps_rows }
import ./columns { Columns }
import ./lodgings { Lodging }
import ./rows { read_rows }
import ./spelling

// `may_mark_thousands` is true if the figures' points may not be the decimal points that they were
// read as.
pub data Listing { lodgings: List<Lodging>, may_mark_thousands: Bool }

pub fn Listing.parse(text: Str, columns: Columns, fill_blanks: Bool = false) -> Listing {
  claim if succeeds {
    last read_rows returned rows and keeps_rows(result.lodgings, rows)
  }

  // No figure is made up unless the user asked for that.
  claim if succeeds and not fill_blanks {
    every lodging in result.lodgings { not lodging.is_filled }
  }

  // Only the header and the end of the list give no lodging.
  claim if succeeds { result.lodgings.size == csv.Reader.next.calls.size - 2 }

  rows = read_rows(text, columns, fill_blanks)
  Listing {
    lodgings: blanks.filled(rows),
    may_mark_thousands: spelling.may_mark_thousands(rows.map(row => row.spelling)),
  }
}
