// What the user should check before relying on a report or a draw. Warnings are worked out once the
// designs have been chosen, and change nothing in them.
import ./design { Design }
import ./lodgings { Lodging }
import ./survey { Survey }

pub type Warning = thousands_points | row_of_totals(Size) | missed_minimum

pub fn Warning.message(self) -> Text {
  match self {
    :thousands_points =>
      "Figures such as 1.200 were read as decimals. If the points mark thousands, take them out."
    :row_of_totals(size) => "The row of size {size.with_commas()} may be a row of totals, "
      + "as the other sizes add up to that."
    :missed_minimum => "The old design stands, though it doesn't meet --min-sample. "
      + "Every design that was found to meet it has more error."
  }
}

// Returns the warnings in the order that they're printed.
pub fn all_for(survey: Survey, may_mark_thousands: Bool, new_design: Design) -> List<Warning> {
  var warnings = List<Warning>()
  if may_mark_thousands { warnings.push(:thousands_points) }
  if size_of_totals(survey.lodgings) is some(size) { warnings.push(:row_of_totals(size)) }
  if not new_design.meets_minimum(survey.min_sample) { warnings.push(:missed_minimum) }
  warnings
}

// Finds a size that equals all the others added up. It takes three rows with a size, since two
// lodgings of the same size would each look like the other's total.
fn size_of_totals(rows: [Lodging]) -> Size? {
  if rows.count(row => row.size > 0) < 3 { return none }

  total = rows.sum(row => i128(row.size))
  rows.first_where(row => i128(row.size) == total - i128(row.size))?.size
}
