// What the user should check before relying on a report or a draw. Warnings are worked out once the
// designs have been chosen, and change nothing in them.
import ./design { Design, all_meet_minimum, follows_rules }
import ./lodgings { Lodging }
import ./survey { Survey }

pub type Warning = thousands_points | row_of_totals(Size) | missed_minimum

pub fn Warning.message(self) -> Text {
  match self {
    :thousands_points =>
      "Figures such as 1.200 were read as decimals. If the points mark thousands, take them out."
    :row_of_totals(size) => "The row of size {size.with_commas()} may be a row of totals, "
      + "as the other sizes add up to that."
    :missed_minimum => "The old design stands, though it doesn't meet --min-sample. "
      + "Every design that was found to meet it has more error."
  }
}

// Three or more rows have a size, and one has this size, which is what the others add up to.
spec fn has_totals_of_size(rows: [Lodging], size: Size) -> Bool {
  rows.count(row => row.size > 0) >= 3 and any at, row in rows {
    row.size == size
      and size == rows[..at].sum(other => other.size) + rows[at + 1..].sum(other => other.size)
  }
}

// Returns the warnings in the order that they're printed.
pub fn all_for(survey: Survey, may_mark_thousands: Bool, new_design: Design) -> List<Warning> {
  claim result.has(:thousands_points) == may_mark_thousands
  claim every size: Size {
    result.has(:row_of_totals(size)) == has_totals_of_size(survey.lodgings, size)
  }

  claim if follows_rules(new_design.bands, survey) {
    result.has(:missed_minimum) != all_meet_minimum(new_design.bands, survey.min_sample)
  }

  var warnings = List<Warning>()
  if may_mark_thousands { warnings.push(:thousands_points) }
  if size_of_totals(survey.lodgings) is some(size) { warnings.push(:row_of_totals(size)) }
  if not new_design.meets_minimum(survey.min_sample) { warnings.push(:missed_minimum) }
  warnings
}

// The same lodgings in another order get the same warnings.
pub proof fn order_is_ignored(
  one: Survey,
  other: Survey,
  may_mark_thousands: Bool,
  new_design: Design,
) {
  require is_permutation(one.lodgings, other.lodgings), one.min_sample == other.min_sample

  claim all_for(one, may_mark_thousands, new_design)
    == all_for(other, may_mark_thousands, new_design)
}

// Finds a size that equals all the others added up. It takes three rows with a size, since two
// lodgings of the same size would each look like the other's total.
fn size_of_totals(rows: [Lodging]) -> Size? {
  if rows.count(row => row.size > 0) < 3 { return none }

  total = rows.sum(row => i128(row.size))
  rows.first_where(row => i128(row.size) == total - i128(row.size))?.size
}
