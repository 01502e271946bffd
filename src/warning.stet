// What the user should check before relying on a report or a draw, and where that's printed. No
// design depends on a warning.
import ./comparison { Comparison }
import ./design { all_meet_minimum }
import ./listing { Listing }
import ./lodgings { Lodging }

pub type Warning = thousands_points | row_of_totals(Size) | missed_minimum | stopped_early

pub fn Warning.message(self) -> Text {
  match self {
    :thousands_points =>
      "Figures such as 1.200 were read as decimals. If the points mark thousands, take them out."
    :row_of_totals(size) => "The row of size {size.with_commas()} may be a row of totals, "
      + "as the other sizes add up to that."
    :missed_minimum => "The old design stands, though it doesn't meet --min-sample. "
      + "Every design that was found to meet it has more error."
    :stopped_early =>
      "Too many designs were nearly tied to try them all, so a better one may exist."
  }
}

// Three or more rows have a size, and one has this size, which is what the others add up to.
spec fn has_totals_of_size(rows: [Lodging], size: Size) -> Bool {
  rows.count(row => row.size > 0) >= 3 and any at, row in rows {
    row.size == size
      and size == rows[..at].sum(other => other.size) + rows[at + 1..].sum(other => other.size)
  }
}

// The slips that the list seems to have.
pub fn about_list(listing: Listing) -> List<Warning> {
  claim result.has(:thousands_points) == listing.may_mark_thousands
  claim every size: Size {
    result.has(:row_of_totals(size)) == has_totals_of_size(listing.lodgings, size)
  }

  claim every warning in result { warning is :thousands_points | :row_of_totals(_) }

  var warnings = List<Warning>()
  if listing.may_mark_thousands { warnings.push(:thousands_points) }
  if size_of_totals(listing.lodgings) is some(size) { warnings.push(:row_of_totals(size)) }
  warnings
}

// The same lodgings in another order get the same warnings.
pub proof fn order_is_ignored(one: Listing, other: Listing) {
  require is_permutation(one.lodgings, other.lodgings)
  require one.may_mark_thousands == other.may_mark_thousands

  claim about_list(one) == about_list(other)
}

// Finds a size that equals all the others added up. It takes three rows with a size, since two
// lodgings of the same size would each look like the other's total.
fn size_of_totals(rows: [Lodging]) -> Size? {
  if rows.count(row => row.size > 0) < 3 { return none }

  total = rows.sum(row => i128(row.size))
  rows.first_where(row => i128(row.size) == total - i128(row.size))?.size
}

// The ways in which the new design falls short of what was asked for.
pub fn about_designs(designs: Comparison, min_sample: Int) -> List<Warning> {
  claim if designs.new_design.bands.all(band => band.sample <= band.members) {
    result.has(:missed_minimum) != all_meet_minimum(designs.new_design.bands, min_sample)
  }

  claim result.has(:stopped_early) != designs.is_search_complete
  claim every warning in result { warning is :missed_minimum | :stopped_early }

  var warnings = List<Warning>()
  if not designs.new_design.meets_minimum(min_sample) { warnings.push(:missed_minimum) }
  if not designs.is_search_complete { warnings.push(:stopped_early) }
  warnings
}

// A report ends with all of its warnings. An early stop comes first, since it qualifies the
// report's verdict on the two designs, which is the line above.
pub fn for_report(warnings: [Warning]) -> List<Warning> {
  claim is_permutation(result, warnings)

  warnings.filter(warning => warning is :stopped_early)
    + warnings.filter(warning => warning is not :stopped_early)
}

// A report's early stop belongs with its verdict, and isn't repeated on standard error. A draw is
// CSV, which has no place for a warning, so all of its warnings go there.
pub fn for_stderr(warnings: [Warning], is_draw: Bool) -> List<Warning> {
  claim every warning in warnings {
    result.has(warning) == (is_draw or warning is not :stopped_early)
  }

  warnings.filter(warning => is_draw or warning is not :stopped_early)
}
