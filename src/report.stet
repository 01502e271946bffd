// The text that the command prints.
import unicode
import ./comparison { Comparison }
import ./design { Band, Design }
import ./lodgings
import ./survey { Survey }
import ./warning { Warning }

pub fn text(survey: Survey, designs: Comparison, warnings: [Warning]) -> Text {
  claim if warnings.last() is some(warning) { result.ends_with("{warning.message()}\n") }

  total = lodgings.total(survey.lodgings.map(lodging => lodging.figure))
  old_design = section("Old design: equal bands, proportional samples", designs.old_design, total)
  new_design = section("New design: bands and samples chosen together", designs.new_design, total)
  [heading(survey, total), old_design, new_design, verdict(designs)].join("\n")
    + warnings.map(warning => "{warning.message()}\n").join("")
}

// `total` includes the figures that were filled in.
fn heading(survey: Survey, total: F64) -> Text {
  given = survey.lodgings.filter(lodging => not lodging.is_filled).map(lodging => lodging.figure)
  everyone = survey.lodgings.size.with_noun("lodging", "lodgings").with_commas()
  first_line = "Surveying {survey.budget.with_commas()} of {everyone}. "
    + "Last year's total was {amount(lodgings.total(given))}.\n"

  blanks = survey.lodgings.size - given.size
  if blanks == 0 { return first_line }

  "{first_line}Filled in {blanks.with_noun("blank figure")} from sizes, "
    + "which makes the total {amount(total)}.\n"
}

fn verdict(designs: Comparison) -> Text {
  if designs.new_design.bands == designs.old_design.bands {
    return "The search found nothing better, so the old design stands.\n"
  }

  // An old design that misses the minimum can be replaced even if it has no error.
  old_error = designs.old_design.error
  saved = old_error - designs.new_design.error
  share = if old_error == 0.0 { "0.00%" } else { percent(saved, old_error) }
  "The new design's error is {share} lower.\n"
}

fn section(title: Str, design: Design, total: F64) -> Text {
  var rows: List<List<Text>> = [["Band", "Sizes", "Lodgings", "Sample"]]
  for at, band in design.bands {
    var row: List<Text> = [
      "{at + 1}",
      size_range(band),
      band.members.with_commas(),
      band.sample.with_commas(),
    ]
    if band.sample == band.members { row.push("all") }
    rows.push(row)
  }

  columns = unicode.format_table(rows, [:right, :left, :right, :right])
  "{title}\n{columns}{error_line(design.error, total)}\n"
}

fn size_range(band: Band) -> Text {
  largest = band.largest.with_commas()
  if band.smallest == band.largest { return largest }
  if band.smallest == 0 { "up to {largest}" } else { "{band.smallest.with_commas()} to {largest}" }
}

fn error_line(error: F64, total: F64) -> Text {
  line = "Standard error: {amount(error)}"
  if total == 0.0 { line } else { "{line} ({percent(error, total)} of the total)" }
}

fn percent(part: F64, whole: F64) -> Text { "{(100.0 * part / whole).to_fixed(2)}%" }

// Figures may be in any unit, such as millions, so a small amount keeps four significant digits.
fn amount(value: F64) -> Text {
  if value < 1e-9 { return "{value}" }  // This has an exponent in place of a long run of zeros.

  var places = 0, scaled = value
  while scaled < 1000.0 {
    places += 1
    scaled *= 10.0
  }

  value.to_fixed(places).with_commas()
}
