// The refusals and warnings that the tests expect. They're written out here, and not taken from the
// program, so that a change in their wording fails a test.
import server/scenarios { CommandResult }

pub fn refusal(message: Str) -> CommandResult {
  CommandResult { exit_code: 2, stderr: "size-bands: {message}\n" }
}

pub const forgotten_seed = "--draw needs a seed after it, and a seed can't begin with two dashes"

// Each warning is a line, as a report has it.
pub const points_warning =
  "Figures such as 1.200 were read as decimals. If the points mark thousands, take them out.\n"

pub const minimum_warning = "The old design stands, though it doesn't meet --min-sample. "
  + "Every design that was found to meet it has more error.\n"

pub const early_stop_warning =
  "Too many designs were nearly tied to try them all, so a better one may exist.\n"

pub fn totals_warning(size: Int) -> Text {
  "The row of size {size.with_commas()} may be a row of totals, "
    + "as the other sizes add up to that.\n"
}

// The warnings that a list's sizes call for: one of a row of totals, or none.
pub fn warnings_for_sizes(sizes: [Int]) -> Text {
  for at, size in sizes {
    if sizes.count(other => other > 0) >= 3 and size == sizes[..at].sum() + sizes[at + 1..].sum() {
      return totals_warning(size)
    }
  }

  ""
}

// Warnings as they go to standard error.
pub fn as_stderr(warnings: Str) -> Text {
  warnings.lines().map(line => "size-bands: {line}\n").join("")
}
