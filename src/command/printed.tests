// Reads a report back as its user would, and checks it against the list.
import codec
import sha256
import ../model
import ../survey { Survey }
import ./messages { as_stderr, minimum_warning, warnings_for_sizes }

data Row { smallest: Int, largest: Int, members: Int, sample: Int, is_in_full: Bool }

fn number(word: Str) -> Int {
  word.replace(",", "").to_int() else panic("{word} isn't a number")
}

fn read_row(line: Str) -> Row {
  is_in_full = line.ends_with("  all")
  words = line.trim_suffix("  all").words().list()
  (smallest, largest) = match words[1..words.size - 2] {
    ["up", "to", last] => (0, number(last))
    [first, "to", last] => (number(first), number(last))
    [only] => (number(only), number(only))
    else => panic("{line} has no sizes")
  }

  members = number(words[words.size - 2])
  Row { smallest, largest, members, sample: number(words[words.size - 1]), is_in_full }
}

// Expects the number after the label to be `exact`, rounded to at least four digits.
fn expect_amount(line: Str, label: Str, exact: F64) {
  word = line.cut_text(label).1?.words().first() else panic("{line} has no amount")
  printed = word.trim_suffix(".").replace(",", "").to_float() else panic("{word} isn't a number")
  expect (printed - exact).abs() <= min(5e-4 * exact, 0.5) + 1e-12 * exact
}

fn read_rows(section: Str) -> List<Row> {
  lines = section.lines()
  lines[2..lines.size - 1].map(line => read_row(line))
}

fn meets_minimum(section: Str, min_sample: Int) -> Bool {
  read_rows(section).all(row => row.sample >= min_sample or row.is_in_full)
}

// Checks one design's rules and its printed error, and returns the error in full.
fn checked_error(section: Str, survey: Survey) -> F64 {
  lines = section.lines()
  rows = read_rows(section)
  expect rows.size <= survey.max_bands
  expect rows.sum(row => row.sample) == survey.budget
  for lodging in survey.lodgings {
    expect rows.count(row => row.smallest <= lodging.size <= row.largest) == 1
  }

  var bands = List<(List<F64>, Int)>()
  for row in rows {
    members = survey.lodgings.filter(lodging => row.smallest <= lodging.size <= row.largest)
    expect 1 <= row.sample <= row.members and row.members == members.size
    expect row.is_in_full == (row.sample == row.members)
    bands.push((members.map(lodging => F64(lodging.figure)), row.sample))
  }

  error = model.error_of(bands)
  expect_amount(lines[lines.size - 1], "Standard error: ", error)
  error
}

// The list mustn't have figures such as 1.200, which a survey doesn't show.
pub fn expect_report(report: Str, stderr: Str, survey: Survey) {
  [heading, old_design, new_design, ending] =
    report.split_text("\n\n").list() else panic("a report has four parts")

  expect heading.starts_with("Surveying {survey.budget} of {survey.lodgings.size} lodging")
  expect_amount(heading, "total was ", survey.lodgings.sum(lodging => F64(lodging.figure)))

  expect old_design.starts_with("Old design") and new_design.starts_with("New design")
  old_error = checked_error(old_design, survey)
  new_error = checked_error(new_design, survey)
  least = model.least_error(survey)
  old_stands = new_design.lines()[1..] == old_design.lines()[1..]
  var warnings = warnings_for_sizes(survey.sizes())
  if meets_minimum(new_design, survey.min_sample) {
    expect (new_error - least).abs() <= 1e-9 * least
    expect new_error <= old_error * (1.0 + 1e-9)
  } else {
    // Rounding may settle a tie either way, unless neither design has any error.
    expect old_stands and old_error < least * (1.0 + 1e-9)
    warnings.add(minimum_warning)
  }

  expect ending.ends_with(warnings) and stderr == as_stderr(warnings)
  verdict = ending.trim_suffix(warnings)

  if old_stands {
    expect verdict == "The search found nothing better, so the old design stands.\n"
  } else {
    share = verdict.trim_prefix("The new design's error is ").trim_suffix("% lower.\n").to_float()
    saved = if old_error == 0.0 { 0.0 } else { 1.0 - new_error / old_error }
    expect share is some(percent) and (percent - 100.0 * saved).abs() <= 0.005 + 1e-9
  }
}

// Works out the draw that goes with a report, for a list whose first columns are the name and the
// size, and which has no quotes.
pub fn draw_for(report: Str, list: Str, seed: Str) -> Text {
  bands = read_rows(report.split_text("\n\n").list()[2])
  lines = list.lines()

  var output = "{lines[0]},draw_band,draw_rank,draw_status,draw_weight\n"
  for at, band in bands {
    members = lines[1..].filter(line => {
      band.smallest <= number(line.split(',').list()[1]) <= band.largest
    })

    millionths = (2_000_000 * band.members + band.sample) / (2 * band.sample)
    weight = "{millionths / 1_000_000}.{(millionths % 1_000_000).zero_pad(6)}"
    for rank in 1..=band.members {
      line = members.first_where(line => {
        members.count(other => lot_of(other, seed) <= lot_of(line, seed)) == rank
      }) else panic("no lodging has the rank {rank}")

      status = if rank <= band.sample { "survey,{weight}" } else { "reserve," }
      output.add("{line},{at + 1},{rank},{status}\n")
    }
  }

  output
}

fn lot_of(line: Str, seed: Str) -> Text { codec.hex(sha256.sha256("{seed}:{line.cut(',').0}")) }
