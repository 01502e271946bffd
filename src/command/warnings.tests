// The warnings of slips in a list, and how they combine with that of a missed minimum.
import server/scenarios { CommandResult }
import ./lists { csv_of, eight }
import ./messages { as_stderr, minimum_warning, points_warning, refusal, totals_warning }
import ./printed
import ./tool { run_on }

const eight_with_points = """
  name,size,last_year
  Alba,3,540
  Brisa,4,820
  Coral,6,970
  Duna,9,1.750
  Estrela,14,2.430
  Farol,40,8.160
  Gaivota,310,72.090
  Horizonte,720,205.300
  """

// Whole figures, as their thousands and the rest. The largest have two points.
type Thousands = Int where 0 <= it <= 1000
type Rest = Int where 0 <= it <= 999
type WholeFigures = List<(Thousands, Rest)> where 1 <= it.size <= 8

// The totals of a single lodging would look just like a second one.
type SeveralSizes = List<u32> where it.count(size => size > 0) >= 2 and it.size <= 8

test "points that may mark thousands are read as decimals, with a warning" with scenarios {
  expected = """
    Surveying 4 of 8 lodgings. Last year's total was 2,620.

    Old design: equal bands, proportional samples
    Band  Sizes      Lodgings  Sample
       1  up to 6           3       2
       2  7 to 14           2       1
       3  15 to 720         3       1
    Standard error: 363.5 (13.88% of the total)

    New design: bands and samples chosen together
    Band  Sizes     Lodgings  Sample
       1  up to 3          1       1  all
       2  4 to 6           2       1
       3  7 to 720         5       2
    Standard error: 282.7 (10.79% of the total)

    The new design's error is 22.22% lower.

    """

  expect run_on(eight_with_points, "--budget 4 --bands 3")
    == CommandResult { stdout: expected + points_warning, stderr: as_stderr(points_warning) }
}

test "a figure such as 0.540 shows that the points are decimal ones" with scenarios {
  list = eight_with_points.replace("540", "0.540").replace("820", "0.820").replace("970", "0.970")
  expected = """
    Surveying 4 of 8 lodgings. Last year's total was 292.1.

    Old design: equal bands, proportional samples
    Band  Sizes      Lodgings  Sample
       1  up to 6           3       2
       2  7 to 14           2       1
       3  15 to 720         3       1
    Standard error: 246.4 (84.35% of the total)

    New design: bands and samples chosen together
    Band  Sizes      Lodgings  Sample
       1  up to 14          5       1
       2  15 to 720         3       3  all
    Standard error: 3.461 (1.19% of the total)

    The new design's error is 98.60% lower.

    """

  expect run_on(list, "--budget 4 --bands 3") == CommandResult { stdout: expected }
}

test "no list with points between thousands is misread in silence" (figures: WholeFigures)
    with scenarios {
  var rows: List<(Int, Text)> = [(5, "")], pointed_rows = copy rows
  for at, (thousands, rest) in figures {
    figure = 1000 * thousands + rest
    rows.push((at + 1, "{figure}"))
    pointed_rows.push((at + 1, " {figure.with_commas().replace(",", ".")}"))
  }

  for options in ["--budget 1 --fill-blanks", "--budget 1 --fill-blanks --draw 2027"] {
    outcome = run_on(csv_of(pointed_rows), options)
    if figures.any(figure => figure.0 == 1000) {
      expect outcome.exit_code == 2 and outcome.stdout == ""
    } else {
      expect outcome.exit_code == 0
      expect outcome.stderr.contains(points_warning) == figures.any(figure => figure.0 > 0)
    }

    expect not run_on(csv_of(rows), options).stderr.contains(points_warning)
  }
}

test "a row of totals is kept, with a warning" with scenarios {
  expected = """
    Surveying 5 of 9 lodgings. Last year's total was 584,120.

    Old design: equal bands, proportional samples
    Band  Sizes        Lodgings  Sample
       1  up to 6             3       2
       2  7 to 40             3       2
       3  41 to 1,106         3       1
    Standard error: 271,436 (46.47% of the total)

    New design: bands and samples chosen together
    Band  Sizes        Lodgings  Sample
       1  up to 14            5       1
       2  15 to 1,106         4       4  all
    Standard error: 3,461 (0.59% of the total)

    The new design's error is 98.72% lower.

    """

  line = totals_warning(1106)
  expect run_on("{eight}\nTotal,1106,292060\n", "--budget 5 --bands 3")
    == CommandResult { stdout: expected + line, stderr: as_stderr(line) }
}

test "a draw warns of a row of totals on standard error alone" with scenarios {
  list = eight.replace("Alba", "Total,1106,292060\nAlba")
  expected = """
    name,size,last_year,draw_band,draw_rank,draw_status,draw_weight
    Estrela,14,2430,1,1,survey,5.000000
    Coral,6,970,1,2,reserve,
    Brisa,4,820,1,3,reserve,
    Alba,3,540,1,4,reserve,
    Duna,9,1750,1,5,reserve,
    Gaivota,310,72090,2,1,survey,1.000000
    Horizonte,720,205300,2,2,survey,1.000000
    Farol,40,8160,2,3,survey,1.000000
    Total,1106,292060,2,4,survey,1.000000

    """

  expect run_on(list, "--budget 5 --bands 3 --draw -5")
    == CommandResult { stdout: expected, stderr: as_stderr(totals_warning(1106)) }
}

test "no row of totals passes in silence, wherever it is" (sizes: SeveralSizes, place: u8)
    with scenarios {
  total = sizes.sum(size => Int(size))
  var rows = List.filled_by(sizes.size, at => (Int(sizes[at]), "{100 * at}"))
  rows.insert(Int(place) % (rows.size + 1), (total, ""))
  list = csv_of(rows)
  line = totals_warning(total)
  outcome = run_on(list, "--budget 2 --fill-blanks")
  expect outcome.exit_code == 0 and outcome.stderr == as_stderr(line)
  expect outcome.stdout.ends_with(line)
  expect run_on(list, "--budget 2 --fill-blanks --draw 2027") == CommandResult {
    stdout: printed.draw_for(outcome.stdout, list, "2027"),
    stderr: outcome.stderr,
  }
}

test "all three warnings come in order, and change nothing else" with scenarios {
  rows: List<Text> = [
    "A,2,1.100", "B,3,1.110", "C,4,1.120", "D,90,9.000", "E,91,9.010", "F,190,9.020",
  ]
  list = "name,size,last_year\n" + each(rows, rows.reversed()).join("\n")
  warnings = points_warning + totals_warning(190) + minimum_warning
  stderr = as_stderr(warnings)

  // These are the same figures, and the old design stands at either minimum.
  plain = run_on(list.replace("1.100", "1.1"), "--budget 2").stdout.trim_suffix(totals_warning(190))
  expect plain.ends_with("so the old design stands.\n")
  expect run_on(list, "--budget 2 --min-sample 2")
    == CommandResult { stdout: plain + warnings, stderr }
  expect run_on(list, "--budget 2 --min-sample 2 --draw 2027")
    == CommandResult { stdout: printed.draw_for(plain, list, "2027"), stderr }
}

test "a report ends with all three warnings, and a draw has none in its output" with scenarios {
  list = """
    name,size,last_year
    Alba,2,1.150
    Brisa,3,1.210
    Coral,5,1.340
    Duna,80,9.020
    Estrela,85,9.100
    Farol,175,9.270

    """

  report = """
    Surveying 2 of 6 lodgings. Last year's total was 31.09.

    Old design: equal bands, proportional samples
    Band  Sizes     Lodgings  Sample
       1  up to 5          3       1
       2  6 to 175         3       1
    Standard error: 0.3929 (1.26% of the total)

    New design: bands and samples chosen together
    Band  Sizes     Lodgings  Sample
       1  up to 5          3       1
       2  6 to 175         3       1
    Standard error: 0.3929 (1.26% of the total)

    The search found nothing better, so the old design stands.

    """

  drawn = """
    name,size,last_year,draw_band,draw_rank,draw_status,draw_weight
    Brisa,3,1.210,1,1,survey,3.000000
    Coral,5,1.340,1,2,reserve,
    Alba,2,1.150,1,3,reserve,
    Duna,80,9.020,2,1,survey,3.000000
    Estrela,85,9.100,2,2,reserve,
    Farol,175,9.270,2,3,reserve,

    """

  warnings = points_warning + totals_warning(175) + minimum_warning
  stderr = as_stderr(warnings)
  expect run_on(list, "--budget 2 --bands 2 --min-sample 2")
    == CommandResult { stdout: report + warnings, stderr }
  expect run_on(list, "--budget 2 --bands 2 --min-sample 2 --draw 2027")
    == CommandResult { stdout: drawn, stderr }
}

test "a list that's refused gets no warnings" with scenarios {
  expect run_on("{eight_with_points}\nAlba,1106,292.060", "--budget 4 --draw 2027")
    == refusal(`line 2 and line 10 both have the name "Alba"`)
}
