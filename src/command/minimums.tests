// Holding the new design to a minimum, with --min-sample.
import server/scenarios { CommandResult }
import ../samples { SmallCase, with_minimum }
import ./lists { csv_of, rows_of, sixteen }
import ./messages { as_stderr, minimum_warning }
import ./printed
import ./tool { run_on }

const thirteen = """
  name,size,last_year
  Alba,3,610
  Brisa,3,540
  Coral,4,700
  Duna,5,820
  Estrela,5,760
  Farol,6,900
  Gaivota,18,150
  Horizonte,20,9400
  Ilha,40,7100
  Jardim,42,7500
  Lagoa,45,7350
  Mirante,48,7900
  Norte,50,8200
  """

test "the new design's bands are chosen to meet the minimum" with scenarios {
  expected = """
    Surveying 8 of 16 lodgings. Last year's total was 173,000.

    Old design: equal bands, proportional samples
    Band  Sizes      Lodgings  Sample
       1  up to 4           5       3
       2  5 to 9            3       1
       3  10 to 28          4       2
       4  29 to 420         4       2
    Standard error: 82,731 (47.82% of the total)

    New design: bands and samples chosen together
    Band  Sizes      Lodgings  Sample
       1  up to 9           8       2
       2  10 to 28          4       2
       3  29 to 420         4       4  all
    Standard error: 4,193 (2.42% of the total)

    The new design's error is 94.93% lower.

    """

  expect run_on(sixteen, "--budget 8 --min-sample 2") == CommandResult { stdout: expected }
}

test "a minimum of 1 allows one sample in a band, as no minimum does" with scenarios {
  expected = """
    Surveying 8 of 16 lodgings. Last year's total was 173,000.

    Old design: equal bands, proportional samples
    Band  Sizes      Lodgings  Sample
       1  up to 4           5       3
       2  5 to 9            3       1
       3  10 to 28          4       2
       4  29 to 420         4       2
    Standard error: 82,731 (47.82% of the total)

    New design: bands and samples chosen together
    Band  Sizes      Lodgings  Sample
       1  up to 4           5       1
       2  5 to 12           4       1
       3  13 to 20          2       1
       4  21 to 420         5       5  all
    Standard error: 1,996 (1.15% of the total)

    The new design's error is 97.59% lower.

    """

  expect run_on(sixteen, "--budget 8 --min-sample 1") == CommandResult { stdout: expected }
  expect run_on(sixteen, "--budget 8") == CommandResult { stdout: expected }
}

test "a band with fewer lodgings than the minimum is surveyed in full" with scenarios {
  expected = """
    Surveying 6 of 16 lodgings. Last year's total was 173,000.

    Old design: equal bands, proportional samples
    Band  Sizes      Lodgings  Sample
       1  up to 4           5       2
       2  5 to 9            3       1
       3  10 to 28          4       2
       4  29 to 420         4       1
    Standard error: 143,214 (82.78% of the total)

    New design: bands and samples chosen together
    Band  Sizes      Lodgings  Sample
       1  up to 60         14       4
       2  61 to 420         2       2  all
    Standard error: 22,860 (13.21% of the total)

    The new design's error is 84.04% lower.

    """

  expect run_on(sixteen, "--budget 6 --min-sample 4") == CommandResult { stdout: expected }
}

test "a band in the middle can be surveyed in full to meet the minimum" with scenarios {
  expected = """
    Surveying 8 of 13 lodgings. Last year's total was 51,930.

    Old design: equal bands, proportional samples
    Band  Sizes     Lodgings  Sample
       1  up to 4          3       2
       2  5 to 18          4       2
       3  19 to 42         3       2
       4  43 to 50         3       2
    Standard error: 1,739 (3.35% of the total)

    New design: bands and samples chosen together
    Band  Sizes     Lodgings  Sample
       1  up to 18         7       3
       2  19 to 20         1       1  all
       3  21 to 48         4       3
       4  49 to 50         1       1  all
    Standard error: 850.7 (1.64% of the total)

    The new design's error is 51.08% lower.

    """

  expect run_on(thirteen, "--budget 8 --min-sample 3") == CommandResult { stdout: expected }
}

test "a draw follows the design that meets the minimum" with scenarios {
  list = """
    name,size,last_year
    Alba,2,300
    Brisa,3,520
    Coral,3,
    Duna,5,840
    Estrela,6,1100
    Farol,10,2100
    Gaivota,12,
    Horizonte,14,2500
    Ilha,18,3900
    Jardim,90,17000
    Lagoa,200,46000
    """

  expected = """
    name,size,last_year,draw_band,draw_rank,draw_status,draw_weight
    Duna,5,840,1,1,survey,2.500000
    Brisa,3,520,1,2,survey,2.500000
    Estrela,6,1100,1,3,reserve,
    Coral,3,,1,4,reserve,
    Alba,2,300,1,5,reserve,
    Ilha,18,3900,2,1,survey,2.000000
    Horizonte,14,2500,2,2,survey,2.000000
    Farol,10,2100,2,3,reserve,
    Gaivota,12,,2,4,reserve,
    Jardim,90,17000,3,1,survey,1.000000
    Lagoa,200,46000,3,2,survey,1.000000

    """

  expect run_on(list, "--budget 6 --bands 3 --min-sample 2 --fill-blanks --draw 2027")
    == CommandResult { stdout: expected }
}

test "the minimum can be the whole budget" with scenarios {
  expected = """
    Surveying 4 of 13 lodgings. Last year's total was 51,930.

    Old design: equal bands, proportional samples
    Band  Sizes     Lodgings  Sample
       1  up to 50        13       4
    Standard error: 20,623 (39.71% of the total)

    New design: bands and samples chosen together
    Band  Sizes     Lodgings  Sample
       1  up to 50        13       4
    Standard error: 20,623 (39.71% of the total)

    The search found nothing better, so the old design stands.

    """

  expect run_on(thirteen, "--budget 4 --bands 1 --min-sample 4")
    == CommandResult { stdout: expected }
}

test "an old design that misses the minimum loses a tie, even with no error" with scenarios {
  list = "name,size,last_year\nAlba,2,700\nBrisa,3,700\nCoral,5,700\nDuna,8,700\n"
  expected = """
    Surveying 2 of 4 lodgings. Last year's total was 2,800.

    Old design: equal bands, proportional samples
    Band  Sizes    Lodgings  Sample
       1  up to 3         2       1
       2  4 to 8          2       1
    Standard error: 0 (0.00% of the total)

    New design: bands and samples chosen together
    Band  Sizes    Lodgings  Sample
       1  up to 8         4       2
    Standard error: 0 (0.00% of the total)

    The new design's error is 0.00% lower.

    """

  expect run_on(list, "--budget 2 --bands 2 --min-sample 2") == CommandResult { stdout: expected }
}

// Only one band could meet the minimum, and it would mix the guesthouses with the resorts.
test "an old design that beats all that meet the minimum stands, with a warning" with scenarios {
  list = "name,size,last_year\nA,2,100\nB,3,110\nC,4,120\nD,200,9000\nE,210,9010\nF,220,9020\n"
  (draw_option, last_line) = each(("", minimum_warning), ("--draw 2027", ""))
  expect run_on(list, "--budget 2").stdout.ends_with("so the old design stands.\n")
  expect run_on(list, "--budget 2 --min-sample 2 {draw_option}") == CommandResult {
    stdout: run_on(list, "--budget 2 {draw_option}").stdout + last_line,
    stderr: as_stderr(minimum_warning),
  }
}

test "a report says itself that a band is short of the minimum" with scenarios {
  list = """
    name,size,last_year
    L1a,1,100
    L1b,1,110
    L1c,1,120
    L2a,2,200
    L2b,2,210
    L2c,2,220
    L3a,3,300
    L3b,3,310
    L3c,3,320
    L4a,4,400
    L4b,4,410
    L4c,4,420
    """

  expected = """
    Surveying 4 of 12 lodgings. Last year's total was 3,120.

    Old design: equal bands, proportional samples
    Band  Sizes    Lodgings  Sample
       1  up to 1         3       1
       2  2               3       1
       3  3               3       1
       4  4               3       1
    Standard error: 48.99 (1.57% of the total)

    New design: bands and samples chosen together
    Band  Sizes    Lodgings  Sample
       1  up to 1         3       1
       2  2               3       1
       3  3               3       1
       4  4               3       1
    Standard error: 48.99 (1.57% of the total)

    The search found nothing better, so the old design stands.

    """

  expect run_on(list, "--budget 4 --bands 4 --min-sample 2")
    == CommandResult { stdout: expected + minimum_warning, stderr: as_stderr(minimum_warning) }

  sixty = csv_of(List.filled_by(60, at => (at + 1, "{200 * (at + 1)}")))
  expect run_on(sixty, "--budget 7 --min-sample 2").stdout.ends_with(minimum_warning)
}

test "any minimum gives a true report, the same old design and a draw to match" (case: SmallCase)
    with scenarios {
  request = case.survey()
  list = csv_of(rows_of(request))
  usual_options = "--budget {request.budget} --bands {request.max_bands}"
  usual = run_on(list, usual_options)
  for min_sample in 1..=request.budget {
    options = "{usual_options} --min-sample {min_sample}"
    outcome = run_on(list, options)
    expect outcome.exit_code == 0
    printed.expect_report(outcome.stdout, outcome.stderr, with_minimum(request, min_sample))
    expect outcome.stdout.cut_text("New design").0 == usual.stdout.cut_text("New design").0
    if min_sample == 1 { expect outcome == usual }

    drawn = printed.draw_for(outcome.stdout, list, "2027")
    expect run_on(list, "{options} --draw 2027")
      == CommandResult { stdout: drawn, stderr: outcome.stderr }
  }
}
