// What a report shows.
import server/scenarios { CommandResult }
import ../samples { SmallCase }
import ./lists { csv_of, guesthouses_and_resorts, rows_of, six }
import ./messages { as_stderr, warnings_for_sizes }
import ./printed
import ./tool { run_on }

test "both designs are printed with their errors" with scenarios {
  expected = """
    Surveying 4 of 8 lodgings. Last year's total was 82,820.

    Old design: equal bands, proportional samples
    Band  Sizes     Lodgings  Sample
       1  up to 6          4       2
       2  7 to 450         4       2
    Standard error: 56,979 (68.80% of the total)

    New design: bands and samples chosen together
    Band  Sizes      Lodgings  Sample
       1  up to 10          5       1
       2  11 to 450         3       3  all
    Standard error: 719.4 (0.87% of the total)

    The new design's error is 98.74% lower.

    """

  expect run_on(guesthouses_and_resorts, "--budget 4 --bands 2")
    == CommandResult { stdout: expected }
}

test "takings in millions give the same designs, with errors in millions" with scenarios {
  millions = """
    size,takings
    2,0.0001
    2,0.00012
    4,0.0002
    6,0.00026
    10,0.0005
    12,0.00064
    200,0.02
    450,0.061
    """

  expected = run_on(guesthouses_and_resorts, "--budget 4 --bands 2").stdout
    .replace("82,820", "0.08282")
    .replace("56,979", "0.05698")
    .replace("719.4", "0.0007194")
  expect run_on(millions, "--budget 4 --bands 2 --figure-column takings")
    == CommandResult { stdout: expected }
}

// Added up in the second order, these come to just under 1,000.5.
test "the order of the list doesn't change how the total is rounded" with scenarios {
  one = "size,last_year\n1,0.01\n2,0.06\n3,1000.43\n"
  other = "size,last_year\n3,1000.43\n2,0.06\n1,0.01\n"
  report = run_on(one, "--budget 2")
  expect report.stdout.starts_with("Surveying 2 of 3 lodgings. Last year's total was 1,001.\n")
  expect run_on(other, "--budget 2") == report
}

test "any report is true of its list, and the same in reverse" (case: SmallCase) with scenarios {
  request = case.survey()
  options = "--budget {request.budget} --bands {request.max_bands}"
  rows = rows_of(request)
  outcome = run_on(csv_of(rows), options)
  expect outcome.exit_code == 0
  expect outcome.stderr == as_stderr(warnings_for_sizes(request.sizes()))
  printed.expect_report(outcome.stdout, outcome.stderr, request)
  expect run_on(csv_of(rows.reversed()), options) == outcome
}

test "there are four bands unless another number is asked for" with scenarios {
  expect run_on(guesthouses_and_resorts, "--budget 5")
    == run_on(guesthouses_and_resorts, "--budget 5 --bands 4")
}

test "if everyone is surveyed, there's no error and nothing to improve" with scenarios {
  expect run_on(guesthouses_and_resorts, "--budget 8").stdout.ends_with(
    "Standard error: 0 (0.00% of the total)\n\n"
      + "The search found nothing better, so the old design stands.\n"
  )
}

test "a budget for the whole list keeps the old bands, each surveyed in full" with scenarios {
  expected = """
    Surveying 6 of 6 lodgings. Last year's total was 14,670.

    Old design: equal bands, proportional samples
    Band  Sizes     Lodgings  Sample
       1  up to 4          2       2  all
       2  5 to 9           2       2  all
       3  10 to 40         2       2  all
    Standard error: 0 (0.00% of the total)

    New design: bands and samples chosen together
    Band  Sizes     Lodgings  Sample
       1  up to 4          2       2  all
       2  5 to 9           2       2  all
       3  10 to 40         2       2  all
    Standard error: 0 (0.00% of the total)

    The search found nothing better, so the old design stands.

    """

  expect run_on(six, "--budget 6 --bands 3") == CommandResult { stdout: expected }
}

test "figures that are all 0 give an error with no share of the total" with scenarios {
  list = "name,size,last_year\nAlba,0,0\nBrisa,4,0\nCoral,4,0\nDuna,9,0\n"
  expected = """
    Surveying 2 of 4 lodgings. Last year's total was 0.

    Old design: equal bands, proportional samples
    Band  Sizes    Lodgings  Sample
       1  up to 4         3       1
       2  5 to 9          1       1  all
    Standard error: 0

    New design: bands and samples chosen together
    Band  Sizes    Lodgings  Sample
       1  up to 4         3       1
       2  5 to 9          1       1  all
    Standard error: 0

    The search found nothing better, so the old design stands.

    """

  expect run_on(list, "--budget 2 --bands 2") == CommandResult { stdout: expected }
}

test "a budget below the number of bands gives fewer bands" with scenarios {
  expect run_on(guesthouses_and_resorts, "--budget 2 --bands 9223372036854775807")
    == run_on(guesthouses_and_resorts, "--budget 2 --bands 2")
}
