// Filling in blank figures, with --fill-blanks.
import server/scenarios { CommandResult }
import ./lists { guesthouses_and_resorts }
import ./messages { refusal }
import ./tool { run_on }

const with_new_lodgings = """
  name,size,last_year
  Reef Inn,12,2400
  Palm Cottages,4,700
  Dune Hotel,60,12700
  New Lodge,5,
  Mango Lodge,8,1500
  Heron Inn,16,2700
  New Hotel,50,\u{20}
  Coral Guesthouse,5,1000
  """

test "blanks are filled in on request, and both designs use them" with scenarios {
  expected = """
    Surveying 4 of 8 lodgings. Last year's total was 21,000.
    Filled in 2 blank figures from sizes, which makes the total 32,000.

    Old design: equal bands, proportional samples
    Band  Sizes     Lodgings  Sample
       1  up to 5          3       2
       2  6 to 12          2       1
       3  13 to 60         3       1
    Standard error: 12,706 (39.71% of the total)

    New design: bands and samples chosen together
    Band  Sizes     Lodgings  Sample
       1  up to 8          4       1
       2  9 to 16          2       1
       3  17 to 60         2       2  all
    Standard error: 1,187 (3.71% of the total)

    The new design's error is 90.65% lower.

    """

  expect run_on(with_new_lodgings, "--budget 4 --bands 3 --fill-blanks")
    == CommandResult { stdout: expected }
}

test "the report counts the blanks that were filled, if there were any" with scenarios {
  expect run_on("size,last_year\n3,90\n5,\n", "--budget 1 --fill-blanks").stdout.lines()[1]
    == "Filled in 1 blank figure from sizes, which makes the total 240.0."
  expect run_on(guesthouses_and_resorts, "--budget 4 --fill-blanks")
    == run_on(guesthouses_and_resorts, "--budget 4")
}

test "a blank that can't be filled is refused, with its line" with scenarios {
  camp = "name,size,last_year\nCamp,0,300\nNew Inn,12,\nNew Hotel,30,\n"
  expect run_on(camp, "--budget 2 --fill-blanks") == refusal(
    "line 3: the blank can't be filled in, as no lodging has both a figure and a size above 0"
  )

  huge = "size,last_year\n1,1e15\n2,\n"
  expect run_on(huge, "--budget 2 --fill-blanks")
    == refusal("line 3: the blank would be filled in with more than 10^15")
}

test "a draw includes new lodgings if they're filled in, and leaves them blank" with scenarios {
  expected = """
    name,size,last_year,draw_band,draw_rank,draw_status,draw_weight
    Coral Guesthouse,5,1000,1,1,survey,4.000000
    Mango Lodge,8,1500,1,2,reserve,
    New Lodge,5,,1,3,reserve,
    Palm Cottages,4,700,1,4,reserve,
    Heron Inn,16,2700,2,1,survey,2.000000
    Reef Inn,12,2400,2,2,reserve,
    Dune Hotel,60,12700,3,1,survey,1.000000
    New Hotel,50, ,3,2,survey,1.000000

    """

  expect run_on(with_new_lodgings, "--budget 4 --bands 3 --fill-blanks --draw spring")
    == CommandResult { stdout: expected }
  expect run_on(with_new_lodgings, "--budget 4 --bands 3 --draw spring") == refusal(
    `line 5: the figure "" isn't a number from 0 to 10^15. `
      + "To fill it in from the size, use --fill-blanks"
  )
}
