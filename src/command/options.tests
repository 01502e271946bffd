// Which options are accepted, and which are refused.
import server/scenarios
import ./lists { eight, guesthouses_and_resorts, six, sixteen }
import ./messages { forgotten_seed, refusal }
import ./tool { run_on }

test "a budget that can't be spent is refused" with scenarios {
  expect run_on(guesthouses_and_resorts, "--budget 9")
    == refusal("the budget is 9, but the list has 8 lodgings")
  expect run_on(six, "--budget 7") == refusal("the budget is 7, but the list has 6 lodgings")
  expect run_on("size,last_year\n", "--budget 1")
    == refusal("the budget is 1, but the list has 0 lodgings")
  expect run_on(guesthouses_and_resorts, "--budget 0").exit_code == 2
  expect run_on(guesthouses_and_resorts, "--budget 4 --bands 0").exit_code == 2
  expect run_on(guesthouses_and_resorts, "").exit_code == 2
}

test "a minimum that isn't a whole number from 1 to the budget is refused" with scenarios {
  minimum = each("9", "0", "-1", "2.5", "two", "''", "", "99999999999999999999")
  draw_option = each("", "--draw 2027")
  outcome = run_on(sixteen, "--budget 8 {draw_option} --min-sample {minimum}")
  expect outcome.exit_code == 2 and outcome.stdout == ""
  expect outcome.stderr.contains("--min-sample")
}

test "the help describes the minimum" with scenarios {
  expect run_on("", "--help").stdout.contains("--min-sample N")
}

test "a seed is any text that isn't empty and doesn't begin with two dashes" with scenarios {
  seed = each("-north", "-h", "-", " ", " --a", "a--")
  drawn = run_on(guesthouses_and_resorts, "--budget 4 --draw '{seed}'")
  expect drawn.stdout.starts_with("name,size,last_year,draw_band,")
  expect run_on(guesthouses_and_resorts, "--budget 4 --draw ''")
    == refusal("--draw needs a seed that isn't empty")
  expect run_on(guesthouses_and_resorts, "--budget 4 --draw --") == refusal(forgotten_seed)
  expect run_on(guesthouses_and_resorts, "--budget 4 --draw=--2027") == refusal(forgotten_seed)
}

test "an option isn't taken for a forgotten seed" with scenarios {
  expect run_on(eight, "--budget 4 --draw --fill-blanks") == refusal(forgotten_seed)
}

// The options come from the help, so that one which is added later is tried too.
test "a forgotten seed is refused by name, whichever option comes next" with scenarios {
  names = run_on("", "--help").stdout.words().filter(word => word.starts_with("--"))
  expect names.has("--budget") and names.has("--fill-blanks")
  for name in names {
    for next in ["{name}", "{name} 2", "{name}=2"] {
      expect run_on(eight, "--budget 4 --draw {next}") == refusal(forgotten_seed)
      expect run_on(eight, "--draw {next}") == refusal(forgotten_seed)
    }
  }
}

test "the seed is checked first, then the minimum, and only then the list" with scenarios {
  expect run_on("", "--budget 1 --min-sample 2 --draw ''")
    == refusal("--draw needs a seed that isn't empty")
  expect run_on("", "--budget 1 --min-sample 2 --draw --x") == refusal(forgotten_seed)
  expect run_on("", "--budget 1 --min-sample 2 --draw x")
    == refusal("--min-sample is 2, but the budget is only 1")
}
