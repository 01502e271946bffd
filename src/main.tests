// Runs that no list or option could bring about in a test: a Python module that goes wrong, output
// that's lost, and a search that stops early. The other tests of the command are in command/.
import server/scenarios { CommandResult, run_command, start_command }
import ./legacy { Legacy, Quota }
import ./samples { regular_survey }
import ./command/lists { guesthouses_and_resorts }
import ./command/messages { as_stderr, early_stop_warning, points_warning }
import ./command/tool { run_on, with_list }

// A search that runs out of steps takes main half a minute, so this gives it none.
fn run_with_short_search(wanted: Output, list_warnings: [Warning]) -> CommandResult {
  var outcome = CommandResult {}
  scenarios.run(
    () => {
      request = regular_survey()
      designs = Comparison.of(request, max_steps: 0) catch _ { return 1 }
      print_results(wanted, request, designs, list_warnings) catch _ { return 1 }
      0
    },
    autostart: false,
    scene: () => { outcome = run_command("") },
  )

  outcome
}

test "nothing is printed if a design breaks a rule" with scenarios {
  // This leaves out the largest resort.
  Legacy.equal_design.answer_next([Quota { largest: 200, sample: 4 }])
  message = "size-bands: a design broke the survey's rules, so none is shown\n"
  expect run_on(guesthouses_and_resorts, "--budget 4")
    == CommandResult { exit_code: 1, stderr: message }
}

test "nothing is printed if the Python module fails" with scenarios {
  // It's asked once for each design.
  if each(false, true) { Legacy.standard_error.answer_next(5.0) }
  Legacy.standard_error.answer_next(glue.LibraryError { message: "division by zero" })
  message = "size-bands: the Python module failed: division by zero\n"
  expect run_on(guesthouses_and_resorts, "--budget 4")
    == CommandResult { exit_code: 1, stderr: message }
}

test "a report or a draw that can't be written is a failure" with scenarios {
  draw_option = each("", "--draw 2027")
  with_list(guesthouses_and_resorts, () => {
    process = start_command("list.csv --budget 4 {draw_option}", has_piped_output: true)
    process.close_output()
    expect process.wait_for_exit(1s) == 3
    expect process.stderr().starts_with("size-bands: the output is incomplete: ")
  })
}

test "a draw warns on standard error if the search stopped early" with scenarios {
  entries = List.filled_by(60, at => roster.Entry { size: at, name: "{at}".bytes, cells: [] })
  wanted = Output.draw(Roster { headings: [], entries }, "2027".bytes)
  drawn = run_with_short_search(wanted, [])
  expect drawn.exit_code == 0 and drawn.stdout.lines().size == 61
  expect drawn.stderr == as_stderr(early_stop_warning)
  expect run_with_short_search(wanted, [:thousands_points]) == CommandResult {
    stdout: drawn.stdout,
    stderr: as_stderr(points_warning + early_stop_warning),
  }
}

test "a report's early stop follows its verdict, and doesn't go to standard error" with scenarios {
  outcome = run_with_short_search(:report, [:thousands_points])
  expect outcome.exit_code == 0 and outcome.stderr == as_stderr(points_warning)
  expect outcome.stdout.ends_with("the old design stands.\n" + early_stop_warning + points_warning)
}
