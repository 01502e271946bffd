// size-bands FILE --budget N [--bands N] [--min-sample N] [--size-column NAME]
//   [--figure-column NAME] [--fill-blanks] [--draw SEED] [--id-column NAME]
import cli
import glue
import io
import system
import ./blanks { BlankError }
import ./columns { ColumnError, Columns }
import ./command_line { BadOption, Options }
import ./comparison { Comparison }
import ./design { all_meet_minimum }
import ./draw
import ./listing { Listing }
import ./lodgings { Lodging }
import ./report
import ./roster { NameError, Roster }
import ./rows { RowError }
import ./survey { Survey }
import ./warning { Warning }

// The ways that a run can fail. Each one holds the message for the user.
type Failure = bad_input(Text) | no_design(Text) | write_failed(Text)

// What goes to standard output.
type Output = report | draw(roster: Roster, seed: List<u8>)

// The survey has every lodging that was parsed from the user's file, and the user's limits.
spec fn is_requested(request: Survey, options: Options) -> Bool {
  is_the_list = any io.read(path, _) returned bytes {
    path == options.file.path()
      and any Listing.parse(text, columns, fill) returned listing {
        text == bytes.utf8_lossy()
          and columns.size == options.size_column
          and columns.figure == options.figure_column
          and fill == options.fill_blanks
          and identical(request.lodgings, listing.lodgings)
      }
  }

  is_the_list
    and request.budget == options.budget
    and request.max_bands == min(options.bands, options.budget)
    and request.min_sample == options.min_sample
}

// The output is the draw on the new design, with this seed, of the names in the user's file.
spec fn is_draw(output: [u8], request: Survey, designs: Comparison, options: Options) -> Bool {
  any Roster.parse(bytes, id_column, listed) returned roster {
    is_the_list = any io.read(path, _) returned contents {
      path == options.file.path() and contents == bytes
    }

    is_the_list
      and id_column == options.id_column
      and identical(listed, request.lodgings)
      and any draw.picks(entries, bands, seed) returned drawn {
        entries == roster.entries
          and bands == designs.new_design.bands
          and options.draw is some(typed)
          and seed == system.raw_name_bytes(typed.text())
          and draw.is_true_to_design(drawn, entries, bands)
          and drawn.count(pick => pick.status is :survey(_)) == options.budget
          and output == draw.csv(roster, drawn)
      }
  }
}

spec fn was_printed(warning: Warning) -> Bool {
  io.print_error("size-bands: {warning.message()}") called
}

// Apart from the help, all that's ever printed is the report or the draw that was asked for.
claim never uses Stdout except [io.write_stdout, cli.read, cli.report]

claim before io.write_stdout(output) {
  any cli.read<Options>(_, _, _, _, _) returned options {
    any Comparison.of(request, _) returned designs {
      is_requested(request, options)
        and if options.draw is none {
          any Listing.parse(_, _, _) returned listing {
            warnings =
              warning.about_list(listing) + warning.about_designs(designs, request.min_sample)
            output == report.text(request, designs, warning.for_report(warnings)).bytes
          }
        } else {
          is_draw(output, request, designs, options)
        }
    }
  }
}

// No draw is made with a seed that could be an option's name.
claim before draw.picks(_, _, _) {
  any cli.read<Options>(_, _, _, _, _) returned options {
    options.draw is some(seed) and not seed.text().starts_with("--")
  }
}

// Every warning about the list has gone to standard error by then.
claim before io.write_stdout(_) {
  any Listing.parse(_, _, _) returned listing {
    every found in warning.about_list(listing) { was_printed(found) }
  }
}

// So has every warning about the designs, apart from a report's early stop.
claim before io.write_stdout(_) {
  any cli.read<Options>(_, _, _, _, _) returned options {
    any Comparison.of(request, _) returned designs {
      every found in warning.about_designs(designs, request.min_sample) {
        was_printed(found) or (found is :stopped_early and options.draw is none)
      }
    }
  }
}

// Nobody gets a band that's short of their minimum without being warned. A report may be saved and
// read by itself, so its own last line has that warning too.
claim before io.write_stdout(output) {
  any cli.read<Options>(_, _, _, _, _) returned options {
    any Comparison.of(_, _) returned designs {
      if not all_meet_minimum(designs.new_design.bands, options.min_sample) {
        was_printed(:missed_minimum)
          and if options.draw is none { output.ends_with("{Warning.missed_minimum.message()}\n") }
      }
    }
  }
}

fn read_listing(bytes: [u8], options: Options) -> Listing {
  // A spreadsheet may save the list in another encoding. Its numbers and separators are ASCII, so
  // they come through, and a draw reads its names and cells from the bytes themselves.
  text = bytes.utf8_lossy()
  columns = Columns { size: options.size_column, figure: options.figure_column }
  Listing.parse(text, columns, options.fill_blanks) catch e {
    fail Failure.bad_input(match e {
      ColumnError(error) => error.message()
      RowError(error) => error.message()
      BlankError(error) => error.message()
    })
  }
}

fn survey_for(take listed: List<Lodging>, options: Options) -> Survey {
  count = listed.size
  Survey.of(listed, options.budget, options.bands, options.min_sample) else fail Failure.bad_input(
    "the budget is {options.budget}, but the list has {count.with_noun("lodging", "lodgings")}"
  )
}

fn read_roster(bytes: [u8], options: Options, request: Survey) -> Roster {
  Roster.parse(bytes, options.id_column, request.lodgings) catch e {
    fail Failure.bad_input(match e {
      ColumnError(error) => error.message()
      NameError(error) => error.message()
    })
  }
}

fn compare(request: Survey) -> Comparison {
  Comparison.of(request) catch e {
    fail Failure.no_design(match e {
      glue.LibraryError(error) => "the Python module failed: {error.message}"
      design.BrokenRule(_) => "a design broke the survey's rules, so none is shown"
    })
  }
}

fn print_warnings(warnings: [Warning], is_draw: Bool) {
  claim every found in warnings {
    was_printed(found) or (found is :stopped_early and not is_draw)
  }

  for found in warning.for_stderr(warnings, is_draw) {
    io.print_error("size-bands: {found.message()}")
  }
}

fn write_output(output: [u8]) {
  io.write_stdout(output) catch e { fail Failure.write_failed("the output is incomplete: {e}") }
}

fn print_results(wanted: Output, request: Survey, designs: Comparison, list_warnings: [Warning]) {
  warnings = list_warnings + warning.about_designs(designs, request.min_sample)
  print_warnings(warnings, is_draw: wanted is not :report)
  match wanted {
    :report => write_output(report.text(request, designs, warning.for_report(warnings)))
    :draw(roster, seed) => {
      proof draw.design_can_be_drawn(roster.entries, designs.new_design.bands, request)
      write_output(draw.csv(roster, draw.picks(roster.entries, designs.new_design.bands, seed)))
    }
  }
}

fn run(options: Options) {
  bytes = io.read(options.file.path()) catch e { fail Failure.bad_input("{e}") }
  listing = read_listing(bytes, options)
  list_warnings = warning.about_list(listing)
  request = survey_for(take listing.lodgings, options)

  // A draw's names are checked first, since the search can be slow.
  wanted: Output = if options.draw is some(seed) {
    :draw(read_roster(bytes, options, request), system.raw_name_bytes(seed.text()))
  } else {
    :report
  }

  // This ties a draw to the file, for the claims above.
  prove if wanted is :draw(roster, _) {
    any Roster.parse(_, _, _) returned parsed { identical(parsed, roster) }
  }

  print_results(wanted, request, compare(request), list_warnings)
}

// Prints the message on standard error, with any control characters escaped, and returns the code.
fn report_error(exit_code: u8, message: Str) -> u8 {
  io.report(exit_code, "size-bands: {system.unquoted_line(message)}")
}

fn main() -> u8 {
  // Unless it only showed the help, a run that exits with 0 has written its report or its draw.
  claim if result == 0 { cli.read<Options> failed _ or io.write_stdout returned _ }

  // A refusal prints no part of either.
  claim if result == 2 { io.write_stdout never called }

  options = command_line.read_options() catch e {
    return match e {
      cli.Error(error) => cli.report(error)
      BadOption(error) => report_error(2, error.message())
    }
  }

  run(options) catch failure {
    return match failure {
      :no_design(message) => report_error(1, message)
      :bad_input(message) => report_error(2, message)
      :write_failed(message) => report_error(3, message)
    }
  }

  0
}
