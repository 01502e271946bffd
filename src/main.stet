// size-bands FILE --budget N [--bands N] [--size-column NAME] [--figure-column NAME]
//   [--fill-blanks]
import cli
import glue
import io
import system
import ./comparison { Comparison }
import ./design
import ./lodgings { Columns }
import ./report
import ./survey { Count, Survey }

// Chooses size bands and sample counts for a hotel survey, from a CSV list of lodgings.
data Options {
  file: cli.File,
  budget: Count,                      // how many lodgings can be surveyed
  bands: Count = 4,                   // the most bands to use
  size_column: Text = "size",         // the column that has each lodging's size
  figure_column: Text = "last_year",  // the column that has last year's figure
  fill_blanks: Bool,                  // estimate each blank figure from the lodging's size
}

Options is cli.Cli {
  file as "FILE", size_column as "--size-column NAME", figure_column as "--figure-column NAME"
}

// The ways that a run can fail. Each one holds the message for the user.
type Failure = bad_input(Text) | no_design(Text) | write_failed(Text)

// The survey has every lodging that was parsed from the user's file, and the user's limits.
spec fn is_requested(request: Survey, options: Options) -> Bool {
  is_the_list = any io.read(path, _) returned bytes {
    path == options.file.path() and any lodgings.parse(text, columns, fill) returned listed {
      text == bytes.utf8_lossy()
        and columns.size == options.size_column
        and columns.figure == options.figure_column
        and fill == options.fill_blanks
        and identical(request.lodgings, listed)
    }
  }

  is_the_list
    and request.budget == options.budget
    and request.max_bands == min(options.bands, options.budget)
}

// Apart from the help, all that's ever printed is the report on the survey that was asked for.
claim never uses Stdout except [io.write_stdout, cli.read, cli.report]

claim before io.write_stdout(output) {
  any cli.read<Options>(_, _, _, _, _) returned options {
    any Comparison.of(request, _) returned designs {
      is_requested(request, options) and output == report.text(request, designs).bytes
    }
  }
}

fn read_survey(options: Options) -> Survey {
  bytes = io.read(options.file.path()) catch e { fail Failure.bad_input("{e}") }

  // A spreadsheet may save names in another encoding. That does no harm, as only numbers are read.
  text = bytes.utf8_lossy()
  columns = Columns { size: options.size_column, figure: options.figure_column }
  listed = lodgings.parse(text, columns, options.fill_blanks) catch e {
    fail Failure.bad_input(e.message())
  }

  count = listed.size

  Survey.of(listed, options.budget, options.bands) else fail Failure.bad_input(
    "the budget is {options.budget}, but the list has {count.with_noun("lodging", "lodgings")}"
  )
}

fn run(options: Options) {
  request = read_survey(options)
  designs = Comparison.of(request) catch e {
    fail Failure.no_design(match e {
      glue.LibraryError(error) => "the Python module failed: {error.message}"
      design.BrokenRule(_) => "a design broke the survey's rules, so none is shown"
    })
  }

  io.write_stdout(report.text(request, designs)) catch e {
    fail Failure.write_failed("the output is incomplete: {e}")
  }
}

// Prints the message on standard error, with any control characters escaped, and returns the code.
fn report_error(exit_code: u8, message: Str) -> u8 {
  io.report(exit_code, "size-bands: {system.unquoted_line(message)}")
}

fn main() -> u8 {
  // Unless it only showed the help, a run that exits with 0 has written its report.
  claim if result == 0 { cli.read<Options> failed _ or io.write_stdout returned _ }

  options = cli.read<Options>("size-bands") catch e { return cli.report(e) }
  run(options) catch failure {
    return match failure {
      :no_design(message) => report_error(1, message)
      :bad_input(message) => report_error(2, message)
      :write_failed(message) => report_error(3, message)
    }
  }

  0
}
