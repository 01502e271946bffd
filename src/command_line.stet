// Reads the options, and makes every check on them that doesn't need the list.
import cli
import ./survey { Count }

// Chooses size bands and sample counts for a hotel survey, from a CSV list of lodgings.
pub data Options {
  file: cli.File,
  budget: Count,                      // how many lodgings can be surveyed
  bands: Count = 4,                   // the most bands to use
  min_sample: Count = 1,              // the fewest to survey in a new band, or all that it has
  size_column: Text = "size",         // the column that has each lodging's size
  figure_column: Text = "last_year",  // the column that has last year's figure
  fill_blanks: Bool,                  // estimate each blank figure from the lodging's size
  draw: cli.AnyText?,                 // print the list with this year's sample, not the report
  id_column: Text = "name",           // the column that has each lodging's name, for a draw
}

pub Options is cli.Cli {
  file as "FILE",
  size_column as "--size-column NAME",
  figure_column as "--figure-column NAME",
  draw as "--draw SEED",
  id_column as "--id-column NAME"
}

pub type BadOption = empty_seed | forgotten_seed | minimum_over_budget(min_sample: Int, budget: Int)

pub fn BadOption.message(self) -> Text {
  match self {
    :empty_seed => "--draw needs a seed that isn't empty"
    :forgotten_seed => "--draw needs a seed after it, and a seed can't begin with two dashes"
    :minimum_over_budget(min_sample, budget) =>
      "--min-sample is {min_sample}, but the budget is only {budget}"
  }
}

// cli takes whatever follows --draw for the seed, so a forgotten seed shows up in two ways.
// `--draw --fill-blanks` parses, with an option's name for its seed. `--draw --bands 3` doesn't,
// and cli would blame the 3 that's left over.
pub fn read_options() -> Options {
  options = cli.read<Options>("size-bands") catch e {
    if has_option_after_draw(Env.args()) { fail BadOption.forgotten_seed }
    fail e
  }

  if options.draw is some(seed) {
    if seed.text().is_empty() { fail BadOption.empty_seed }
    if looks_like_option(seed.text()) { fail BadOption.forgotten_seed }
  }

  if options.min_sample > options.budget {
    fail BadOption.minimum_over_budget(options.min_sample, options.budget)
  }

  options
}

fn has_option_after_draw(words: [Setting]) -> Bool {
  any at in 1..words.size { words[at - 1] == "--draw" and looks_like_option(words[at]) }
}

fn looks_like_option(word: Str) -> Bool { word.starts_with("--") }
