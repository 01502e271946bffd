import ./samples { regular_survey, survey_of, with_minimum }

test amount {
  0.0         => "0"
  0.000123456 => "0.0001235"
  12.3456     => "12.35"
  999.94      => "999.9"
  1234567.8   => "1,234,568"
}

test "the smallest figure can be printed" { expect amount(5e-324) == "5e-324" }

test error_line {
  25.0, 2000.0 => "Standard error: 25.00 (1.25% of the total)"
  0.0, 0.0     => "Standard error: 0"
}

test size_range {
  Band { smallest: 0, largest: 8, members: 2, sample: 1 }    => "up to 8"
  Band { smallest: 9, largest: 9, members: 2, sample: 1 }    => "9"
  Band { smallest: 9, largest: 1200, members: 2, sample: 1 } => "9 to 1,200"
}

test "the old design isn't said to stand if it lost a tie, even with no error" {
  survey = survey_of([(1, 7), (2, 7), (3, 7), (4, 7)], 2, 2)
  expect verdict(Comparison.of(survey)).ends_with("the old design stands.\n")
  expect verdict(Comparison.of(with_minimum(survey, 2)))
    == "The new design's error is 0.00% lower.\n"
}

fn text_with(list_warnings: [Warning], survey: Survey, designs: Comparison) -> Text {
  warnings = list_warnings + warning.about_designs(designs, survey.min_sample)
  text(survey, designs, warning.for_report(warnings))
}

test "the report says if the search stopped early" {
  survey = regular_survey()
  stopped = Comparison.of(survey, max_steps: 0)
  expect text_with([], survey, stopped).ends_with("a better one may exist.\n")
  expect text_with([:thousands_points], survey, stopped)
    .ends_with("a better one may exist.\n{Warning.thousands_points.message()}\n")
  expect text_with([], survey, Comparison.of(survey)).ends_with("% lower.\n")
}
