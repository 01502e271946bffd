fn totals_among(sizes: [Int]) -> Size? {
  size_of_totals(sizes.map(size => Lodging { size, figure: 1.0 }))
}

test totals_among {
  [1, 2, 3]       => 3
  [2, 0, 1, 1]    => 2
  [1, 2, 4]       => none
  [1, 2, 2]       => none
  [1, 2, 3, 3, 9] => 9
  [1, 2, 3, 4]    => none
  [5, 5]          => none
  [5, 0, 5, 0]    => none
  [0, 0, 0]       => none
  []              => none
}

// In 64 bits, these would wrap around to twice the largest.
test "sizes that add up to more than an Int holds aren't taken for totals" {
  expect totals_among(List.filled(258, 1 << 56)) is none
}

test "an early stop is first in a report, and only a draw sends it to standard error" {
  others: List<Warning> = [:thousands_points, :row_of_totals(9), :missed_minimum]
  warnings = others + [:stopped_early]
  expect for_report(warnings) == [Warning.stopped_early] + others
  expect for_stderr(warnings, is_draw: false) == others
  expect for_stderr(warnings, is_draw: true) == warnings
}
