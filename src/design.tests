import ./samples { SmallCase, survey_of }

fn five_lodgings() -> Survey {
  survey_of([(9, 50), (2, 10), (2, 14), (5, 20), (40, 900)], 3, 2)
}

fn design_from(pairs: [(Size, Size)]) -> Design {
  Design.of(five_lodgings(), pairs.map(((largest, sample)) => Quota { largest, sample }))
}

test "a design has its bands' members and the module's error" {
  design = design_from([(2, 1), (40, 2)])
  expect design.bands == [
    Band { smallest: 0, largest: 2, members: 2, sample: 1 },
    Band { smallest: 3, largest: 40, members: 3, sample: 2 },
  ]

  // The bands add 2 * 1 * 8 / 1 and 3 * 1 * (748,900 / 3) / 2 to the variance.
  expect (design.error - F64(16 + 374_450).sqrt()).abs() < 1e-9
}

test "a design that leaves out a lodging is refused" {
  expect design_from([(2, 1), (39, 2)]) fails BrokenRule {}
  expect design_from([]) fails BrokenRule {}
}

test "bands that are out of order or empty are refused" {
  expect design_from([(40, 2), (2, 1)]) fails BrokenRule {}
  expect design_from([(40, 2), (50, 1)]) fails BrokenRule {}
}

test "counts that miss the budget are refused" {
  expect design_from([(2, 1), (40, each(1, 3))]) fails BrokenRule {}
}

test "a band with no sample, or more than it has, is refused" {
  expect design_from([(2, 0), (40, 3)]) fails BrokenRule {}
  expect design_from([(9, 1), (40, 2)]) fails BrokenRule {}
}

test "too many bands are refused" {
  expect design_from([(2, 1), (9, 1), (40, 1)]) fails BrokenRule {}
}

test "the old design passes the check for any survey" (case: SmallCase) {
  expect Design.equal_bands(case.survey()) succeeds
}
