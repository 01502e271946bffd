import ./legacy { Legacy, Quota }
import ./samples { Unit, survey_of, with_minimum }

fn skewed(unit: Unit = :ones) -> Survey {
  survey_of([(1, 10), (2, 11), (3, 12), (90, 5000)], 2, 2, unit)
}

test "the search's design is chosen if its error is less" {
  comparison = Comparison.of(skewed(each(Unit.all)))
  expect comparison.old_design.bands.map(band => band.members) == [2, 2]
  expect comparison.new_design.bands.map(band => band.members) == [3, 1]
}

test "the old design is kept unless Python finds the search's better" {
  Legacy.standard_error.answer_next(5.0)
  Legacy.standard_error.answer_next(each(5.0, 5.1))
  comparison = Comparison.of(skewed())
  expect comparison.new_design.bands == comparison.old_design.bands
  expect comparison.new_design.error == 5.0
}

// The old design has two bands of four, with two samples in each.
fn two_pairs_of_samples(min_sample: Int) -> Survey {
  rows = [(1, 10), (2, 11), (3, 12), (4, 13), (5, 14), (6, 15), (7, 16), (90, 5000)]
  with_minimum(survey_of(rows, 4, 2), min_sample)
}

fn new_samples(min_sample: Int, old_error: F64, found_error: F64) -> List<Int> {
  Legacy.standard_error.answer_next(old_error)
  Legacy.standard_error.answer_next(found_error)
  Comparison.of(two_pairs_of_samples(min_sample)).new_design.bands.map(band => Int(band.sample))
}

test "the old design wins a tie only if it meets the minimum" {
  expect new_samples(2, 5.0, 5.0) == [2, 2]
  expect new_samples(3, 5.0, 5.0) == [3, 1]
}

test "the minimum never makes the new design worse than the old one" {
  expect new_samples(3, 5.0, 4.9) == [3, 1]
  expect new_samples(3, 5.0, 5.1) == [2, 2]
}

test "an old design that breaks a rule isn't compared" {
  Legacy.equal_design.answer_next([Quota { largest: 90, sample: 3 }])
  expect Comparison.of(skewed()) fails design.BrokenRule {}
}
