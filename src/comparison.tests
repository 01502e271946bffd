import ./legacy { Legacy, Quota }
import ./samples { Unit, survey_of }

fn skewed(unit: Unit = :ones) -> Survey {
  survey_of([(1, 10), (2, 11), (3, 12), (90, 5000)], 2, 2, unit)
}

test "the search's design is chosen if its error is less" {
  comparison = Comparison.of(skewed(each(Unit.all)))
  expect comparison.old_design.bands.map(band => band.members) == [2, 2]
  expect comparison.new_design.bands.map(band => band.members) == [3, 1]
}

test "the old design is kept unless Python finds the search's better" {
  Legacy.standard_error.answer_next(5.0)
  Legacy.standard_error.answer_next(each(5.0, 5.1))
  comparison = Comparison.of(skewed())
  expect comparison.new_design.bands == comparison.old_design.bands
  expect comparison.new_design.error == 5.0
}

test "an old design that breaks a rule isn't compared" {
  Legacy.equal_design.answer_next([Quota { largest: 90, sample: 3 }])
  expect Comparison.of(skewed()) fails design.BrokenRule {}
}
