// These tests call the real Python module.
import ./samples { Unit }

fn quotas(pairs: [(Size, Size)]) -> List<Quota> {
  pairs.map(((largest, sample)) => Quota { largest, sample })
}

test "the bands are equally numerous, whatever the order of the list" {
  expect Legacy.equal_design([6, 1, 5, 2, 4, 3], 3, 3) == quotas([(2, 1), (4, 1), (6, 1)])
}

test "a cut moves to the nearer end of a run of equal sizes" {
  expect Legacy.equal_design([1, 2, 2, 2, 3, 4], 2, 3) == quotas([(2, 2), (4, 1)])
  expect Legacy.equal_design([1, 2, 3, 3, 3, 4], 2, 3) == quotas([(2, 1), (4, 2)])
  expect Legacy.equal_design([1, 2, 2, 3], 2, 2) == quotas([(2, 1), (3, 1)])
  expect Legacy.equal_design([7, 7, 7, 7], 3, 3) == quotas([(7, 3)])
}

test "a spare sample goes to the band with the largest remainder" {
  // The exact shares are 1.6 and 2.4.
  expect Legacy.equal_design([1, 1, 2, 2, 2], 2, 4) == quotas([(1, 2), (2, 2)])
}

test "a band whose share is below one still gets a sample" {
  // The exact shares are 0.3, 2.4 and 0.3.
  expect Legacy.equal_design([1, 5, 5, 5, 5, 5, 5, 5, 5, 9], 3, 3)
    == quotas([(1, 1), (5, 1), (9, 1)])
}

// This uses no formula for the error. It draws every sample that the design allows.
test "the error is the spread of the estimate over all possible samples" {
  unit = each(Unit.all)
  small = [10, 14, 31].map(amount => unit.figure(amount))
  large = [200, 260, 410, 900].map(amount => unit.figure(amount))
  var squared_misses = List<F64>()
  for one in small {
    for i in 0..4 {
      for j in 0..i {
        estimate = 3.0 * one + 2.0 * (large[i] + large[j])
        squared_misses.push((estimate - unit.figure(1825)).powi(2))
      }
    }
  }

  expected = (squared_misses.sum() / F64(squared_misses.size)).sqrt()
  figures = [10, 200, 14, 260, 31, 410, 900].map(amount => unit.figure(amount))
  error = Legacy.standard_error([1, 4, 2, 5, 3, 6, 7], figures, quotas([(3, 1), (7, 2)]))
  expect (error - expected).abs() < 1e-9 / unit.divisor
}

test "a band adds no error if it's surveyed in full, or its figures are all the same" {
  figures = [0.1, 0.1, 0.1, 50.0, 90.0, 7000.0]
  expect Legacy.standard_error([1, 1, 1, 2, 3, 9], figures, quotas([(1, 1), (3, 2), (9, 1)])) == 0.0
}
