// These tests call the real Python module.
import random
import ./samples { Unit }

fn quotas(pairs: [(Size, Size)]) -> List<Quota> {
  pairs.map(((largest, sample)) => Quota { largest, sample })
}

test "the bands are equally numerous, whatever the order of the list" {
  expect Legacy.equal_design([6, 1, 5, 2, 4, 3], 3, 3) == quotas([(2, 1), (4, 1), (6, 1)])
}

test "a cut moves to the nearer end of a run of equal sizes" {
  expect Legacy.equal_design([1, 2, 2, 2, 3, 4], 2, 3) == quotas([(2, 2), (4, 1)])
  expect Legacy.equal_design([1, 2, 3, 3, 3, 4], 2, 3) == quotas([(2, 1), (4, 2)])
  expect Legacy.equal_design([1, 2, 2, 3], 2, 2) == quotas([(2, 1), (3, 1)])
  expect Legacy.equal_design([7, 7, 7, 7], 3, 3) == quotas([(7, 3)])
}

test "a spare sample goes to the band with the largest remainder" {
  // The exact shares are 1.6 and 2.4.
  expect Legacy.equal_design([1, 1, 2, 2, 2], 2, 4) == quotas([(1, 2), (2, 2)])
}

test "a band whose share is below one still gets a sample" {
  // The exact shares are 0.3, 2.4 and 0.3.
  expect Legacy.equal_design([1, 5, 5, 5, 5, 5, 5, 5, 5, 9], 3, 3)
    == quotas([(1, 1), (5, 1), (9, 1)])
}

// A list with `runs[size]` lodgings of each size.
fn sizes_in(runs: [Int]) -> List<Int> {
  List.filled_by(runs.size, size => List.filled(runs[size], size)).join([])
}

test "of two bands with equal shares, the smaller sizes gain or lose a sample first" {
  // The exact shares are 1.5 and 1.5.
  expect Legacy.equal_design([1, 1, 2, 2], 2, 3) == quotas([(1, 2), (2, 1)])

  // The exact shares are 2/3, 2, 2/3, 2/3 and 2, and raising three of them to 1 takes a sample.
  expect Legacy.equal_design(sizes_in([1, 3, 1, 1, 3]), 5, 6)
    == quotas([(0, 1), (1, 1), (2, 1), (3, 1), (4, 2)])
}

// Tries every place where the list can be cut, for each of the cuts that would make equal bands.
fn nearest_limits(sizes: [Int], bands: Int) -> List<Int> {
  places = [-1] + sizes.sorted()
  var limits = List<Int>()
  for cut in 1..=bands {
    nearest = places.min_by(limit => {
      below = sizes.count(size => size <= limit)
      ((below * bands - cut * sizes.size).abs(), -limit)
    })

    if nearest is some(limit) and limit != -1 { _ = limits.push_unique(limit) }
  }

  limits
}

// The squared distance of the counts from the exact shares, scaled to be a whole number.
fn distance(counts: [Int], members: [Int]) -> Int {
  misses =
    List.filled_by(counts.size, at => counts[at] * members.sum() - counts.sum() * members[at])
  misses.sum(miss => miss * miss)
}

fn expect_old_design(sizes: [Int], bands: Int, budget: Int) {
  design = Legacy.equal_design(sizes, bands, budget)
  limits = design.map(quota => Int(quota.largest))
  expect limits == nearest_limits(sizes, bands)

  var members = List.filled(limits.size, 0)
  for size in sizes { members[limits.count(limit => limit < size)] += 1 }
  counts = design.map(quota => Int(quota.sample))
  expect counts.sum() == budget

  // Moving a sample never brings the counts nearer to the exact shares.
  for giver, count in counts {
    expect 1 <= count <= members[giver]
    if count == 1 { continue }
    for taker in 0..counts.size {
      var moved = copy counts
      moved[giver] -= 1
      moved[taker] += 1
      expect distance(counts, members) <= distance(moved, members)
    }
  }
}

test "the old design has the nearest cuts and counts, for every list of up to 8" {
  var sizes: List<Int> = [0]
  for _ in 1..each(1..=8) { sizes.push(sizes[sizes.size - 1] + each(0, 1)) }
  for budget in 1..=sizes.size {
    for bands in 1..=budget { expect_old_design(sizes, bands, budget) }
  }
}

// Lone lodgings between long runs make bands whose share is below one sample.
test "the old design has the nearest cuts and counts, for longer lists in any order" (seed: u64) {
  var rng = random.new(seed)
  var sizes = sizes_in(List.filled_by(1 + rng.below(12), _ => 1 + rng.below(2) * rng.below(15)))
  rng.shuffle(edit sizes)
  bands = 1 + rng.below(min(sizes.size, 12))
  for budget in bands..=min(bands + 3, sizes.size) { expect_old_design(sizes, bands, budget) }
  expect_old_design(sizes, bands, bands + rng.below(sizes.size - bands + 1))
}

// This uses no formula for the error. It draws every sample that the design allows.
test "the error is the spread of the estimate over all possible samples" {
  unit = each(Unit.all)
  small = [10, 14, 31].map(amount => unit.figure(amount))
  large = [200, 260, 410, 900].map(amount => unit.figure(amount))
  var squared_misses = List<F64>()
  for one in small {
    for i in 0..4 {
      for j in 0..i {
        estimate = 3.0 * one + 2.0 * (large[i] + large[j])
        squared_misses.push((estimate - unit.figure(1825)).powi(2))
      }
    }
  }

  expected = (squared_misses.sum() / F64(squared_misses.size)).sqrt()
  figures = [10, 200, 14, 260, 31, 410, 900].map(amount => unit.figure(amount))
  error = Legacy.standard_error([1, 4, 2, 5, 3, 6, 7], figures, quotas([(3, 1), (7, 2)]))
  expect (error - expected).abs() < 1e-9 / unit.divisor
}

test "a band adds no error if it's surveyed in full, or its figures are all the same" {
  figures = [0.1, 0.1, 0.1, 50.0, 90.0, 7000.0]
  expect Legacy.standard_error([1, 1, 1, 2, 3, 9], figures, quotas([(1, 1), (3, 2), (9, 1)])) == 0.0
}
