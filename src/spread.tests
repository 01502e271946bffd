import ./legacy { Legacy, Quota }
import ./samples { Unit }

type Figures = List<u16> where 1 <= it.size <= 6

fn spread_of(figures: [F64]) -> Spread {
  var spread = Spread {}
  for figure in figures { spread.add(Spread.of(figure)) }
  spread
}

fn floats(figures: [u16], unit: Unit = :ones) -> List<F64> {
  figures.map(amount => unit.figure(amount))
}

test "merged bands have the Python module's variance" (first: Figures, second: Figures, pick: u8) {
  unit = each(Unit.all)
  var merged = spread_of(floats(first, unit))
  merged.add(spread_of(floats(second, unit)))
  figures = floats(first + second, unit)
  sample = 1 + Int(pick) % figures.size

  error = Legacy.standard_error(figures.map(_ => 1), figures, [Quota { largest: 1, sample }])
  expect (merged.variance(sample).sqrt() - error).abs() <= 1e-12 * error
}

test "a small spread among large figures isn't lost" {
  expect spread_of([1e14 + 1.0, 1e14 + 2.0, 1e14 + 3.0]).variance(1) == 6.0

  // The mean of the last three isn't a float.
  base = each(65534.0, 1e14)
  var merged = spread_of([base + 1.0])
  merged.add(spread_of([base, base, base + 1.0]))
  expect (merged.variance(1) - 4.0).abs() <= 1e-14
}

test "no other sample costs less" (figures: Figures, root: u16) {
  band = spread_of(floats(figures))
  price = F64(root).powi(2)
  min_sample = each(1, 2, 4)
  cheapest = band.cheapest_sample(price, min_sample)
  fewest = min(min_sample, figures.size)
  expect fewest <= cheapest <= figures.size
  for sample in fewest..=figures.size {
    expect band.cost(cheapest, price) <= band.cost(sample, price) * (1.0 + 1e-12)
  }
}

test "a varied band is surveyed in full before a steady one gets more" {
  bands = [spread_of([10.0, 11.0, 12.0, 13.0]), spread_of([900.0, 5000.0, 20000.0])]
  expect allocate(bands, 4, 1) == [1, 3]
  expect allocate(bands, 5, 1) == [2, 3]
}

test "each band gets the minimum first, or all of its members if they're fewer" {
  bands = [
    spread_of([5.0, 5.0]),
    spread_of([8.0, 8.0, 8.0, 8.0]),
    spread_of([1.0, 90.0, 300.0, 700.0]),
  ]
  expect least_budget(bands, 3) == 8
  expect allocate(bands, 8, 3) == [2, 3, 3]
  expect allocate(bands, 9, 3) == [2, 3, 4]
}

test "the whole budget is spent, even if it gains nothing" {
  expect allocate([spread_of([5.0, 5.0]), spread_of([8.0, 8.0, 8.0])], 4, 1) == [2, 2]
}

test "no other counts give less variance" (a: Figures, b: Figures, c: Figures, pick: u8) {
  bands = [spread_of(floats(a)), spread_of(floats(b)), spread_of(floats(c))]
  budget = 3 + Int(pick) % (a.size + b.size + c.size - 2)
  samples = allocate(bands, budget, 1)
  found = total_variance(bands, samples)
  for i in 1..=a.size {
    for j in 1..=b.size {
      k = budget - i - j
      if 1 <= k <= c.size {
        expect found <= total_variance(bands, [i, j, k]) * (1.0 + 1e-12)
      }
    }
  }
}

fn total_variance(bands: [Spread], samples: [Int]) -> F64 {
  List.filled_by(bands.size, at => bands[at].variance(samples[at])).sum()
}
