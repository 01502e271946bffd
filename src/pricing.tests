type Groups = List<(u8, u8)> where 1 <= it.size <= 6

// Tries every first band, with every sample that meets the minimum.
fn least_cost(groups: [Spread], bands: Int, min_sample: Int, price: F64) -> F64 {
  if groups.is_empty() { return 0.0 }
  var least = F64.infinity(), band = Spread {}
  if bands == 0 { return least }
  for at, group in groups {
    band.add(group)
    rest = least_cost(groups[at + 1..], bands - 1, min_sample, price)
    for sample in 1..=band.members {
      if sample < min_sample and sample != band.members { continue }
      least = min(least, band.cost(sample, price) + rest)
    }
  }

  least
}

test "the cheapest plan costs no more than any other" (pairs: Groups, root: u8, pick: u8) {
  groups = pairs.map(((mean, squares)) => {
    Spread { members: 3, origin: F64(mean), squares: F64(squares) }
  })

  price = F64(root).powi(2)
  max_bands = 1 + Int(pick) % 4
  min_sample = each(1, 2, 4, 7)
  plan = Costs.at_price(groups, max_bands, min_sample, price).cheapest_plan(groups)
  expected = least_cost(groups, max_bands, min_sample, price)
  expect plan.ends.size <= max_bands and plan.ends.last() == groups.size
  expect (plan.cost(price) - expected).abs() <= 1e-12 * expected
}
