// An easier problem than the survey's: there's no budget, but each sample has a price, and a plan
// costs its variance plus the price of its samples. Each band can then choose its own sample, so
// dynamic programming over the boundaries alone finds the cheapest plan.
//
// A group is all the lodgings of one size, and a band is a run of groups.
import ./spread { Spread }

// `ends` has the position just past each band's last group. The other fields are totals.
pub data Plan { ends: List<Size> = [], samples: Int = 0, variance: F64 = 0.0 }

pub fn Plan.with_band(take self, end: Size, band: Spread, sample: Int) -> Plan {
  Plan {
    ends: @ends + [end],
    samples: @samples + sample,
    variance: @variance + band.variance(sample),
  }
}

pub fn Plan.cost(self, price: F64) -> F64 { @variance + price * F64(@samples) }

// `least[start][band_count]` is the least cost of the groups from `start` on, in at most that many
// bands that all meet the minimum.
pub type Costs {
  pub readonly price: F64,
  pub readonly max_bands: Size,
  pub readonly min_sample: Int,
  least: List<List<F64>>,
}

pub fn Costs.at_price(groups: [Spread], max_bands: Size, min_sample: Int, price: F64) -> Costs {
  var least = List.filled(groups.size + 1, List.filled(max_bands + 1, 0.0))
  for start in reverse 0..groups.size {
    var row = List.filled(max_bands + 1, F64.infinity()), band = Spread {}
    for end in start + 1..=groups.size {
      band.add(groups[end - 1])
      lower_each(
        edit row[1..],
        band.cost(band.cheapest_sample(price, min_sample), price),
        least[end][..max_bands],
      )
    }

    least[start] = row
  }

  Costs { price, max_bands, min_sample, least }
}

// Lowers each cost to that of one band followed by the rest, where that's cheaper.
fn lower_each(edit costs: [F64], first_band: F64, rest: [F64]) {
  require costs.size == rest.size

  for at in 0..costs.size {
    cost = first_band + rest[at]
    costs[at] = if cost < costs[at] { cost } else { costs[at] }
  }
}

pub fn Costs.of_rest(self, start: Size, band_count: Size) -> F64 { @least[start][band_count] }

pub fn Costs.cheapest_plan(self, groups: [Spread]) -> Plan {
  var plan = Plan {}, start = 0
  while start < groups.size {
    bands_after = @max_bands - plan.ends.size - 1
    var band = Spread {}, best = (start, band), best_cost = F64.infinity()
    for end in start + 1..=groups.size {
      band.add(groups[end - 1])
      cost =
        band.cost(band.cheapest_sample(@price, @min_sample), @price) + @of_rest(end, bands_after)

      // A tie goes to the longer band, so that a band isn't split for nothing.
      if cost <= best_cost { (best, best_cost) = ((end, band), cost) }
    }

    (end, chosen) = best
    plan = plan.with_band(end, chosen, chosen.cheapest_sample(@price, @min_sample))
    start = end
  }

  plan
}
