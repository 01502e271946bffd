// Finishes the search. No price need make the cheapest plan spend exactly the budget, and then the
// best plan may be one that no price finds. This builds plans a band at a time, and drops each as
// soon as the priced costs show that it can't beat the best so far, which usually leaves very few.
import ./pricing { Costs, Plan }
import ./spread { Spread }

// A plan has to be better by this share of the variance, so that rounding can't keep a host of tied
// plans alive.
pub const tolerance = 1e-10

// Trying a plan takes one step, and keeping it takes more. A plan that doesn't replace another is
// charged enough to bound the memory too.
const steps_to_replace = 20
const steps_to_add = 1000

pub data Outcome { plan: Plan, steps_left: Int }

// False if the steps ran out, so that a better plan may exist.
pub fn Outcome.is_complete(self) -> Bool { @steps_left >= 0 }

type Search {
  groups: [Spread],
  costs: read Costs,
  budget: Int,
  best: Plan,
  steps_left: Int,

  // For each position, the least variance of any plan that got there with each number of samples.
  reached: List<Map<Int, F64>>,
}

// Returns the plan with the least variance among those that are within the budget and meet the
// costs' minimum. `known` is one of those.
pub fn least_variance_plan(
  groups: [Spread],
  costs: Costs,
  budget: Int,
  take known: Plan,
  max_steps: Size,
) -> Outcome {
  reached = List.filled(groups.size, Map<Int, F64>())
  var search = Search { groups, costs, budget, best: known, steps_left: max_steps, reached }

  // The unfinished plans that end at each position. In each round, they all get one more band.
  var open = List.filled(groups.size, List<Plan>())
  open[0].push(Plan {})
  for bands_after in reverse 0..costs.max_bands {
    var next = List.filled(groups.size, Map<Int, Plan>())
    for start, plans in open {
      if not plans.is_empty() { search.extend(plans, start, bands_after, edit next) }
      if search.steps_left < 0 {
        return Outcome { plan: search.best, steps_left: search.steps_left }
      }
    }

    open = next.map(plans => worth_extending(plans.values(), costs.price))
  }

  Outcome { plan: search.best, steps_left: search.steps_left }
}

// Drops each plan that has more samples than another and no less variance, and puts the cheapest of
// the rest first.
fn worth_extending(take plans: List<Plan>, price: F64) -> List<Plan> {
  plans.sort_by(plan => plan.samples)
  var kept = List<Plan>()
  for plan in take plans {
    if kept.last() is some(last) and last.variance <= plan.variance { continue }
    kept.push(plan)
  }

  kept.sort_by(plan => plan.cost(price))
  kept
}

// A plan within the budget can only beat the best so far if it costs less than this.
fn Search.cost_limit(self) -> F64 {
  @best.variance * (1.0 - tolerance) + @costs.price * F64(@budget)
}

// Tries each band that begins at `start` after each of the plans, which come cheapest first.
fn Search.extend(
  edit self,
  plans: [Plan],
  start: Size,
  bands_after: Size,
  edit next: List<Map<Int, Plan>>,
) {
  price = @costs.price
  var band = Spread {}
  for end in start + 1..=@groups.size {
    band.add(@groups[end - 1])
    rest = @costs.of_rest(end, bands_after)
    for plan in plans {
      limit = @cost_limit() - plan.cost(price) - rest
      (fewest, most) = band.samples_costing_under(limit, price, @costs.min_sample) else break
      @steps_left -= most - fewest + 1
      if @steps_left < 0 { return }
      for sample in fewest..=min(most, @budget - plan.samples) {
        @offer(plan, end, band, sample, edit next)
      }
    }
  }
}

// Keeps the plan with this band added, unless one as good has got to the same point. Earlier rounds
// count too, since their plans have more bands to spare.
fn Search.offer(
  edit self,
  plan: Plan,
  end: Size,
  band: Spread,
  sample: Int,
  edit next: List<Map<Int, Plan>>,
) {
  samples = plan.samples + sample
  variance = plan.variance + band.variance(sample)
  if end == @groups.size {
    if variance < @best.variance { @best = plan.with_band(end, band, sample) }
    return
  }

  edit least = @reached[end].get_or_insert(samples, F64.infinity())
  if variance < least {
    @steps_left -= if least.is_finite() { steps_to_replace } else { steps_to_add }
    least = variance
    next[end][samples] = plan.with_band(end, band, sample)
  }
}
