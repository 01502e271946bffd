// Chooses the bands and their sample counts together, for the least error that the minimum allows.
//
// It looks for the price of a sample at which the cheapest plan just spends the budget (a
// Lagrangian relaxation). That gives a plan that's nearly the best, and the bounds that exact.stet
// needs.
import ./exact { Outcome }
import ./legacy { Quota }
import ./lodgings { Lodging }
import ./pricing { Costs, Plan }
import ./spread { Spread, allocate, least_budget }
import ./survey { Survey }

// This is about half a minute's work, or more with many bands. Real lists need a tiny part of it,
// but a very regular one, such as figures in exact proportion to evenly spread sizes, can have
// hours' worth of nearly tied plans.
pub const default_steps = 5_000_000_000

// `is_complete` says that every other design was ruled out.
pub data Proposal { quotas: List<Quota>, is_complete: Bool }

pub fn propose(survey: Survey, max_steps: Size = default_steps) -> Proposal {
  propose_for_sorted(
    survey.sorted_lodgings(),
    survey.max_bands,
    survey.budget,
    survey.min_sample,
    max_steps,
  )
}

// The same lodgings in another order get the same proposal, even if the steps run out.
pub proof fn order_is_ignored(one: Survey, other: Survey, max_steps: Size) {
  require is_permutation(one.lodgings, other.lodgings)
  require one.budget == other.budget and one.max_bands == other.max_bands
  require one.min_sample == other.min_sample

  claim if propose(one, max_steps) returns first and propose(other, max_steps) returns second {
    first == second
  }

  prove identical(one.sorted_lodgings(), other.sorted_lodgings())
}

fn propose_for_sorted(
  lodgings: [Lodging],
  max_bands: Size,
  budget: Int,
  min_sample: Int,
  max_steps: Size,
) -> Proposal {
  (sizes, groups) = group_by_size(lodgings)
  draft = Draft.of(groups, min(max_bands, groups.size), budget, min_sample)
  outcome = draft.fewest_bands_that_tie(draft.least_variance(max_steps))
  ends = outcome.plan.ends
  samples = allocate(bands_of(groups, ends), budget, min_sample)
  quotas =
    List.filled_by(ends.size, at => Quota { largest: sizes[ends[at] - 1], sample: samples[at] })
  Proposal { quotas, is_complete: outcome.is_complete() }
}

// Returns each size in rising order, and the spread of the lodgings that have it.
fn group_by_size(lodgings: [Lodging]) -> (List<Size>, List<Spread>) {
  var sizes = List<Size>(), groups = List<Spread>()
  for lodging in lodgings {
    if sizes.last() != lodging.size {
      sizes.push(lodging.size)
      groups.push(Spread {})
    }

    groups[groups.size - 1].add(Spread.of(lodging.figure))
  }

  (sizes, groups)
}

fn merged(groups: [Spread]) -> Spread {
  var band = Spread {}
  for group in groups { band.add(group) }
  band
}

fn bands_of(groups: [Spread], ends: [Size]) -> List<Spread> {
  List.filled_by(
    ends.size,
    at => merged(groups[(if at == 0 { 0 } else { ends[at - 1] })..ends[at]]),
  )
}

// Returns the best plan that has these boundaries and spends the budget, or none if that's too
// small for them all to meet the minimum.
fn plan_for_ends(groups: [Spread], ends: [Size], budget: Int, min_sample: Int) -> Plan? {
  bands = bands_of(groups, ends)
  if least_budget(bands, min_sample) > budget { return none }

  var plan = Plan {}
  for at, sample in allocate(bands, budget, min_sample) {
    plan = plan.with_band(ends[at], bands[at], sample)
  }

  plan
}

// A plan within the budget that's nearly the best, and the costs at the price that found it. A plan
// with no variance can't be beaten, and needs no costs.
type Draft { groups: [Spread], budget: Int, min_sample: Int, plan: Plan, costs: Costs? = none }

fn Draft.of(groups: [Spread], max_bands: Size, budget: Int, min_sample: Int) -> Draft {
  everyone = merged(groups)
  var under = Plan {}.with_band(groups.size, everyone, min_sample)
  var over = Plan {}.with_band(groups.size, everyone, everyone.members)
  if budget == everyone.members { return Draft { groups, budget, min_sample, plan: over } }

  // `under` is within the budget, and `over` isn't. At the price where they cost the same, any
  // cheaper plan lies between them, and replaces one of them.
  while under.variance > 0.0 {
    decreases over.samples - under.samples

    price = max(under.variance - over.variance, 0.0) / F64(over.samples - under.samples)
    costs = Costs.at_price(groups, max_bands, min_sample, price)
    cheapest = costs.cheapest_plan(groups)
    if not (under.samples < cheapest.samples < over.samples) {
      plans = [under, over].filter_map(plan => plan_for_ends(groups, plan.ends, budget, min_sample))
      plan = plans.min_by(plan => plan.variance) else panic("`under` is within the budget")
      return Draft { groups, budget, min_sample, plan, costs }
    }

    if cheapest.samples <= budget { under = cheapest } else { over = cheapest }
  }

  Draft { groups, budget, min_sample, plan: under }
}

// Returns the plan with the least variance, however many of the allowed bands it takes.
fn Draft.least_variance(self, max_steps: Size) -> Outcome {
  costs = @costs else return Outcome { plan: @plan, steps_left: max_steps }
  exact.least_variance_plan(@groups, costs, @budget, @plan, max_steps)
}

// Of the plans that tie with the least variance, returns one with the fewest bands.
fn Draft.fewest_bands_that_tie(self, take least: Outcome) -> Outcome {
  tied_variance = least.plan.variance * (1.0 + exact.tolerance)

  // Allowing more bands never hurts, so this is a binary search. It starts with just one band
  // fewer, since the draft usually rules that out, and then it's done.
  var outcome = least, too_few = 0, max_bands = outcome.plan.ends.size - 1
  while outcome.is_complete() and too_few + 1 < outcome.plan.ends.size {
    match @find_tie(max_bands, tied_variance, edit outcome.steps_left) {
      some(plan) => outcome.plan = plan
      none => too_few = max_bands
    }

    max_bands = (too_few + outcome.plan.ends.size) / 2
  }

  outcome
}

// Looks for a plan with at most this many bands that gets down to this variance. The quicker ways
// to rule one out come first.
fn Draft.find_tie(self, max_bands: Size, variance: F64, edit steps_left: Int) -> Plan? {
  if @rules_out(max_bands, variance) { return none }

  simpler = Draft.of(@groups, max_bands, @budget, @min_sample)
  if simpler.rules_out(max_bands, variance) { return none }

  outcome = simpler.least_variance(steps_left)
  steps_left = outcome.steps_left
  if outcome.plan.variance <= variance { outcome.plan } else { none }
}

// True if the costs show that no plan within the budget gets down to this variance with at most
// this many bands. One that did would cost less than the cheapest.
fn Draft.rules_out(self, max_bands: Size, variance: F64) -> Bool {
  @costs is some(costs) and costs.of_rest(0, max_bands) > variance + costs.price * F64(@budget)
}
