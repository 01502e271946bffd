import ./model
import ./samples { SmallCase, with_minimum }

// The search's own price and plan are so good that they leave little to do here, and hide mistakes.
test "the best plan is found from any price and a poor start" (case: SmallCase, root: u16) {
  survey = with_minimum(case.survey(), each(1..=case.survey().budget))
  var by_size = List.filled(7, Spread {})
  for lodging in survey.lodgings { by_size[lodging.size].add(Spread.of(lodging.figure)) }
  groups = by_size.filter(group => group.members > 0)

  var everyone = Spread {}
  for group in groups { everyone.add(group) }
  one_band = Plan {}.with_band(groups.size, everyone, survey.budget)

  costs =
    Costs.at_price(groups, survey.max_bands, survey.min_sample, case.unit.figure(root).powi(2))
  outcome = least_variance_plan(groups, costs, survey.budget, one_band, 1_000_000)
  least = model.least_error(survey)
  expect outcome.is_complete()
  expect outcome.plan.samples <= survey.budget and outcome.plan.ends.size <= survey.max_bands
  expect (outcome.plan.variance.sqrt() - least).abs() <= 1e-9 * least
}

test "a plan is dropped only if one with fewer samples has no more variance" (variances: List<u8>) {
  plans = List.filled_by(variances.size, at => Plan { samples: at, variance: F64(variances[at]) })
  kept = worth_extending(plans.reversed(), 10.0)
  for at, plan in plans {
    expect kept.has(plan) == plans[..at].all(other => other.variance > plan.variance)
  }

  expect kept.map(plan => plan.cost(10.0)).is_sorted()
}
