// What a design is made for: the lodgings, and how many of them can be surveyed.
import ./lodgings { Lodging }

pub type Count = Int where it >= 1, "has to be at least 1"

pub type Survey {
  pub readonly lodgings: List<Lodging>,
  pub readonly budget: Count,
  pub readonly max_bands: Count,
  pub readonly min_sample: Count,  // This is only for the new design.
} where max_bands <= budget and min_sample <= budget and budget <= lodgings.size

// Returns none if the budget is more than there are lodgings, since no design could spend it.
// Every band needs a sample, so a small budget allows fewer bands than were asked for.
pub fn Survey.of(
  take lodgings: List<Lodging>,
  budget: Count,
  bands: Count,
  min_sample: Count = 1,
) -> Survey? {
  require min_sample <= budget

  claim (result is none) == (budget > old lodgings.size)
  claim if result is some(survey) {
    identical(survey.lodgings, old lodgings)
      and survey.budget == budget
      and survey.max_bands == min(bands, budget)
      and survey.min_sample == min_sample
  }

  if budget > lodgings.size { return none }
  Survey { lodgings, budget, max_bands: min(bands, budget), min_sample }
}

pub fn Survey.sizes(self) -> List<Int> { @lodgings.map(lodging => Int(lodging.size)) }

pub fn Survey.figures(self) -> List<F64> { @lodgings.map(lodging => F64(lodging.figure)) }

// Sorting by figure too keeps the list's order from changing how sums are rounded.
pub fn Survey.sorted_lodgings(self) -> List<Lodging> {
  @lodgings.sorted_by(lodging => (lodging.size, lodging.figure, lodging.is_filled))
}
