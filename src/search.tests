import random
import ./design { Design }
import ./lodgings { Lodging }
import ./model
import ./samples { SmallCase, Unit, regular_survey, survey_of, with_minimum }

fn pairs(survey: Survey) -> List<(Int, Int)> {
  propose(survey).quotas.map(quota => (Int(quota.largest), Int(quota.sample)))
}

const guesthouses_and_resorts: List<(Int, Int)> = [
  (2, 100),
  (3, 120),
  (4, 130),
  (5, 110),
  (6, 140),
  (200, 20_000),
  (450, 61_000),
  (700, 90_000),
]

test "every large resort is surveyed if that's best" {
  expect pairs(survey_of(guesthouses_and_resorts, 5, 2, each(Unit.all))) == [(6, 2), (700, 3)]
}

test "the smallest and the largest budget need only one band" {
  expect pairs(survey_of(guesthouses_and_resorts, 1, 4)) == [(700, 1)]
  expect pairs(survey_of(guesthouses_and_resorts, 8, 4)) == [(700, 8)]
}

test "lodgings of equal size stay together, however their figures differ" {
  expect pairs(survey_of([(5, 1), (5, 2), (5, 9000), (5, 9001)], 2, 2)) == [(5, 2)]
}

test "the budget is spent even where fewer samples would have no error" {
  expect pairs(survey_of([(1, 7), (2, 7), (3, 7), (4, 7)], 3, 3)) == [(4, 3)]
}

test "lodgings that are all surveyed aren't split into two bands" {
  rows = [(2, 110), (2, 592), (3, 444), (5, 1005), (5, 1030), (5, 1255), (7, 1323)]
  expect pairs(survey_of(rows, 5, 3)) == [(3, 3), (7, 2)]
}

// Merging two of the bands "up to 4", "5" and "6 to 7" isn't enough, as a sample has to move too.
test "there are no more bands than it takes to have no error" {
  rows = [(1, 0), (2, 0), (3, 0), (4, 0), (5, 1500), (6, 0), (7, 0)]
  expect pairs(survey_of(rows, 4, 4)) == [(4, 1), (7, 3)]
}

test "the boundaries are chosen for the minimum, and a small band meets it in full" {
  survey = survey_of(guesthouses_and_resorts, 5, 4)
  expect pairs(with_minimum(survey, 2)) == [(6, 2), (700, 3)]
  expect pairs(with_minimum(survey, 3)) == [(200, 3), (700, 2)]
  expect pairs(with_minimum(survey, 5)) == [(700, 5)]
}

test "the search's design passes the check for any survey" (case: SmallCase) {
  survey = case.survey()
  expect Design.of(survey, propose(survey).quotas) succeeds
}

test "the order of the list doesn't matter" (case: SmallCase, seed: u64) {
  var shuffled = copy case.rows, rng = random.new(seed)
  rng.shuffle(edit shuffled)
  for rows in [case.rows.reversed(), shuffled] {
    reordered = SmallCase { ..case, rows }.survey()
    expect propose(reordered) == propose(case.survey())

    // A difference in the last bit seldom changes a design, so look at what the search starts from.
    expect group_by_size(reordered.sorted_lodgings())
      == group_by_size(case.survey().sorted_lodgings())
  }
}

// Both sizes have the same spread, so either could take the third sample.
test "the order of the list doesn't settle a tie" {
  amounts = [10, 20, 70, 130, 290]
  small = amounts.map(amount => (1, amount))
  large = amounts.map(amount => (2, 1000 + amount))
  unit = each(Unit.all)
  var rows = small + large, rng = random.new(1)
  expected = pairs(survey_of(rows, 3, 2, unit))
  for _ in 0..50 {
    rng.shuffle(edit rows)
    expect pairs(survey_of(rows, 3, 2, unit)) == expected
  }
}

fn expect_minimum(design: Design, min_sample: Int) {
  for band in design.bands {
    expect band.sample >= min_sample or band.sample == band.members
  }
}

// The design meets the minimum. None that does has less error, and any with fewer bands has more.
fn expect_best(survey: Survey) {
  least = model.least_error(survey)
  proposal = propose(survey)
  expect proposal.is_complete
  design = Design.of(survey, proposal.quotas)
  expect_minimum(design, survey.min_sample)
  expect (design.error - least).abs() <= 1e-9 * least

  bands = proposal.quotas.size
  if bands > 1 {
    simpler = Survey.of(survey.lodgings, survey.budget, bands - 1, survey.min_sample)
      else panic("the budget fits")
    expect model.least_error(simpler) > least * (1.0 + 1e-12)
  }
}

test "no design is better, in a small survey" (case: SmallCase) {
  survey = case.survey()
  for min_sample in 1..=survey.budget { expect_best(with_minimum(survey, min_sample)) }
}

type AnyLodgings = List<Lodging> where 1 <= it.size <= 10

test "any sizes and figures that can be read get two designs" (lodgings: AnyLodgings, pick: u8) {
  for budget in 1..=lodgings.size {
    survey = Survey.of(lodgings, budget, 1 + Int(pick) % 5) else panic("the budget fits")
    expect Design.equal_bands(survey) succeeds
    for min_sample in 1..=budget {
      proposal = propose(with_minimum(survey, min_sample))
      expect_minimum(Design.of(survey, proposal.quotas), min_sample)
    }
  }
}

type Shape = skewed | unrelated | mostly_closed | tied | extreme

// Trying every budget reaches those that no price spends exactly.
test "no design is better, at any budget" {
  shape = each(Shape.all)
  bands = each(2, 3, 5)
  unit = each(Unit.ones, Unit.millions)
  min_sample = each(1, 2, 3, 8)
  var rng = random.new(u64(bands))
  rows = List.filled_by(36, _ => {
    size = 1 + rng.below(1 + rng.below(20))
    figure = match shape {
      :skewed => size * size * (50 + rng.below(100))
      :unrelated => rng.below(1000)
      :mostly_closed => if rng.below(5) == 0 { size * 300 } else { 0 }
      :tied => size % 3
      :extreme => Int(10).pow(rng.below(16))
    }

    (size, figure)
  })

  for budget in min_sample..=rows.size {
    expect_best(with_minimum(survey_of(rows, budget, bands, unit), min_sample))
  }
}

test "the best design is found among many near ties" {
  expect_best(with_minimum(regular_survey(each(Unit.all)), each(1, 2, 14, 19, 30)))
}

test "a search that runs out of steps says so, and its design still follows the rules" {
  proposal = propose(regular_survey(), max_steps: each(0, 100, 5000))
  expect not proposal.is_complete
  expect Design.of(regular_survey(), proposal.quotas) succeeds
}

test "a search that runs out of steps still meets the minimum" {
  survey = with_minimum(regular_survey(), each(2, 14, 19, 30))
  proposal = propose(survey, max_steps: each(0, 100))

  // With the two larger minimums, a price spends the budget exactly, so no steps are needed.
  expect proposal.is_complete == (survey.min_sample >= 19)
  expect_minimum(Design.of(survey, proposal.quotas), survey.min_sample)
}

// This takes millions of steps, so it notices if the limit is set far too low.
test "the usual limit on steps is enough for a regular list of 500" {
  survey = survey_of(List.filled_by(500, at => (at, 10 * at)), 335, 4)
  expect propose(survey).is_complete
  expect not propose(survey, max_steps: 5_000_000).is_complete
}
