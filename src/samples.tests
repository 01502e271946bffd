// Lists and surveys for the other tests.
import ./columns { Columns }
import ./listing { Listing }
import ./lodgings { Lodging }
import ./survey { Survey }

// What a list's figures are counted in. In any unit but the first, they have decimals.
pub table Unit | divisor: F64 {
  ones         | 1.0
  hundreds     | 100.0
  millions     | 1e6
  trillions    | 1e12
}

pub fn Unit.figure(self, amount: Int) -> F64 { F64(amount) / @divisor }

pub fn read_listing(text: Str, fill_blanks: Bool = false) -> Listing {
  Listing.parse(text, Columns { size: "size", figure: "last_year" }, fill_blanks)
}

pub fn read_list(text: Str) -> List<Lodging> { read_listing(text).lodgings }

pub fn survey_of(rows: [(Int, Int)], budget: Int, bands: Int, unit: Unit = :ones) -> Survey {
  lodgings = rows.map(((size, amount)) => Lodging { size, figure: unit.figure(amount) })
  Survey.of(lodgings, budget, bands) else panic("the budget is too large")
}

pub fn with_minimum(survey: Survey, min_sample: Int) -> Survey {
  Survey.of(survey.lodgings, survey.budget, survey.max_bands, min_sample)
    else panic("the budget fits")
}

// A list like this has very many plans that are nearly as good as the best.
pub fn regular_survey(unit: Unit = :ones) -> Survey {
  survey_of(List.filled_by(60, at => (at, 10 * at)), 40, 3, unit)
}

// There are few sizes, so that lodgings often share one.
pub type SmallSize = Int where 0 <= it <= 6
pub type SmallRows = List<(SmallSize, u16)> where 1 <= it.size <= 12

// A small survey that can be generated.
pub data SmallCase { rows: SmallRows, budget: u8, bands: u8, unit: Unit }

pub fn SmallCase.survey(self) -> Survey {
  rows = @rows.map(((size, figure)) => (Int(size), Int(figure)))
  survey_of(rows, 1 + Int(@budget) % rows.size, 1 + Int(@bands) % 5, @unit)
}
