// Surveys for the other tests.
import ./lodgings { Lodging }
import ./survey { Survey }

pub fn survey_of(rows: [(Int, Int)], budget: Int, bands: Int) -> Survey {
  lodgings = rows.map(((size, figure)) => Lodging { size, figure: F64(figure) })
  Survey.of(lodgings, budget, bands) else panic("the budget is too large")
}

// There are few sizes, so that lodgings often share one.
pub type SmallSize = Int where 0 <= it <= 6
pub type SmallRows = List<(SmallSize, u16)> where 1 <= it.size <= 12

// A small survey that can be generated.
pub data SmallCase { rows: SmallRows, budget: u8, bands: u8 }

pub fn SmallCase.survey(self) -> Survey {
  rows = @rows.map(((size, figure)) => (Int(size), Int(figure)))
  survey_of(rows, 1 + Int(@budget) % rows.size, 1 + Int(@bands) % 5)
}
