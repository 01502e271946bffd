// The old Python module, python/hotel_survey.py. legacy.py answers the port.
import glue

// A band has the lodgings that are larger than the previous band's `largest`, up to its own.
pub data Quota { largest: Size, sample: Size }

pub type StandardError = F64 where 0.0 <= it <= F64.max_value()

pub port Legacy {
  // The old design: equally numerous bands, each sampled in proportion to its membership.
  equal_design(sizes: [Int], bands: Int, budget: Int) readonly -> List<Quota>
    fails glue.LibraryError

  // The standard error of the estimated total. `sizes` and `figures` have an item for each lodging.
  standard_error(sizes: [Int], figures: [F64], quotas: [Quota]) readonly -> StandardError
    fails glue.LibraryError
}
