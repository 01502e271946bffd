// A design that follows the survey's rules, with the error that the Python module gives it. The old
// design and the search's are both only proposals until they've been checked here.
import ./legacy { Legacy, Quota, StandardError }
import ./survey { Survey }

pub data Band { smallest: Int, largest: Size, members: Size, sample: Size }

pub type Design { pub readonly bands: List<Band>, pub readonly error: StandardError }

pub data BrokenRule {}

// Claims say `is_in` and the code says `Band.has_size`, so that one slip can't change both.
pub spec fn is_in(size: Size, band: Band) -> Bool { band.smallest <= size <= band.largest }

pub fn Band.has_size(self, size: Size) -> Bool { @smallest <= size <= @largest }

// The rules that every design has to follow. Membership goes by size alone, so lodgings of equal
// size are always together.
pub spec fn follows_rules(bands: [Band], survey: Survey) -> Bool {
  is_partition = every lodging in survey.lodgings {
    bands.count(band => is_in(lodging.size, band)) == 1
  }

  samples_fit = every band in bands {
    band.members == survey.lodgings.count(lodging => is_in(lodging.size, band))
      and 1 <= band.sample <= band.members
  }

  is_partition
    and samples_fit
    and bands.sum(band => band.sample) == survey.budget
    and bands.size <= survey.max_bands
}

// The printed memberships add up to the whole list, so no lodging is lost or counted twice.
pub proof fn members_add_up(bands: [Band], survey: Survey) {
  require follows_rules(bands, survey)

  claim bands.sum(band => band.members) == survey.lodgings.size

  sum_by_rows_or_columns(
    bands,
    survey.lodgings,
    (band, lodging) => if is_in(lodging.size, band) { 1 } else { 0 },
    band => band.members,
    _ => 1,
  )
}

// The bands are the ones that the Python module means by these quotas, with the same samples.
pub spec fn matches_quotas(bands: [Band], quotas: [Quota]) -> Bool {
  bands.size == quotas.size and every at, band in bands {
    band.smallest == (if at == 0 { 0 } else { quotas[at - 1].largest + 1 })
      and band.largest == quotas[at].largest
      and band.sample == quotas[at].sample
  }
}

// The design's error is what the Python module answered for its bands and this survey's lodgings.
pub spec fn has_legacy_error(design: Design, survey: Survey) -> Bool {
  any Legacy.standard_error(sizes, figures, quotas) returned error {
    error == design.error
      and sizes == survey.lodgings.map(lodging => Int(lodging.size))
      and identical(figures, survey.lodgings.map(lodging => F64(lodging.figure)))
      and matches_quotas(design.bands, quotas)
  }
}

// The design is the one that the Python module chose for this survey's sizes, bands and budget.
pub spec fn is_legacy_choice(design: Design, survey: Survey) -> Bool {
  any Legacy.equal_design(sizes, bands, budget) returned quotas {
    sizes == survey.lodgings.map(lodging => Int(lodging.size))
      and bands == survey.max_bands
      and budget == survey.budget
      and matches_quotas(design.bands, quotas)
  }
}

pub fn Design.of(survey: Survey, quotas: [Quota]) -> Design {
  claim if succeeds { follows_rules(result.bands, survey) }
  claim if succeeds { matches_quotas(result.bands, quotas) }
  claim if succeeds { has_legacy_error(result, survey) }

  // Only a design that breaks a rule is refused.
  claim if fails BrokenRule(_) { not follows_rules(lay_out(survey, quotas), survey) }

  bands = lay_out(survey, quotas)
  if not is_valid(bands, survey) { fail BrokenRule {} }
  Design { bands, error: Legacy.standard_error(survey.sizes(), survey.figures(), quotas) }
}

// Starts each band just above the one before it, and counts its members.
fn lay_out(survey: Survey, quotas: [Quota]) -> List<Band> {
  // The claim about what's refused calls this too, so a slip here would otherwise get past it.
  claim matches_quotas(result, quotas)
  claim every band in result {
    band.members == survey.lodgings.count(lodging => is_in(lodging.size, band))
  }

  List.filled_by(quotas.size, at => {
    smallest = if at == 0 { 0 } else { quotas[at - 1].largest + 1 }
    Quota { largest, sample } = quotas[at]
    band = Band { smallest, largest, members: 0, sample }
    Band { ..band, members: survey.lodgings.count(lodging => band.has_size(lodging.size)) }
  })
}

fn is_valid(bands: [Band], survey: Survey) -> Bool {
  bands.size <= survey.max_bands
    and bands.all(band => 1 <= band.sample <= band.members)
    and survey.lodgings.all(lodging => bands.count(band => band.has_size(lodging.size)) == 1)
    and bands.sum(band => band.sample) == survey.budget
}

// Only the new design is held to a minimum, so it isn't one of the rules above. A band with fewer
// lodgings than the minimum meets it by being surveyed in full.
pub spec fn all_meet_minimum(bands: [Band], min_sample: Int) -> Bool {
  every band in bands { band.sample >= min(min_sample, band.members) }
}

// This is the code's own test, which the claims check against `all_meet_minimum`.
pub fn Design.meets_minimum(self, min_sample: Int) -> Bool {
  @bands.all(band => band.sample >= min_sample or band.sample == band.members)
}

pub fn Design.equal_bands(survey: Survey) -> Design {
  claim if succeeds { follows_rules(result.bands, survey) }
  claim if succeeds { is_legacy_choice(result, survey) }
  claim if succeeds { has_legacy_error(result, survey) }

  Design.of(survey, Legacy.equal_design(survey.sizes(), survey.max_bands, survey.budget))
}
