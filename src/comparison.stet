// The old design and the new one, for the same survey.
import ./design {
  BrokenRule, Design, all_meet_minimum, follows_rules, has_legacy_error, is_legacy_choice,
  matches_quotas,
}
import ./search
import ./survey { Survey }

pub type Comparison {
  pub readonly old_design: Design,
  pub readonly new_design: Design,
  pub readonly is_search_complete: Bool,
}
  // The new design's error is never worse than the old design's.
  claim @new_design.error <= @old_design.error

pub fn Comparison.of(survey: Survey, max_steps: Size = search.default_steps) -> Comparison {
  claim if succeeds {
    follows_rules(result.old_design.bands, survey)
      and follows_rules(result.new_design.bands, survey)
  }

  claim if succeeds { is_legacy_choice(result.old_design, survey) }
  claim if succeeds {
    has_legacy_error(result.old_design, survey) and has_legacy_error(result.new_design, survey)
  }

  // A band only goes short of the minimum if the search's design would be worse than the old one.
  claim if succeeds {
    all_meet_minimum(result.new_design.bands, survey.min_sample)
      or (identical(result.new_design, result.old_design)
        and any Design.of(_, _) returned found { found.error > result.old_design.error })
  }

  // The search's design meets the minimum. It's the new one if Python finds it better, or as good
  // as an old one that misses the minimum. Otherwise the old one stands.
  claim if succeeds {
    any search.propose(searched, steps) returned proposal {
      identical(searched, survey)
        and steps == max_steps
        and result.is_search_complete == proposal.is_complete
        and any Design.of(_, _) returned found {
          is_better = found.error < result.old_design.error
            or (found.error == result.old_design.error
              and not all_meet_minimum(result.old_design.bands, survey.min_sample))

          matches_quotas(found.bands, proposal.quotas)
            and has_legacy_error(found, survey)
            and all_meet_minimum(found.bands, survey.min_sample)
            and identical(result.new_design, if is_better { found } else { result.old_design })
        }
    }
  }

  // Beyond the rules for any design, the only reason to refuse is a band that's short of the
  // minimum.
  claim if fails BrokenRule(_) {
    Design.of failed _
      or any Design.of(_, _) returned found { not all_meet_minimum(found.bands, survey.min_sample) }
  }

  old_design = Design.equal_bands(survey)
  proposal = search.propose(survey, max_steps)
  found = Design.of(survey, proposal.quotas)
  if not found.meets_minimum(survey.min_sample) { fail BrokenRule {} }

  // Python's errors decide, so nothing here relies on the search or on its copy of the formula.
  // An old design that misses the minimum loses a tie, but never gives way to one with more error.
  is_replaced = if old_design.meets_minimum(survey.min_sample) {
    found.error < old_design.error
  } else {
    found.error <= old_design.error
  }

  Comparison {
    old_design,
    new_design: if is_replaced { found } else { old_design },
    is_search_complete: proposal.is_complete,
  }
}
