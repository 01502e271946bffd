// The old design and the new one, for the same survey.
import ./design { Design, follows_rules, has_legacy_error, is_legacy_choice, matches_quotas }
import ./search
import ./survey { Survey }

pub type Comparison {
  pub readonly old_design: Design,
  pub readonly new_design: Design,
  pub readonly is_search_complete: Bool,
}
  // The new design's error is never worse than the old design's.
  claim @new_design.error <= @old_design.error

pub fn Comparison.of(survey: Survey, max_steps: Size = search.default_steps) -> Comparison {
  claim if succeeds {
    follows_rules(result.old_design.bands, survey)
      and follows_rules(result.new_design.bands, survey)
  }

  claim if succeeds { is_legacy_choice(result.old_design, survey) }
  claim if succeeds {
    has_legacy_error(result.old_design, survey) and has_legacy_error(result.new_design, survey)
  }

  // The search's design is the new one if Python finds it better, and otherwise the old one stands.
  claim if succeeds {
    any search.propose(searched, steps) returned proposal {
      identical(searched, survey)
        and steps == max_steps
        and result.is_search_complete == proposal.is_complete
        and any Design.of(_, _) returned found {
          matches_quotas(found.bands, proposal.quotas)
            and has_legacy_error(found, survey)
            and identical(
              result.new_design,
              if found.error < result.old_design.error { found } else { result.old_design },
            )
        }
    }
  }

  old_design = Design.equal_bands(survey)
  proposal = search.propose(survey, max_steps)
  found = Design.of(survey, proposal.quotas)

  // Python's errors decide, so nothing here relies on the search or on its copy of the formula.
  Comparison {
    old_design,
    new_design: if found.error < old_design.error { found } else { old_design },
    is_search_complete: proposal.is_complete,
  }
}
