// The old design and the new one, for the same survey.
import ./design { Design, follows_rules }
import ./search
import ./survey { Survey }

pub type Comparison {
  pub readonly old_design: Design,
  pub readonly new_design: Design,
  pub readonly is_search_complete: Bool,
}
  // The new design's error is never worse than the old design's.
  claim @new_design.error <= @old_design.error

pub fn Comparison.of(survey: Survey, max_steps: Size = search.default_steps) -> Comparison {
  claim if succeeds {
    follows_rules(result.old_design.bands, survey)
      and follows_rules(result.new_design.bands, survey)
  }

  old_design = Design.equal_bands(survey)
  proposal = search.propose(survey, max_steps)
  found = Design.of(survey, proposal.quotas)

  // Python's errors decide, so nothing here relies on the search or on its copy of the formula.
  Comparison {
    old_design,
    new_design: if found.error < old_design.error { found } else { old_design },
    is_search_complete: proposal.is_complete,
  }
}
