// A slow, plain search that shares no code with the real one.
import ./survey { Survey }

// The variance of the figures, from the difference between every two. A mean would be rounded, and
// give equal figures with decimals a variance above 0.
fn spread_of(figures: [F64]) -> F64 {
  if figures.size == 1 { return 0.0 }
  squares = figures.sum(one => figures.sum(other => (one - other).powi(2)))
  squares / F64(2 * figures.size * (figures.size - 1))
}

fn band_variance(members: Int, spread: F64, sample: Int) -> F64 {
  F64(members * members) * (1.0 - F64(sample) / F64(members)) * spread / F64(sample)
}

// The error of a design, given each band's figures and sample.
pub fn error_of(bands: [(List<F64>, Int)]) -> F64 {
  bands.sum(((figures, sample)) => band_variance(figures.size, spread_of(figures), sample)).sqrt()
}

// The least error of any design that follows the rules and meets the minimum. It tries every first
// band with every sample, after working out the same for the larger lodgings with one band fewer.
pub fn least_error(survey: Survey) -> F64 {
  sizes = Set.of(survey.lodgings.map(lodging => lodging.size)).keys().sorted()

  // `least[first][samples]` is for the sizes from `first` on, with exactly that many samples.
  var least = List.filled(sizes.size + 1, List.filled(survey.budget + 1, F64.infinity()))
  least[sizes.size][0] = 0.0
  for _ in 0..survey.max_bands {
    fewer_bands = copy least
    for first in 0..sizes.size {
      for last in first..sizes.size {
        members = survey.lodgings.filter(lodging => sizes[first] <= lodging.size <= sizes[last])
        spread = spread_of(members.map(lodging => F64(lodging.figure)))
        for sample in 1..=min(members.size, survey.budget) {
          if sample < survey.min_sample and sample != members.size { continue }
          variance = band_variance(members.size, spread, sample)
          for samples in sample..=survey.budget {
            total = variance + fewer_bands[last + 1][samples - sample]
            least[first][samples] = min(least[first][samples], total)
          }
        }
      }
    }
  }

  least[0][survey.budget].sqrt()
}
