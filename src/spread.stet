// How last year's figures vary within a band. The search tries millions of bands, which is too many
// to ask Python about, so it steers by this copy of the formula. No number from here is printed.

// The mean is `origin + offset`, where `origin` is one of the figures, so that its rounding is
// small beside the spread however large they are. `squares` is the sum of the squared distances
// from it.
pub data Spread { members: Size = 0, origin: F64 = 0.0, offset: F64 = 0.0, squares: F64 = 0.0 }

pub fn Spread.of(figure: F64) -> Spread { Spread { members: 1, origin: figure } }

// Merges by the distance between the means. Subtracting sums of squares would lose a small spread
// among large figures.
pub fn Spread.add(edit self, other: Spread) {
  if @members == 0 { @origin = other.origin }
  members = @members + other.members
  distance = (other.origin - @origin) + (other.offset - @offset)
  share = F64(other.members) / F64(members)
  @squares += other.squares + distance * distance * F64(@members) * share
  @offset += distance * share
  @members = members
}

// What the band adds to the variance of the estimated total, if `sample` of it are surveyed.
pub fn Spread.variance(self, sample: Int) -> F64 { @scale() * F64(@members - sample) / F64(sample) }

// How much the variance falls if the sample grows by one. It's less for each further sample.
pub fn Spread.gain(self, sample: Int) -> F64 {
  @scale() * F64(@members) / (F64(sample) * F64(sample + 1))
}

// The band's variance plus the cost of its sample, if each sample has this price.
pub fn Spread.cost(self, sample: Int, price: F64) -> F64 { @variance(sample) + price * F64(sample) }

// A band with fewer members than the minimum meets it by being surveyed in full.
pub fn Spread.fewest_samples(self, min_sample: Int) -> Int { min(min_sample, @members) }

// The allowed sample with the least cost, which is the first whose gain is no more than the price.
pub fn Spread.cheapest_sample(self, price: F64, min_sample: Int) -> Int {
  weight = @scale() * F64(@members)
  if weight >= price * F64(@members) * F64(@members - 1) { return @members }
  ((weight / price + 0.25).sqrt() - 0.5).ceil()
    .to_int_clamped(@fewest_samples(min_sample), @members)
}

// The fewest and the most allowed samples that cost less than the limit. The cost rises on both
// sides of the cheapest sample, so all those between do too.
pub fn Spread.samples_costing_under(self, limit: F64, price: F64, min_sample: Int) -> (Int, Int)? {
  cheapest = @cheapest_sample(price, min_sample)
  if @cost(cheapest, price) >= limit { return none }

  var fewest = cheapest, most = cheapest
  while fewest > min_sample and @cost(fewest - 1, price) < limit { fewest -= 1 }
  while most < @members and @cost(most + 1, price) < limit { most += 1 }
  (fewest, most)
}

// The number of members times the variance of their figures.
fn Spread.scale(self) -> F64 {
  if @members < 2 { 0.0 } else { @squares * F64(@members) / F64(@members - 1) }
}

// How many samples it takes for all of the bands to meet the minimum.
pub fn least_budget(bands: [Spread], min_sample: Int) -> Int {
  bands.sum(band => band.fewest_samples(min_sample))
}

// Shares the budget among the bands so that their variances add up to the least. Since a band's
// gains only fall, it's enough to start each at the minimum, and give each further sample to the
// band that gains most.
pub fn allocate(bands: [Spread], budget: Int, min_sample: Int) -> List<Int> {
  require min_sample >= 1 and bands.all(band => band.members >= 1)
  require least_budget(bands, min_sample) <= budget <= bands.sum(band => band.members)

  claim result.sum() == budget
  claim result.size == bands.size
  claim every at, sample in result { 1 <= sample <= bands[at].members }
  claim every at, sample in result { sample >= min_sample or sample == bands[at].members }

  var samples = bands.map(band => band.fewest_samples(min_sample))
  for spent in samples.sum()..budget {
    invariant samples.size == bands.size and samples.sum() == spent

    at = neediest(bands, samples) else panic("the budget is no more than the bands' members")
    samples[at] += 1
  }

  samples
}

// Returns the band that would gain most from another sample, or none if they're all full.
fn neediest(bands: [Spread], samples: [Int]) -> Size? {
  claim if result is some(at) { at < bands.size and samples[at] < bands[at].members }

  var best: Size? = none, best_gain = F64(-1)
  for at, band in bands {
    if samples[at] >= band.members { continue }
    gain = band.gain(samples[at])
    if gain > best_gain { (best, best_gain) = (at, gain) }
  }

  best
}
