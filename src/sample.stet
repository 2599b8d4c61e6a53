// What one day's sample weights say about the flock.
import ./averages { Average, is_average_of }
import ./units { Percent, SampleSize, Tolerance, Weight, is_rounded }

pub data Sample { average: Average, uniformity: Percent }

spec fn milligrams(weights: [Weight]) -> Int { weights.sum(weight => weight.units) }

// Whether the weight is from 100 - tolerance to 100 + tolerance percent of the exact average.
spec fn is_in_band(weight: Weight, weights: [Weight], tolerance: Tolerance) -> Bool {
  (10_000 - tolerance.units) * milligrams(weights)
    <= 10_000 * weight.units * weights.size
    <= (10_000 + tolerance.units) * milligrams(weights)
}

pub spec fn is_uniformity(share: Percent, weights: [Weight], tolerance: Tolerance) -> Bool {
  in_band = weights.count(weight => is_in_band(weight, weights, tolerance))
  is_rounded(share.units, 10_000 * in_band, weights.size)
}

pub spec fn is_sample_of(sample: Sample, weights: [Weight], tolerance: Tolerance) -> Bool {
  is_average_of(sample.average, milligrams(weights), weights.size)
    and is_uniformity(sample.uniformity, weights, tolerance)
}

// Returns none if the sample is too thin.
pub fn assess(weights: [Weight], min_sample: SampleSize, tolerance: Tolerance) -> Sample? {
  claim (result is none) == (weights.size < min_sample)
  claim if result is some(sample) { is_sample_of(sample, weights, tolerance) }
  claim if result is some(sample) { 0 <= sample.uniformity <= 100 }

  if weights.size < min_sample { return none }
  total = weights.sum(weight => i128(weight.units))

  // Both sides are multiplied by the sample's size, so that rounding the average can't move a bird
  // into the band or out of it.
  within = weights.count(weight => {
    (i128(weight.units) * weights.size - total).abs() * 10_000 <= total * tolerance.units
  })

  Sample {
    average: Average(total, weights.size),
    uniformity: Percent.units(
      Int((i128(within) * 10_000).div_round(weights.size, :half_up) else never)
    ),
  }
}

// Rounding never lifts an average above a weight that none of its birds exceeds.
pub proof fn bound_average(sample: Sample, weights: [Weight], tolerance: Tolerance, top: Weight) {
  require is_sample_of(sample, weights, tolerance) and every weight in weights { weight <= top }
  claim sample.average.weight <= top
}

// An average is never outside its birds' weights.
pub proof fn average_is_among_weights(sample: Sample, weights: [Weight], tolerance: Tolerance) {
  require is_sample_of(sample, weights, tolerance) and weights.size > 0
  claim any weight in weights { weight <= sample.average.weight }
  claim any weight in weights { weight >= sample.average.weight }

  if weights.max() is some(heaviest) { bound_milligrams(weights, heaviest) }
}

proof fn bound_milligrams(weights: [Weight], top: Weight) {
  require every weight in weights { weight <= top }
  claim milligrams(weights) <= weights.size * top.units

  if weights.size > 0 { bound_milligrams(weights[..weights.size - 1], top) }
}
