// Estimates a bird's weight on the days between those on which it was measured.
import ./units { Grams, Weight, is_rounded }

// The latest measurement before the day at `end`, as the days that it covers and its weight.
spec fn latest(start: Weight, averages: [Weight?], end: Int) -> (Int, Weight) {
  claim 0 <= result.0 <= max(end, 0)

  if not (0 < end <= averages.size) { return (0, start) }
  if averages[end - 1] is some(average) { (end, average) } else { latest(start, averages, end - 1) }
}

// Whether `weight` is, to the milligram, `step` of `steps` along the line from `from` to `to`, and
// isn't outside those two.
spec fn is_on_line(weight: Weight, from: Weight, to: Weight, step: Int, steps: Int) -> Bool {
  is_rounded(weight.units, from.units * (steps - step) + to.units * step, steps)
    and min(from, to) <= weight <= max(from, to)
}

// Whether the weights lead in a straight line to the average at `last`, if that day has one, from
// the measurement before it.
spec fn lead_to(weights: [Weight], start: Weight, averages: [Weight?], last: Int) -> Bool {
  if not (0 <= last < averages.size) { return true }
  to = averages[last] else return true
  (first, from) = latest(start, averages, last)
  last < weights.size and every at in first..last + 1 {
    is_on_line(weights[at], from, to, at + 1 - first, last + 1 - first)
  }
}

pub spec fn are_estimates(weights: [Weight], start: Weight, averages: [Weight?]) -> Bool {
  weights.size == latest(start, averages, averages.size).0
    and every last in 0..averages.size { lead_to(weights, start, averages, last) }
}

// `averages` has each day's measured weight, if it has one. Returns the weight at the end of each
// day as far as the last of those, since nothing is known of the days after that.
pub fn estimate(start: Weight, averages: [Weight?]) -> List<Weight> {
  claim result.size <= averages.size
  claim are_estimates(result, start, averages)
  claim result.size == 0 or averages[result.size - 1] is not none

  // Estimating invents no growth.
  spec never_above = every average in averages { (average else start) <= start }
  claim if never_above {
    every weight in result { weight <= start }
  }

  var weights = List<Weight>(), from = start
  for at, average in averages {
    invariant (weights.size, from) == latest(start, averages, at)
    invariant if never_above {
      from <= start and every weight in weights { weight <= start }
    }

    to = average else continue
    steps = at + 1 - weights.size
    weights.append(line(from, to, steps))
    from = to
  }

  weights
}

// Returns evenly spaced weights that begin one step after `from` and end at `to`.
fn line(from: Weight, to: Weight, steps: Size) -> List<Weight> {
  claim result.size == steps
  claim every at, weight in result { is_on_line(weight, from, to, at + 1, steps) }

  List.filled_by(steps, at => point(from, to, at + 1, steps))
}

fn point(from: Weight, to: Weight, step: Size, steps: Size) -> Weight {
  require 1 <= step <= steps
  claim is_on_line(result, from, to, step, steps)

  weighted = i128(from.units) * (steps - step) + i128(to.units) * step
  Grams.units(Int(weighted.div_round(steps, :half_up) else never))
}
