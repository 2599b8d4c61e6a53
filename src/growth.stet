// Estimates a bird's weight on the days between those on which it was measured.
import ./units { Grams, Weight, is_rounded }

// The latest measurement before the day at `end`, as the days that it covers and its weight.
spec fn latest(start: Weight, measured: [Weight?], end: Int) -> (Int, Weight) {
  claim 0 <= result.0 <= max(end, 0)

  if not (0 < end <= measured.size) { return (0, start) }
  if measured[end - 1] is some(weight) { (end, weight) } else { latest(start, measured, end - 1) }
}

// Whether `weight` is, to the milligram, `step` of `steps` along the line from `from` to `to`, and
// isn't outside those two.
spec fn is_on_line(weight: Weight, from: Weight, to: Weight, step: Int, steps: Int) -> Bool {
  is_rounded(weight.units, from.units * (steps - step) + to.units * step, steps)
    and min(from, to) <= weight <= max(from, to)
}

// Whether the weights lead in a straight line to the one measured at `last`, if that day has one,
// from the one measured before it.
spec fn lead_to(daily_weights: [Weight], start: Weight, measured: [Weight?], last: Int) -> Bool {
  if not (0 <= last < measured.size) { return true }
  to = measured[last] else return true
  (first, from) = latest(start, measured, last)
  last < daily_weights.size and every at in first..last + 1 {
    is_on_line(daily_weights[at], from, to, at + 1 - first, last + 1 - first)
  }
}

pub spec fn are_estimates(daily_weights: [Weight], start: Weight, measured: [Weight?]) -> Bool {
  daily_weights.size == latest(start, measured, measured.size).0
    and every last in 0..measured.size { lead_to(daily_weights, start, measured, last) }
}

// `measured` has each day's measured weight, if it has one. Returns the weight at the end of each
// day as far as the last of those, since nothing is known of the days after that.
pub fn estimate(start: Weight, measured: [Weight?]) -> List<Weight> {
  claim result.size <= measured.size
  claim are_estimates(result, start, measured)
  claim result.size == 0 or measured[result.size - 1] is not none

  // Estimating invents no growth.
  spec never_above = every weight in measured { (weight else start) <= start }
  claim if never_above {
    every weight in result { weight <= start }
  }

  var daily_weights = List<Weight>(), from = start
  for at, measured_today in measured {
    invariant (daily_weights.size, from) == latest(start, measured, at)
    invariant if never_above {
      from <= start and every weight in daily_weights { weight <= start }
    }

    to = measured_today else continue
    steps = at + 1 - daily_weights.size
    daily_weights.append(line(from, to, steps))
    from = to
  }

  daily_weights
}

// Returns evenly spaced weights that begin one step after `from` and end at `to`.
fn line(from: Weight, to: Weight, steps: Size) -> List<Weight> {
  claim result.size == steps
  claim every at, weight in result { is_on_line(weight, from, to, at + 1, steps) }

  List.filled_by(steps, at => point(from, to, at + 1, steps))
}

fn point(from: Weight, to: Weight, step: Size, steps: Size) -> Weight {
  require 1 <= step <= steps
  claim is_on_line(result, from, to, step, steps)

  weighted = i128(from.units) * (steps - step) + i128(to.units) * step
  Grams.units(Int(weighted.div_round(steps, :half_up) else never))
}
