// The quantities that a grower supplies, and how figures are rounded.

pub type Grams = Decimal(3)      // Its units are milligrams.
pub type Kilograms = Decimal(3)  // Its units are grams.

pub const max_units = Int.max_value()  // The most units that either of those can hold.

pub type Birds = Int where it >= 0, "can't be negative"
pub type Placed = Int where it >= 1, "must be at least 1"  // The birds that a flock starts with.
pub type Days = Int where it >= 1, "must be at least 1"  // The length of a period.
pub type Weight = Grams where it > 0, "must be more than 0"  // Of one bird.
pub type Amount = Kilograms where it >= 0, "can't be negative"  // Of feed, or of live birds.

pub type Percent = Decimal(2)
pub type Tolerance = Percent where 0 <= it <= 100, "must be from 0 to 100"

// A single bird is always its own average, so it says nothing about uniformity.
pub type SampleSize = Int where it >= 2, "must be at least 2"

// Whether `value` is the whole number that's nearest to `numerator / denominator`, with a half
// going away from zero.
pub spec fn is_rounded(value: Int, numerator: Int, denominator: Int) -> Bool {
  twice_error = 2 * (value * denominator - numerator)
  if numerator >= 0 {
    -denominator < twice_error <= denominator
  } else {
    -denominator <= twice_error < denominator
  }
}

// The claims that use `is_rounded` leave no choice of answer.
pub proof fn rounding_has_one_answer(a: Int, b: Int, numerator: Int, denominator: Int) {
  require is_rounded(a, numerator, denominator) and is_rounded(b, numerator, denominator)
  claim a == b
}
