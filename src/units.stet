// The quantities that a grower supplies.

pub type Grams = Decimal(3)      // Its units are milligrams.
pub type Kilograms = Decimal(3)  // Its units are grams.

pub type Birds = Int where it >= 0, "can't be negative"
pub type Weight = Grams where it > 0, "must be more than 0"  // Of one bird.
pub type Feed = Kilograms where it >= 0, "can't be negative"

pub type Percent = Decimal(2)
pub type Tolerance = Percent where 0 <= it <= 100, "must be from 0 to 100"

// A single bird is always its own average, so it says nothing about uniformity.
pub type SampleSize = Int where it >= 2, "must be at least 2"
