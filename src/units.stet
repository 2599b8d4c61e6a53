// The quantities that a grower supplies.

pub type Grams = Decimal(3)      // Its units are milligrams.
pub type Kilograms = Decimal(3)  // Its units are grams.

pub type Birds = Int where it >= 0, "can't be negative"
pub type Weight = Grams where it > 0, "must be more than 0"  // Of one bird.
pub type Feed = Kilograms where it >= 0, "can't be negative"
