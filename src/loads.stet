// A day's load of live birds, as the weighbridge gives it.
import ./units { Birds, Kilograms, Weight }

// A load's average has to be in this range, which catches tonnes or grams typed for kilograms.
pub const min_bird_grams = 10
pub const max_bird_grams = 200_000

// All that was shipped in a day, which may be nothing.
pub data Load { birds: Birds = 0, weight: Kilograms = 0 } where is_in_range(birds, weight)

pub fn is_in_range(birds: Birds, weight: Kilograms) -> Bool {
  claim result == (10 * birds <= weight.units <= 200 * 1000 * birds)

  i128(birds) * min_bird_grams <= weight.units <= i128(birds) * max_bird_grams
}

pub spec fn Load.is_no_heavier(self, average: Weight) -> Bool {
  1000 * @weight.units <= @birds * average.units
}

pub spec fn Load.is_no_lighter(self, average: Weight) -> Bool {
  1000 * @weight.units >= @birds * average.units
}
