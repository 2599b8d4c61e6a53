// A day's load of live birds, as the weighbridge gives it.
import ./units { Birds, Grams, Kilograms, SampleSize, Weight, is_rounded }

// A load's average has to be in this range, which catches tonnes or grams typed for kilograms.
pub const min_bird_grams = 10
pub const max_bird_grams = 200_000

// All that was shipped in a day, which may be nothing.
pub data Load { birds: Birds = 0, weight: Kilograms = 0 } where is_in_range(birds, weight)

pub fn is_in_range(birds: Birds, weight: Kilograms) -> Bool {
  claim result == (10 * birds <= weight.units <= 200 * 1000 * birds)

  i128(birds) * min_bird_grams <= weight.units <= i128(birds) * max_bird_grams
}

pub spec fn Load.is_large_enough(self, min_size: Int, began: Int) -> Bool {
  @birds >= min_size and 10 * @birds >= began
}

pub spec fn is_average(average: Weight?, load: Load, min_size: Int, began: Int) -> Bool {
  match average {
    some(weight) => load.is_large_enough(min_size, began)
      and is_rounded(weight.units, 1000 * load.weight.units, load.birds)
    none => not load.is_large_enough(min_size, began)
  }
}

// Returns none if the load is too small to stand for the birds that began its day. A load is
// picked, and not drawn at random, so it has to be a tenth of them as well as a sample's worth.
pub fn Load.average(self, min_size: SampleSize, began: Birds) -> Weight? {
  claim is_average(result, self, min_size, began)
  claim if result is some(average) { 10 <= average <= 200_000 }

  if @birds < min_size or i128(@birds) * 10 < began { return none }
  Weight(Grams.units(Int((i128(@weight.units) * 1000).div_round(@birds, :half_up) else never)))
}

pub spec fn Load.is_no_heavier(self, average: Weight) -> Bool {
  1000 * @weight.units <= @birds * average.units
}

pub spec fn Load.is_no_lighter(self, average: Weight) -> Bool {
  1000 * @weight.units >= @birds * average.units
}
