// A day's load of live birds, as the weighbridge gives it.
import ./averages { Average, is_average_of }
import ./units { Birds, Kilograms, SampleSize, Weight }

// A load's average has to be in this range, which catches tonnes or grams typed for kilograms.
pub const min_bird_grams = 10
pub const max_bird_grams = 200_000

// A load is picked, and not drawn at random. So to stand for the birds that began its day, it has
// to be this share of them, as well as a sample's worth.
const min_percent_of_flock = 10

// All that was shipped in a day, which may be nothing.
pub data Load { birds: Birds = 0, weight: Kilograms = 0 } where is_in_range(birds, weight)

pub fn is_in_range(birds: Birds, weight: Kilograms) -> Bool {
  claim result == (10 * birds <= weight.units <= 200 * 1000 * birds)

  i128(birds) * min_bird_grams <= weight.units <= i128(birds) * max_bird_grams
}

pub spec fn Load.is_large_enough(self, min_sample: Int, began: Int) -> Bool {
  @birds >= min_sample and 10 * @birds >= began
}

pub spec fn is_load_average(average: Average?, load: Load, min_sample: Int, began: Int) -> Bool {
  match average {
    some(found) => load.is_large_enough(min_sample, began)
      and is_average_of(found, 1000 * load.weight.units, load.birds)
    none => not load.is_large_enough(min_sample, began)
  }
}

// Returns none if the load is too small to stand for the birds that began its day.
pub fn Load.average(self, min_sample: SampleSize, began: Birds) -> Average? {
  claim is_load_average(result, self, min_sample, began)
  claim if result is some(average) { 10 <= average.weight <= 200_000 }

  if @birds < min_sample or i128(@birds) * 100 < i128(began) * min_percent_of_flock { return none }
  Average(i128(@weight.units) * 1000, @birds)
}

pub spec fn Load.is_no_heavier(self, average: Weight) -> Bool {
  1000 * @weight.units <= @birds * average.units
}

pub spec fn Load.is_no_lighter(self, average: Weight) -> Bool {
  1000 * @weight.units >= @birds * average.units
}
