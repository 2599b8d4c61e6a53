// The average weight of a sample's or a load's birds.
import ./units { Grams, Weight, is_rounded, max_units }

pub data Average {
  weight: Weight,
  is_exact: Bool,  // False if the weight had to be rounded to the milligram.
}

pub spec fn is_average_of(average: Average, milligrams: Int, birds: Int) -> Bool {
  is_rounded(average.weight.units, milligrams, birds)
    and average.is_exact == (average.weight.units * birds == milligrams)
}

// `milligrams` is what the birds weigh together.
pub fn Average.new(milligrams: i128, birds: Int) -> Average {
  proved require 0 < birds <= milligrams <= birds * max_units
  claim is_average_of(result, milligrams, birds)

  rounded = milligrams.div_round(birds, :half_up) else never
  Average { weight: Grams.units(Int(rounded)), is_exact: rounded * birds == milligrams }
}

expect Average(120_003, 3) == Average { weight: 40.001, is_exact: true }
expect Average(120_004, 3) == Average { weight: 40.001, is_exact: false }
