// Makes up a machine's hour meter: months of nothing, and then the harvest.
import random { Rng }
import time
import ../rules/machine { Hours }
import ../rules/months { Calendar, Month, max_months }
import ./maker { MadeUpCrop }

pub const last_month = 35
pub const three_years = Calendar { start: time.YearMonth { year: 2024, month: 1 }, last_month }

// January is month 1.
table usual_hours(crop: MadeUpCrop, month_of_year: Int) -> Int {
  :wheat    | 6  => 40
  :wheat    | 7  => 200
  :wheat    | 8  => 120
  :maize    | 9  => 40
  :maize    | 10 => 200
  :maize    | 11 => 110
  :soybeans | 9  => 110
  :soybeans | 10 => 160
  :soybeans | 11 => 30
  :rice     | 8  => 70
  :rice     | 9  => 190
  :rice     | 10 => 130
  _         | _  => 0
}

pub fn draw_meter(edit rng: Rng, built_month: Month, crop: MadeUpCrop) -> List<Hours> {
  // A few machines sit in a dealer's yard for a year or more.
  months_unsold = if rng.chance(0.08) { rng.between(12, 40) } else { rng.between(1, 3) }
  farm_size = 0.5 + 0.85 * rng.float()

  var meter = List<Hours>(), total: Hours = 0
  for month in 0..max_months {
    if built_month + months_unsold <= month <= last_month {
      weather = 0.8 + 0.4 * rng.float()
      total += (F64(usual_hours(crop, month % 12 + 1)) * farm_size * weather).to_int_clamped(0, 744)
    }

    meter.push(total)
  }

  meter
}
