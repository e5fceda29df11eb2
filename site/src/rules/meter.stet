// What an hour meter shows at the end of each month, if it's only read now and then.
import ./machine { Hours }
import ./months { Month, max_months }

pub data Reading { month: Month, hours: Hours }

pub fn meter_from(readings: [Reading]) -> List<Hours> {
  claim result.size == max_months and result.is_sorted()
  claim every month in 0..max_months {
    every it in readings { it.month > month or it.hours <= result[month] }
  }

  // No hour is guessed, and none is taken from a later reading.
  claim every month in 0..max_months {
    result[month] == 0 or readings.any(it => it.month <= month and it.hours == result[month])
  }

  var meter = List<Hours>(), highest: Hours = 0
  for month in 0..max_months {
    for it in readings {
      if it.month == month { highest = max(highest, it.hours) }
    }

    meter.push(highest)
  }

  meter
}

test "a meter shows its highest reading so far, or zero" {
  readings = [(4, 90), (2, 30), (2, 50), (2, 40)].map(((month, hours)) => Reading { month, hours })
  expect meter_from(readings)[..6] == [0, 0, 50, 50, 90, 90]
  expect meter_from([]).all(hours => hours == 0)
}
