// What the maker has on file about each harvester.
import time
import ./catalog { Crop, Lot, Part }
import ./months { Calendar, Month, max_months }

pub type Hours = Size

// A part that was fitted at the factory. If a warranty claim was made on it, `failed_at` is what
// the hour meter showed. Its replacement comes from another lot, and isn't followed.
pub data Fitting { lot: Lot, failed_at: Hours? = none } where failed_at != some(0)

// `label` is the serial as it's written, and `serial` is its number. `readings` has the hour meter
// at the end of every month. A meter never runs backward, and stands still after the records end.
pub data Machine {
  key serial: Int,
  label: Text,
  built_month: Month,
  built_day: Int,
  crop: Crop,
  readings: List<Hours>,
  fittings: List<Fitting>,
} where readings.size == max_months and readings.is_sorted()

pub fn Machine.built_on(self, calendar: Calendar) -> time.Date {
  calendar.date(@built_month, @built_day)
}

// A claim falls in the month when the meter reached its hours, so the two can't disagree.
pub fn Machine.claim_month(self, part: Part) -> Month? {
  require part < @fittings.size
  claim every today in 0..max_months {
    (result is some(month) and month <= today)
      == (@fittings[part].failed_at is some(hours) and hours <= @readings[today])
  }

  failed_at = try @fittings[part].failed_at
  Month.of(try @readings.find_where(reading => reading >= failed_at))
}
