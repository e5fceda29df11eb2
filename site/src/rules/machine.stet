// What the maker has on file about each harvester.
import time
import ./catalog { Crop, Lot, Part }
import ./months { Calendar, Month, max_months }

pub type Hours = Size

// The date on which the warranty desk took a claim back.
pub data Withdrawal { month: Month, day: Int }

// A warranty claim, with its date and the hours at which it says that the part failed.
pub data Claim { month: Month, day: Int, hours: Hours, withdrawal: Withdrawal? = none }
  where hours > 0 and (withdrawal?.month else month) >= month

pub fn Claim.order(self) -> (Int, Int, Int) { (@month, @day, @hours) }

// A withdrawal is unknown before its own month, so that it changes no earlier verdict.
pub fn Claim.is_withdrawn(self, today: Month) -> Bool {
  claim if result { @month <= today }

  @withdrawal is some(it) and it.month <= today
}

// A claim stands from the month of its date until it's withdrawn.
pub fn Claim.stands(self, today: Month) -> Bool { @month <= today and not @is_withdrawn(today) }

// A part that was fitted at the factory. Its replacement comes from another lot, and isn't
// followed, so only the first claim that stands is used.
pub data Fitting { lot: Lot, claims: List<Claim> = [] } where claims.is_sorted_by(it => it.order())

// Returns the claim that's used at the end of `today`.
pub fn Fitting.first_claim(self, today: Month) -> Claim? {
  claim (result is none) == @claims.all(it => not it.stands(today))
  claim if result is some(first) { @claims.has(first) and first.stands(today) }

  // It's the first by date, and then by fewest hours.
  claim if result is some(first) {
    every it in @claims {
      it.is_withdrawn(today)
        or (first.month, first.day, first.hours) <= (it.month, it.day, it.hours)
    }
  }

  @claims.first_where(it => it.stands(today))
}

// Returns each withdrawal up to the end of `today`, by date, with the hours of its claim.
pub fn Fitting.withdrawals(self, today: Month) -> List<(Withdrawal, Hours)> {
  var found = List<(Withdrawal, Hours)>()
  for it in @claims {
    if it.is_withdrawn(today) and it.withdrawal is some(withdrawal) {
      found.push((withdrawal, it.hours))
    }
  }

  found.sorted_by(((withdrawal, _)) => (withdrawal.month, withdrawal.day))
}

// `label` is the serial as it's written, and `serial` is its number. `meter` has the hours that the
// meter is known to have reached by the end of every month. It never runs backward, and stands
// still after the records end.
//
// A meter shows zero until it's read, so `first_reading_month` is what tells a machine that hasn't
// been read from one that was read at zero. It's none if the machine has no reading at all.
pub data Machine {
  key serial: Int,
  label: Text,
  built_month: Month,
  built_day: Int,
  crop: Crop,
  meter: List<Hours>,
  first_reading_month: Month?,
  fittings: List<Fitting>,
} where meter.size == max_months and meter.is_sorted()

pub fn Machine.built_on(self, calendar: Calendar) -> time.Date {
  calendar.date(@built_month, @built_day)
}

pub fn Machine.has_been_read(self, today: Month) -> Bool {
  @first_reading_month is some(month) and month <= today
}

// A claim that counts falls in the month when the meter reached its hours, whatever its own date,
// so the two can't disagree.
pub fn Machine.claim_month(self, part: Part, today: Month) -> Month? {
  require part < @fittings.size
  claim every end in 0..=today {
    (result is some(month) and month <= end)
      == (@fittings[part].first_claim(today) is some(first) and first.hours <= @meter[end])
  }

  claim if result is some(month) { month <= today }

  first = try @fittings[part].first_claim(today)
  Month.of(try @meter[..=today].find_where(reading => reading >= first.hours))
}
