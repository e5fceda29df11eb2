// Each month is judged afresh, so a lot that was named can drop out. This finds such a lot.
import ./catalog { Lot, Part }
import ./fleet { Fleet }
import ./months { Month, month_count }
import ./study { study_of }

// The lot that one part of one fleet named at the end of each month, if it named any.
pub type History { named: List<Lot?> } where named.size == month_count

pub data DroppedLot { lot: Lot, last_named: Month }

pub fn history_of(fleet: Fleet, part: Part) -> History {
  History { named: List.filled_by(month_count, month => study_of(fleet, part, month).blamed_lot()) }
}

// Looks for the latest month before `today` that named a lot which isn't named today.
pub fn History.dropped_lot(self, today: Month) -> DroppedLot? {
  for month in reverse 0..today {
    if @named[month] is some(lot) and @named[today] != some(lot) {
      return DroppedLot { lot, last_named: month }
    }
  }

  none
}
