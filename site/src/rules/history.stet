// Each month is judged afresh, so a lot that was named can drop out. This finds such a lot.
import ./catalog { Lot, Part }
import ./exposure { Unit, unit_of }
import ./fleet { Fleet }
import ./machine { Claim, Machine }
import ./months { Month }
import ./study { study_of }

part proofs/history

// The lot that one part of one fleet named at the end of each month, if it named any.
pub type History { named: List<Lot?> }

pub data DroppedLot { lot: Lot, last_named: Month }

pub fn history_of(fleet: Fleet, part: Part) -> History {
  require part < fleet.catalog.parts.size
  claim result.named.size == fleet.calendar.last_month + 1
  claim every month in 0..=fleet.calendar.last_month {
    result.named[month] == study_of(fleet, part, month).blamed_lot()
  }

  History {
    named: List.filled_by(
      fleet.calendar.month_count(),
      month => study_of(fleet, part, month).blamed_lot(),
    ),
  }
}

pub spec fn History.has_dropped_out(self, month: Month, today: Month) -> Bool {
  require month < @named.size and today < @named.size

  @named[month] is not none and @named[month] != @named[today]
}

// Looks for the latest month before `today` that named a lot which isn't named today.
pub fn History.dropped_lot(self, today: Month) -> DroppedLot? {
  require today < @named.size
  claim (result is none) == every month in 0..today { not @has_dropped_out(month, today) }
  claim if result is some(DroppedLot { lot, last_named }) {
    last_named < today
      and @named[last_named] == some(lot)
      and every month in last_named + 1..today { not @has_dropped_out(month, today) }
  }

  // Nobody is told to doubt a lot that's named today, or that has been named since.
  claim if result is some(DroppedLot { lot, last_named }) {
    every month in last_named + 1..=today { @named[month] != some(lot) }
  }

  // Whoever began a recall last month is told at once.
  claim if today > 0 and @named[today - 1] is some(lot) and @named[today] != some(lot) {
    result == some(DroppedLot { lot, last_named: today - 1 })
  }

  for month in reverse 0..today {
    if @named[month] is some(lot) and @named[today] != some(lot) {
      return DroppedLot { lot, last_named: month }
    }
  }

  none
}

// A part's claims as they were on file at the end of `today`, with no later withdrawal.
pub spec fn on_file(claims: [Claim], today: Month) -> [Claim] {
  claims.filter(it => it.month <= today).map(it => Claim {
    ..it,
    withdrawal: if it.withdrawal is some(dated) and dated.month <= today { dated } else { none },
  })
}

// Two records of a machine look the same until the end of `today`, whatever they say after it.
pub spec fn look_alike(a: Machine, b: Machine, part: Part, today: Month) -> Bool {
  if part >= a.fittings.size or part >= b.fittings.size { return false }
  (fitted_a, fitted_b) = (a.fittings[part], b.fittings[part])
  (a.serial, a.built_month, a.crop, fitted_a.lot) == (b.serial, b.built_month, b.crop, fitted_b.lot)
    and (every month in 0..=today { a.meter[month] == b.meter[month] })
    and on_file(fitted_a.claims, today) == on_file(fitted_b.claims, today)
}

pub spec fn all_look_alike(a: [Machine], b: [Machine], part: Part, today: Month) -> Bool {
  a.size == b.size and every i in 0..a.size { look_alike(a[i], b[i], part, today) }
}

// No later machine, reading, claim or withdrawal changes a month's study, or the lot that has
// dropped out.
pub proof fn later_records_change_nothing(a: Fleet, b: Fleet, part: Part, today: Month) {
  require today <= a.calendar.last_month and today <= b.calendar.last_month
  require part < a.catalog.parts.size and part < b.catalog.parts.size
  require all_look_alike(a.built_by(today), b.built_by(today), part, today)
  claim study_of(a, part, today) == study_of(b, part, today)
  claim history_of(a, part).dropped_lot(today) == history_of(b, part).dropped_lot(today)

  prove every month in 0..=today { study_of(a, part, month) == study_of(b, part, month) } by {
    same_units(a, b, part, today, month)
  }

  same_dropped_lot(history_of(a, part), history_of(b, part), today)
}
