// Small hand-made records for the tests of the rules.
import time
import ./catalog { Catalog, Crop, Lot }
import ./exposure { Unit }
import ./fleet { Fleet }
import ./machine { Claim, Fitting, Hours, Machine, Withdrawal }
import ./months { Calendar, Month, max_months }

pub const lot_a = Lot { code: "HA-01", supplier: "Halden" }
pub const lot_b = Lot { code: "KO-01", supplier: "Korvik" }
pub const bearing = 0
pub const pump = 1
pub const wheat = 0
pub const rice = 1

// This machine works 200 hours in July 2024, and 150 more in July 2025. Only its bearing has
// claims.
pub fn harvester(serial: Int, claims: [Claim] = [], built_month: Month = 0) -> Machine {
  Machine {
    serial,
    label: "H{serial}",
    built_month,
    built_day: 9,
    crop: wheat,
    meter: List.filled_by(max_months, month => if month < 6 {
      0
    } else if month < 18 {
      200
    } else {
      350
    }),
    first_reading_month: 6,
    fittings: [Fitting { lot: lot_a, claims }, Fitting { lot: lot_a }],
  }
}

pub fn claimed(hours: Hours, month: Month) -> Claim { Claim { month, day: 20, hours } }

pub fn withdrawn(made: Claim, month: Month) -> Claim {
  Claim { ..made, withdrawal: Withdrawal { month, day: 25 } }
}

pub fn fleet_of(machines: [Machine]) -> Fleet? {
  catalog = Catalog { parts: ["Bearing", "Pump"], crops: ["Wheat", "Rice"], suppliers: ["Halden"] }
  Fleet.of(
    catalog,
    Calendar { start: time.YearMonth { year: 2024, month: 1 }, last_month: 35 },
    machines,
  )
}

pub fn working(hours: Hours, lot: Lot = lot_a) -> Unit {
  Unit { serial: 0, built_month: 0, crop: wheat, lot, hours, state: :working }
}

pub fn failed(hours: Hours, lot: Lot = lot_a) -> Unit {
  Unit { ..working(hours, lot: lot), state: :failed }
}

// Gives the units the serial numbers 100, 101 and so on.
pub fn numbered(units: [Unit]) -> List<Unit> {
  List.filled_by(units.size, i => Unit { ..units[i], serial: 100 + i })
}

pub type SampleHours = Int where 0 <= it <= 2000
pub data Sample { hours: SampleHours, has_failed: Bool, crop: Crop, is_lot_a: Bool }

pub fn units_from(samples: [Sample]) -> List<Unit> {
  numbered(samples.map(sample => Unit {
    ..working(sample.hours, lot: if sample.is_lot_a { lot_a } else { lot_b }),
    crop: sample.crop,
    state: if sample.has_failed and sample.hours > 0 { :failed } else { :working },
  }))
}
