// Makes a fleet of records that have passed their checks.
import time
import ../rules/catalog { Catalog }
import ../rules/fleet { Fleet }
import ../rules/machine { Claim, Fitting, Machine, Withdrawal }
import ../rules/meter { Reading, meter_from }
import ../rules/months { Calendar, Month }
import ./builds { Build }
import ./cross_checks { FiledClaim, SoundRecords }

pub fn assemble(records: SoundRecords) -> Fleet {
  builds = records.builds
  var suppliers = List<Text>()
  for supplier in builds.suppliers { suppliers.push(supplier) }
  catalog = Catalog { parts: builds.parts.keys(), crops: builds.crops.keys(), suppliers }
  var machines = builds.machines.map(
    (_, build) => machine_of(records, build, catalog) else panic("sound records leave nothing out")
  )
  machines.sort_by(machine => machine.serial)
  Fleet.of(catalog, records.calendar, machines) else panic("sound records keep a fleet's rules")
}

fn machine_of(records: SoundRecords, build: Build, catalog: Catalog) -> Machine? {
  (calendar, label) = (records.calendar, build.serial.label)
  built = (try build.built).value
  var fittings = List<Fitting>(), claim_dates = Set<time.Date>()
  for part in catalog.parts {
    var claims = List<Claim>()
    if records.claims.get((label, part)) is some(filed) {
      claims = filed.map(it => claim_of(calendar, it)).sorted_by(it => it.order())
      for it in filed { claim_dates.add(it.date) }
    }

    fittings.push(Fitting { lot: try (try build.lots.get(part)).value, claims })
  }

  readings = readings_that_count(records, label, claim_dates)
  Machine {
    serial: build.serial.number,
    label,
    built_month: month_of(calendar, built),
    built_day: built.day,
    crop: try catalog.crops.find((try build.crop).value),
    meter: meter_from(readings),
    first_reading_month: readings.map(it => it.month).min(),
    fittings,
  }
}

// A reading that has the date of any claim on its machine counts as no reading, whatever the part,
// and even if the claim is withdrawn. Otherwise a failure would be counted at once, while the sound
// machines' hours waited for their next routine reading.
fn readings_that_count(
  records: SoundRecords,
  label: Text,
  claim_dates: Set<time.Date>,
) -> List<Reading> {
  filed = records.readings.get(label) else return []
  filed
    .filter(it => not claim_dates.has(it.date))
    .map(it => Reading { month: month_of(records.calendar, it.date), hours: it.hours })
}

fn claim_of(calendar: Calendar, filed: FiledClaim) -> Claim {
  Claim {
    month: month_of(calendar, filed.date),
    day: filed.date.day,
    hours: filed.hours,
    withdrawal: filed.withdrawn.map(date => Withdrawal {
      month: month_of(calendar, date),
      day: date.day,
    }),
  }
}

fn month_of(calendar: Calendar, date: time.Date) -> Month {
  calendar.start.months_until(date.year_month())
}
