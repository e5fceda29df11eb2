// The figures behind the linked charts. Filters change these, and never the search, so nobody can
// make a batch appear by trying filters until one fits.
import ./catalog { Crop, Part }
import ./exposure { Bands, Unit, all_bands, band_count, one_band }
import ./fleet { Fleet, Run }
import ./months { Month, last_month, month_count }

pub data Months { first: Month, last: Month } where first <= last

// `built` and `crop` pick machines, and `bands` picks a stretch of each one's working life.
pub data Filter {
  built: Months = Months { first: 0, last: last_month },
  bands: Bands = all_bands,
  crop: Crop? = none,
}

pub fn Filter.picks(self, unit: Unit) -> Bool {
  @built.first <= unit.built_month <= @built.last and (@crop is none or @crop == some(unit.crop))
}

pub fn Filter.picks_claim(self, unit: Unit) -> Bool { @picks(unit) and unit.failed_in(@bands) }

// One bar of a chart.
pub data Count { hours: Int = 0, in_run: Int = 0, outside: Int = 0 }

pub fn Count.claims(self) -> Int { @in_run + @outside }

pub fn count(units: [Unit], run: Run?, filter: Filter) -> Count {
  claim result.in_run + result.outside == units.count(unit => filter.picks_claim(unit))
  claim result.in_run == units.count(
    unit => filter.picks_claim(unit) and run is some(named) and named.has(unit.serial)
  )
  claim result.hours
    == units.sum(unit => if filter.picks(unit) { unit.hours_in(filter.bands) } else { 0 })

  // No filter conjures up an hour that wasn't worked, and with no filter nothing is hidden.
  claim result.hours <= units.sum(unit => unit.hours)
  claim if filter == (Filter {}) {
    result.in_run + result.outside == units.count(unit => unit.has_failed)
  }

  var total = Count {}
  for unit in units {
    if not filter.picks(unit) { continue }
    total.hours += unit.hours_in(filter.bands)
    if not unit.failed_in(filter.bands) { continue }
    if run is some(named) and named.has(unit.serial) {
      total.in_run += 1
    } else {
      total.outside += 1
    }
  }

  total
}

// Each chart follows the other charts' filters, and keeps all of its own bars to choose from.
pub fn by_build_month(units: [Unit], run: Run?, filter: Filter) -> List<Count> {
  List.filled_by(month_count, month => count(units, run, Filter {
    ..filter,
    built: Months { first: month, last: month },
  }))
}

pub fn by_band(units: [Unit], run: Run?, filter: Filter) -> List<Count> {
  List.filled_by(band_count, band => count(units, run, Filter { ..filter, bands: one_band(band) }))
}

pub fn by_crop(units: [Unit], run: Run?, filter: Filter) -> List<Count> {
  Crop.all.map(crop => count(units, run, Filter { ..filter, crop }))
}

// Returns what each month up to `today` added to the records.
pub fn by_calendar_month(
  fleet: Fleet,
  part: Part,
  today: Month,
  run: Run?,
  filter: Filter,
) -> List<Count> {
  var before = Count {}
  List.filled_by(today + 1, month => {
    after = count(fleet.units(part, month), run, filter)
    added = Count {
      hours: after.hours - before.hours,
      in_run: after.in_run - before.in_run,
      outside: after.outside - before.outside,
    }

    before = after
    added
  })
}
