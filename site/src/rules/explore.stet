// The figures behind the linked charts. Filters change these, and never the search, so nobody can
// make a batch appear by trying filters until one fits.
import ./catalog { Crop, Part, every_crop, max_crops }
import ./exposure {
  ChartBand, ChartBands, Unit, all_chart_bands, chart_band_count, one_chart_band, unit_of,
}
import ./fleet { Fleet, Run, is_idle_until_built }
import ./machine { Machine }
import ./months { Month, max_months }

part proofs/explore

pub data Months { first: Month, last: Month } where first <= last

pub const all_months = Months { first: 0, last: max_months - 1 }

// `built` and `crop` pick machines, and `bands` picks a stretch of each one's working life.
pub data Filter {
  built: Months = all_months,
  bands: ChartBands = all_chart_bands,
  crop: Crop? = none,
}

pub fn Filter.picks(self, unit: Unit) -> Bool {
  @built.first <= unit.built_month <= @built.last and (@crop is none or @crop == some(unit.crop))
}

pub fn Filter.picks_claim(self, unit: Unit) -> Bool { @picks(unit) and unit.failed_in(@bands) }

// One bar of a chart.
pub data Count { hours: Int = 0, in_run: Int = 0, outside: Int = 0 }

pub fn Count.claims(self) -> Int { @in_run + @outside }

// The claims below hold for each of a bar's three figures.
pub type Figure = hours | in_run | outside

pub spec fn Count.figure(self, figure: Figure) -> Int {
  match figure {
    :hours => @hours
    :in_run => @in_run
    :outside => @outside
  }
}

// What one unit should bring to a figure. This doesn't use `picks`, so that it checks that too.
pub spec fn brought_by(unit: Unit, run: Run?, filter: Filter, figure: Figure) -> Int {
  if unit.built_month < filter.built.first or unit.built_month > filter.built.last { return 0 }
  if filter.crop is some(crop) and crop != unit.crop { return 0 }
  is_in_run = run is some(named) and named.first <= unit.serial <= named.last
  match figure {
    :hours => unit.hours_in(filter.bands)
    :in_run => Int(unit.failed_in(filter.bands) and is_in_run)
    :outside => Int(unit.failed_in(filter.bands) and not is_in_run)
  }
}

pub spec fn total_of(units: [Unit], run: Run?, filter: Filter, figure: Figure) -> Int {
  units.sum(unit => brought_by(unit, run, filter, figure))
}

pub spec fn Count.is_total_of(self, units: [Unit], run: Run?, filter: Filter) -> Bool {
  @hours == total_of(units, run, filter, :hours)
    and @in_run == total_of(units, run, filter, :in_run)
    and @outside == total_of(units, run, filter, :outside)
}

pub spec fn add_up(bars: [Count], units: [Unit], run: Run?, filter: Filter) -> Bool {
  every figure: Figure {
    bars.sum(bar => bar.figure(figure)) == total_of(units, run, filter, figure)
  }
}

pub fn count(units: [Unit], run: Run?, filter: Filter) -> Count {
  claim result.is_total_of(units, run, filter)
  claim result.in_run + result.outside == units.count(unit => filter.picks_claim(unit))
  claim result.in_run == units.count(
    unit => filter.picks_claim(unit) and run is some(named) and named.has(unit.serial)
  )
  claim result.hours
    == units.sum(unit => if filter.picks(unit) { unit.hours_in(filter.bands) } else { 0 })

  // No filter conjures up an hour that wasn't worked, and with no filter nothing is hidden.
  claim result.hours <= units.sum(unit => unit.hours)
  claim if filter == (Filter {}) { result.hours == units.sum(unit => unit.hours) }
  claim if filter == (Filter {}) {
    result.in_run + result.outside == units.count(unit => unit.has_failed())
  }

  var total = Count {}
  for unit in units {
    if not filter.picks(unit) { continue }
    total.hours += unit.hours_in(filter.bands)
    if not unit.failed_in(filter.bands) { continue }
    if run is some(named) and named.has(unit.serial) {
      total.in_run += 1
    } else {
      total.outside += 1
    }
  }

  total
}

// Each chart follows the other charts' filters, and keeps all of its own bars to choose from. The
// bars that are picked add up to the same whole in every chart.
pub fn by_build_month(units: [Unit], run: Run?, filter: Filter) -> List<Count> {
  claim result.size == max_months
  claim every month in 0..max_months {
    result[month].is_total_of(units, run, Filter {
      ..filter,
      built: Months { first: month, last: month },
    })
  }

  claim add_up(result[filter.built.first..=filter.built.last], units, run, filter)

  bars = List.filled_by(max_months, month => count(units, run, Filter {
    ..filter,
    built: Months { first: month, last: month },
  }))

  prove every figure: Figure {
    bars[filter.built.first..=filter.built.last].sum(bar => bar.figure(figure))
      == total_of(units, run, filter, figure)
  } by {
    month_bars_add_up(bars, units, run, filter, filter.built.last, figure)
  }

  bars
}

pub fn by_chart_band(units: [Unit], run: Run?, filter: Filter) -> List<Count> {
  claim result.size == chart_band_count
  claim every band in 0..chart_band_count {
    result[band].is_total_of(units, run, Filter { ..filter, bands: one_chart_band(band) })
  }

  claim add_up(result[filter.bands.first..=filter.bands.last], units, run, filter)

  bars = List.filled_by(chart_band_count, band => count(units, run, Filter {
    ..filter,
    bands: one_chart_band(band),
  }))

  prove every figure: Figure {
    bars[filter.bands.first..=filter.bands.last].sum(bar => bar.figure(figure))
      == total_of(units, run, filter, figure)
  } by {
    band_bars_add_up(bars, units, run, filter, filter.bands.last, figure)
  }

  bars
}

pub fn by_crop(units: [Unit], run: Run?, filter: Filter) -> List<Count> {
  claim result.size == max_crops
  claim every crop: Crop {
    result[crop].is_total_of(units, run, Filter { ..filter, crop })
  }

  claim if filter.crop is none { add_up(result, units, run, filter) }

  bars = every_crop().map(crop => count(units, run, Filter { ..filter, crop }))
  prove every figure: Figure {
    if filter.crop is none {
      bars.sum(bar => bar.figure(figure)) == total_of(units, run, filter, figure)
    }
  } by {
    crops_add_up(units, run, filter, figure)
  }

  bars
}

// What the machines' meters had brought to a figure by the end of a month, with the claims that are
// known `today`.
pub spec fn known_by(
  machines: [Machine],
  part: Part,
  today: Month,
  month: Int,
  run: Run?,
  filter: Filter,
  figure: Figure,
) -> Int {
  if month < 0 or month > today { return 0 }
  machines.sum(machine => if part < machine.fittings.size {
    brought_by(unit_of(machine, part, today).up_to(machine.meter[month]), run, filter, figure)
  } else {
    0
  })
}

// Returns each part that has worked by the end of `month`, as far as its meter had gone by then.
fn units_as_read(machines: [Machine], part: Part, today: Month, month: Month) -> List<Unit> {
  proved require month <= today and every machine in machines { part < machine.fittings.size }
  claim result == as_read(machines, part, today, month)

  var units = List<Unit>()
  for machine in machines {
    reading = machine.meter[month]
    if reading > 0 { units.push(unit_of(machine, part, today).up_to(reading)) }
  }

  units
}

// Returns what each month's readings added, up to `today`. A late claim goes back to its reading.
pub fn by_calendar_month(
  fleet: Fleet,
  part: Part,
  today: Month,
  run: Run?,
  filter: Filter,
) -> List<Count> {
  require part < fleet.catalog.parts.size
  claim result.size == today + 1
  claim every month, bar in result {
    every figure: Figure {
      bar.figure(figure)
        == known_by(fleet.machines, part, today, month, run, filter, figure)
          - known_by(fleet.machines, part, today, month - 1, run, filter, figure)
    }
  }

  claim add_up(result, fleet.units(part, today), run, filter)

  // No month takes back an hour or a claim.
  claim every bar in result {
    every figure: Figure { bar.figure(figure) >= 0 }
  }

  var bars = List<Count>(), before = Count {}
  for month in 0..today + 1 {
    invariant every figure: Figure {
      before.figure(figure) == known_by(fleet.machines, part, today, month - 1, run, filter, figure)
    }

    invariant every figure: Figure { bars.sum(bar => bar.figure(figure)) == before.figure(figure) }

    after = count(units_as_read(fleet.machines, part, today, month), run, filter)
    prove every figure: Figure {
      after.figure(figure) == known_by(fleet.machines, part, today, month, run, filter, figure)
    } by {
      unread_bring_nothing(fleet.machines, part, today, month, run, filter, figure)
    }

    prove every figure: Figure { after.figure(figure) >= before.figure(figure) } by {
      records_only_grow(fleet.machines, part, today, month, run, filter, figure)
    }

    bars.push(Count {
      hours: after.hours - before.hours,
      in_run: after.in_run - before.in_run,
      outside: after.outside - before.outside,
    })

    before = after
  }

  prove every figure: Figure {
    before.figure(figure) == total_of(fleet.units(part, today), run, filter, figure)
  } by {
    unbuilt_bring_nothing(
      fleet.machines,
      fleet.units(part, today),
      part,
      today,
      run,
      filter,
      figure,
    )
  }

  bars
}

// In a month when no meter moves, the calendar gains no hour and no claim.
pub proof fn idle_month_adds_nothing(
  machines: [Machine],
  part: Part,
  today: Month,
  month: Month,
  run: Run?,
  filter: Filter,
  figure: Figure,
) {
  require 0 < month <= today
  require every machine in machines { machine.meter[month] == machine.meter[month - 1] }
  claim known_by(machines, part, today, month, run, filter, figure)
    == known_by(machines, part, today, month - 1, run, filter, figure)
}
