part of explore

// If two filters divide each unit's figure between them, they divide the total too.
proof fn totals_split(
  units: [Unit],
  run: Run?,
  both: Filter,
  early: Filter,
  late: Filter,
  figure: Figure,
) {
  require every unit in units {
    brought_by(unit, run, both, figure)
      == brought_by(unit, run, early, figure) + brought_by(unit, run, late, figure)
  }

  claim total_of(units, run, both, figure)
    == total_of(units, run, early, figure) + total_of(units, run, late, figure)

  if units.size > 0 {
    totals_split(units[..units.size - 1], run, both, early, late, figure)
  }
}

proof fn month_bars_add_up(
  bars: [Count],
  units: [Unit],
  run: Run?,
  filter: Filter,
  last: Month,
  figure: Figure,
) {
  require bars.size == max_months and filter.built.first <= last
  require every month in 0..max_months {
    bars[month].figure(figure) == total_of(
      units,
      run,
      Filter { ..filter, built: Months { first: month, last: month } },
      figure,
    )
  }

  decreases last
  claim bars[filter.built.first..=last].sum(bar => bar.figure(figure))
    == total_of(units, run, Filter { ..filter, built: Months { ..filter.built, last } }, figure)

  if last > filter.built.first {
    month_bars_add_up(bars, units, run, filter, last - 1, figure)
  }
}

proof fn band_bars_add_up(
  bars: [Count],
  units: [Unit],
  run: Run?,
  filter: Filter,
  last: ChartBand,
  figure: Figure,
) {
  require bars.size == chart_band_count and filter.bands.first <= last
  require every band in 0..chart_band_count {
    bars[band].figure(figure)
      == total_of(units, run, Filter { ..filter, bands: one_chart_band(band) }, figure)
  }

  decreases last
  claim bars[filter.bands.first..=last].sum(bar => bar.figure(figure))
    == total_of(units, run, Filter { ..filter, bands: ChartBands { ..filter.bands, last } }, figure)

  if last > filter.bands.first {
    band_bars_add_up(bars, units, run, filter, last - 1, figure)
    both = Filter { ..filter, bands: ChartBands { ..filter.bands, last } }
    early = Filter { ..filter, bands: ChartBands { ..filter.bands, last: last - 1 } }
    late = Filter { ..filter, bands: one_chart_band(last) }
    totals_split(units, run, both, early, late, figure)
  }
}

proof fn crops_add_up(units: [Unit], run: Run?, filter: Filter, figure: Figure) {
  require filter.crop is none
  claim every_crop().sum(crop => total_of(units, run, Filter { ..filter, crop }, figure))
    == total_of(units, run, filter, figure)
}

spec fn as_read(machines: [Machine], part: Part, today: Month, month: Month) -> [Unit] {
  last = machines.last() else return []
  earlier = as_read(machines[..machines.size - 1], part, today, month)
  if last.meter[month] == 0 or part >= last.fittings.size { return earlier }
  earlier + [unit_of(last, part, today).up_to(last.meter[month])]
}

proof fn unread_bring_nothing(
  machines: [Machine],
  part: Part,
  today: Month,
  month: Month,
  run: Run?,
  filter: Filter,
  figure: Figure,
) {
  require month <= today
  claim total_of(as_read(machines, part, today, month), run, filter, figure)
    == known_by(machines, part, today, month, run, filter, figure)

  if machines.size > 0 {
    unread_bring_nothing(machines[..machines.size - 1], part, today, month, run, filter, figure)
  }
}

proof fn unbuilt_bring_nothing(
  machines: [Machine],
  units: [Unit],
  part: Part,
  today: Month,
  run: Run?,
  filter: Filter,
  figure: Figure,
) {
  require every machine in machines {
    part < machine.fittings.size and is_idle_until_built(machine)
  }

  require units
    == machines.filter(it => it.built_month <= today).map(it => unit_of(it, part, today))
  claim total_of(units, run, filter, figure)
    == known_by(machines, part, today, today, run, filter, figure)

  rest = machines.size - 1
  if rest >= 0 {
    earlier =
      machines[..rest].filter(it => it.built_month <= today).map(it => unit_of(it, part, today))
    unbuilt_bring_nothing(machines[..rest], earlier, part, today, run, filter, figure)
  }
}

proof fn records_only_grow(
  machines: [Machine],
  part: Part,
  today: Month,
  month: Month,
  run: Run?,
  filter: Filter,
  figure: Figure,
) {
  require month <= today
  claim known_by(machines, part, today, month, run, filter, figure)
    >= known_by(machines, part, today, month - 1, run, filter, figure)

  if machines.size > 0 {
    records_only_grow(machines[..machines.size - 1], part, today, month, run, filter, figure)
  }
}
