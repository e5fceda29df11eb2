import ./examples {
  bearing, claimed, Sample, failed, fleet_of, harvester, numbered, units_from, working,
}

fn total(bars: [Count]) -> Count {
  Count {
    hours: bars.sum(bar => bar.hours),
    in_run: bars.sum(bar => bar.in_run),
    outside: bars.sum(bar => bar.outside),
  }
}

test "a filter on hours takes only the hours and the claims in its bands" {
  units = numbered([failed(50), failed(150), failed(300), failed(301), working(120)])
  filter = Filter { bands: ChartBands { first: 1, last: 2 } }
  expect count(units, Run { first: 100, last: 101 }, filter)
    == Count { hours: 470, in_run: 1, outside: 1 }
}

test "the calendar has each hour and claim in the month when it happened" {
  fleet = fleet_of([harvester(1, claims: [claimed(260, 18)]), harvester(2)])
    else panic("they're in order")
  months = by_calendar_month(fleet, bearing, 20, none, Filter {})
  expect months.size == 21
  expect months[6] == Count { hours: 400 } and months[18] == Count { hours: 210, outside: 1 }
  expect total(months) == Count { hours: 610, outside: 1 }
}

test "a late claim joins the calendar in the month of the reading that reached it" {
  fleet = fleet_of([harvester(1, claims: [claimed(120, 20)])]) else panic("there's only one")
  expect total(by_calendar_month(fleet, bearing, 19, none, Filter {})) == Count { hours: 350 }
  months = by_calendar_month(fleet, bearing, 20, none, Filter {})
  expect months[6] == Count { hours: 120, outside: 1 } and total(months) == months[6]
}

test "under any filter, each chart's picked bars add up to the same whole" (
  samples: List<Sample>,
  filter: Filter,
) {
  var units = units_from(samples)
  for i, edit unit in units { unit.built_month = i * 7 % max_months }
  run = Run { first: 102, last: 105 }
  whole = count(units, run, filter)
  crops = by_crop(units, run, filter)
  expect total(by_chart_band(units, run, filter)[filter.bands.first..=filter.bands.last]) == whole
  expect total(by_build_month(units, run, filter)[filter.built.first..=filter.built.last]) == whole
  expect (if filter.crop is some(crop) { crops[crop] } else { total(crops) }) == whole
}
