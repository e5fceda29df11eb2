import ./examples { Sample, failed, units_from, working }

fn percents(units: [Unit]) -> List<(Int, F64)> {
  failure_curve(units).map(step => (step.hours, (step.share_failed * 100.0).round_to(3)))
}

test "a part drops out of the estimate at the hours that it has reached" {
  // One of 10 fails at 50 hours. Three then drop out, and one of the 6 that are left fails.
  units = [failed(200), failed(50)] + List.filled(3, working(100)) + List.filled(5, working(300))
  expect percents(units) == [(0, 0.0), (50, 10.0), (200, 25.0), (300, 25.0)]
}

test "a part that's working at the age when another fails was at risk too" {
  expect percents(List.filled(4, working(80)) + [failed(80)]) == [(0, 0.0), (80, 20.0), (80, 20.0)]
}

test "a curve stops where fewer than five parts are left" {
  expect percents([working(10), working(20), working(30), working(40), failed(900)])
    == [(0, 0.0), (10, 0.0)]
  expect percents(List.filled(4, failed(10)) + List.filled(9, working(0))) == []
}

test "unused parts don't flatter a curve" (samples: List<Sample>) {
  units = units_from(samples)
  expect failure_curve(units + List.filled(20, working(0))) == failure_curve(units)
}

test "a whole curve agrees with a working that goes an hour at a time" (samples: List<Sample>) {
  // With so few ages there are many ties, and the five that are added make sure of a curve.
  units = units_from(samples.map(sample => Sample { ..sample, hours: sample.hours % 7 }))
    + [failed(2), working(2), failed(4), working(5), working(6)]
  curve = failure_curve(units)
  var hour = 0, surviving = 1.0
  while units.count(unit => unit.hours > hour) >= 5 {
    hour += 1
    failures = units.count(unit => unit.has_failed() and unit.hours == hour)
    surviving *= 1.0 - F64(failures) / F64(units.count(unit => unit.hours >= hour))
    step = curve.last_where(it => it.hours <= hour) else panic("a curve starts at no hours")
    expect step.share_failed.is_near(1.0 - surviving, 1e-12)
  }

  expect curve.last()?.hours == some(hour)
}
