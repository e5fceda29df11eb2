import ./examples { Sample, failed, rice, units_from, working }

fn expected(units: [Unit]) -> List<Int> { score(units).map(scored => scored.expected) }

test "a failure is shared out by the hours that were worked" {
  // There's one failure in 200 hours.
  expect expected([failed(50), working(100), working(50), working(0)])
    == [250_000, 500_000, 250_000, 0]
}

test "a young part isn't expected to fail at an age that it hasn't reached" {
  expect expected([failed(150), working(250), working(100)]) == [333_333, 666_666, 0]
}

test "a failure in one crop says nothing about another" {
  in_rice = Unit { ..working(80), crop: rice }
  expect expected([failed(80), working(80), in_rice]) == [500_000, 500_000, 0]
}

test "a fleet that hasn't worked has nothing to expect" {
  expect expected([]) == []
  expect expected([working(0), working(0)]) == [0, 0]
}

test "the expected failures add up to the real ones, but for rounding" (samples: List<Sample>) {
  units = units_from(samples)
  shortfall = units.count(unit => unit.has_failed()) * one_failure - expected(units).sum()
  expect 0 <= shortfall <= units.size * 12
}

test "unused machines change nobody's score" (samples: List<Sample>) {
  units = units_from(samples)
  expect expected([working(0)] + units + [working(0)]) == [0] + expected(units) + [0]
}

type Head = Int where 0 <= it <= 97_999

fn hours_in_band_of(failure: Unit, unit: Unit) -> Int {
  start = (failure.hours - 1) / 100 * 100
  if unit.crop == failure.crop { (unit.hours - start).clamp(0, 100) } else { 0 }
}

test "however late a failure is, it's shared out by the hours in its own band" (
  samples: List<Sample>,
  head: Head,
) {
  units =
    units_from(samples).map(unit => Unit { ..unit, hours: unit.hours + head, crop: unit.crop % 2 })
  failures = units.filter(unit => unit.has_failed())
  for it in score(units) {
    exact = failures.sum(
      failure => F64(hours_in_band_of(failure, it.unit))
        / F64(units.sum(other => hours_in_band_of(failure, other)))
    )
    expect -0.001 < exact * 1_000_000.0 - F64(it.expected) < 12.001
  }
}

test "rounding doesn't grow with the number of bands" {
  units = List.filled_by(5000, i => if i % 5 == 0 { failed(20 * i + 50) } else { working(99_999) })
  expect 0 <= 1000 * one_failure - expected(units).sum() <= units.size * 12
}

test "up to 1,200 hours, each band's share is a whole number of millionths" (
  samples: List<Sample>,
) {
  units = units_from(samples).map(unit => Unit { ..unit, hours: min(unit.hours, 1200), crop: 0 })
  for it in score(units) {
    var millionths = 0
    for band in 0..12 {
      worked = units.sum(unit => (unit.hours - band * 100).clamp(0, 100))
      failures = units.count(unit => unit.has_failed() and (unit.hours - 1) / 100 == band)
      if worked == 0 { continue }
      millionths += (it.unit.hours - band * 100).clamp(0, 100) * failures * 1_000_000 / worked
    }

    expect it.expected == millionths
  }
}
