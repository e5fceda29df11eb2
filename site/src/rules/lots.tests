import ./baseline { score }
import ./examples { Sample, failed, lot_a, lot_b, numbered, units_from, working }

test "a lot's machines are split at the edges of the run" {
  scored =
    score(numbered([failed(50), working(70, lot: lot_b), failed(10), working(20), working(40)]))
  [b, a] = lots_in(scored, Run { first: 101, last: 103 }) else panic("the run has two lots")
  expect (b.lot, b.inside.hours, b.outside.machines) == (lot_b, 70, 0)
  expect (a.inside.machines, a.inside.hours, a.inside.failures) == (2, 30, 1)
  expect (a.outside.machines, a.outside.hours, a.outside.failures) == (2, 90, 1)
}

test "the lots add up to the run" (samples: List<Sample>, length: u8) {
  scored = score(units_from(samples))
  run = Run { first: 102, last: 102 + Int(length) }
  records = lots_in(scored, run)
  whole = tally(scored.filter(it => run.has(it.unit.serial)))
  expect records.sum(record => record.inside.failures) == whole.failures
  expect records.sum(record => record.inside.machines) == whole.machines
  expect records.sum(record => record.inside.hours) == whole.hours
}

test "a lot's period has the run's machines from its first that has worked to its last" {
  (a, b) = (working(10), working(1, lot: lot_b))
  scored = score(numbered([a, b, working(0, lot: lot_b), a, a, b, a, working(0, lot: lot_b), a]))
  expect lots_in(scored, Run { first: 102, last: 107 }).map(it => (it.lot, it.period.hours))
    == [(lot_b, 21), (lot_a, 31)]
}
