import ./examples { failed, lot_a, lot_b, numbered, working }

test "the list has the run's unfailed machines, and on request the rest of a lot" {
  units = numbered([
    working(9),
    failed(5),
    working(0),
    working(7, lot: lot_b),
    working(3, lot: lot_b),
    failed(2),
  ])
  run = Run { first: 101, last: 103 }
  expect at_risk(units, run).map(unit => unit.serial) == [102, 103]
  expect at_risk(units, run, also_lot: lot_a).map(unit => unit.serial) == [100, 102, 103]
}

test "a machine whose claim is waiting is off the list, in the run or outside it" {
  waiting = Unit { ..working(9), state: :waiting }
  units = numbered([waiting, working(9), waiting, working(9)])
  run = Run { first: 100, last: 101 }
  expect at_risk(units, run, also_lot: lot_a).map(unit => unit.serial) == [101, 103]
}
