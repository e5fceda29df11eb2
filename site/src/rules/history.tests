import ./examples { lot_a, lot_b }

// The months after those that are given name no lot.
fn history(first_months: [Lot?]) -> History {
  History { named: List.filled_by(36, month => first_months.get(month) else none) }
}

test "a lot has dropped out from the month after it's named until it's named again" {
  flickering = history([none, lot_a, lot_a, none, none, lot_a])
  expect [0, 1, 2, 3, 4, 5, 6, 35].map(today => flickering.dropped_lot(today)?.last_named)
    == [none, none, none, 2, 2, none, 5, 5]
}

test "a lot that another has replaced has dropped out, however long the other is named" {
  replaced = history([lot_a, lot_b, lot_b, lot_a])
  expect replaced.dropped_lot(1) == some(DroppedLot { lot: lot_a, last_named: 0 })
  expect replaced.dropped_lot(2) == some(DroppedLot { lot: lot_a, last_named: 0 })
  expect replaced.dropped_lot(3) == some(DroppedLot { lot: lot_b, last_named: 2 })
  expect replaced.dropped_lot(4) == some(DroppedLot { lot: lot_a, last_named: 3 })
}
