part of lots

proof fn listed_once(records: [LotRecord], lot: Lot) {
  require every i in 0..records.size {
    every j in 0..i { records[j].lot != records[i].lot }
  }

  claim records.count(record => record.lot == lot) == Int(records.any(record => record.lot == lot))

  if records.size > 0 { listed_once(records[..records.size - 1], lot) }
}

// Whatever the figure, each of the run's machines brings it to just one record.
proof fn records_add_up(
  scored: [Scored],
  run: Run,
  records: [LotRecord],
  amount: fn(Scored) -> Int,
  subtotal: fn(LotRecord) -> Int,
) {
  require every it in scored {
    if run.has(it.unit.serial) { records.any(record => record.lot == it.unit.lot) }
  }

  require every i in 0..records.size {
    every j in 0..i { records[j].lot != records[i].lot }
  }

  require every record in records {
    subtotal(record)
      == scored.filter(it => it.unit.lot == record.lot and run.has(it.unit.serial)).sum(amount)
  }

  claim records.sum(subtotal) == scored.filter(it => run.has(it.unit.serial)).sum(amount)

  in_run = scored.filter(it => run.has(it.unit.serial))
  prove every it in in_run { records.count(record => record.lot == it.unit.lot) == 1 } by {
    listed_once(records, it.unit.lot)
  }

  subtotals_add_up(in_run, records, (it, record) => record.lot == it.unit.lot, amount, subtotal)
}
