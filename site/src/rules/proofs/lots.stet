part of lots

// Whatever the figure, each of the run's machines brings it to just one record.
proof fn records_add_up(
  scored: [Scored],
  run: Run,
  records: [LotRecord],
  amount: fn(Scored) -> Int,
  subtotal: fn(LotRecord) -> Int,
) {
  require every it in scored {
    if run.has(it.unit.serial) { records.any(record => record.lot == it.unit.lot) }
  }

  require every i in 0..records.size {
    every j in 0..i { records[j].lot != records[i].lot }
  }

  require every record in records {
    subtotal(record)
      == scored.filter(it => it.unit.lot == record.lot and run.has(it.unit.serial)).sum(amount)
  }

  claim records.sum(subtotal) == scored.filter(it => run.has(it.unit.serial)).sum(amount)

  in_run = scored.filter(it => run.has(it.unit.serial))

  subtotals_add_up(in_run, records, (it, record) => record.lot == it.unit.lot, amount, subtotal)
}
