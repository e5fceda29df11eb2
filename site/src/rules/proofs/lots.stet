part of lots

proof fn slice_is_difference(scored: [Scored], start: Int, end: Int, before: Tally, after: Tally) {
  require 0 <= start <= end <= scored.size
  require before.is_total_of(scored[..start]) and after.is_total_of(scored[..end])
  claim after.hours - before.hours == scored[start..end].sum(it => it.unit.hours)
  claim after.failures - before.failures == scored[start..end].count(it => it.unit.has_failed())
  claim after.expected - before.expected == scored[start..end].sum(it => it.expected)
}

spec fn is_record_of(record: LotRecord, scored: [Scored], run: Run) -> Bool {
  record.inside.is_total_of(
    scored.filter(it => it.unit.lot == record.lot and run.has(it.unit.serial))
  )
    and record.outside.is_total_of(
      scored.filter(it => it.unit.lot == record.lot and not run.has(it.unit.serial))
    )
    and record.period.is_total_of(built_in_period(scored, run, record.lot))
}

proof fn filter_twice(
  scored: [Scored],
  first: fn(Scored) -> Bool,
  second: fn(Scored) -> Bool,
  both: fn(Scored) -> Bool,
) {
  require every it in scored { both(it) == (first(it) and second(it)) }
  claim scored.filter(first).filter(second) == scored.filter(both)

  if scored.size > 0 { filter_twice(scored[..scored.size - 1], first, second, both) }
}

// Going by just a lot's own machines gives the figures that going through the whole fleet would.
proof fn group_gives_record(scored: [Scored], run: Run, record: LotRecord) {
  spec with_lot = scored.filter(it => it.unit.lot == record.lot)
  spec in_run = scored.filter(it => run.has(it.unit.serial))

  require record.inside.is_total_of(with_lot.filter(it => run.has(it.unit.serial)))
  require record.outside.is_total_of(with_lot.filter(it => not run.has(it.unit.serial)))
  require record.period.is_total_of(in_run.filter(it => is_amid(it.unit.serial, with_lot)))

  claim is_record_of(record, scored, run)

  filter_twice(
    scored,
    it => it.unit.lot == record.lot,
    it => run.has(it.unit.serial),
    it => it.unit.lot == record.lot and run.has(it.unit.serial),
  )
  filter_twice(
    scored,
    it => it.unit.lot == record.lot,
    it => not run.has(it.unit.serial),
    it => it.unit.lot == record.lot and not run.has(it.unit.serial),
  )
  prove every serial: Int {
    is_amid(serial, with_lot) == is_in_period(serial, scored, record.lot)
  }

  filter_twice(
    scored,
    it => run.has(it.unit.serial),
    it => is_amid(it.unit.serial, with_lot),
    it => is_in_period(it.unit.serial, scored, record.lot) and run.has(it.unit.serial),
  )
}

proof fn lot_is_in_run(scored: [Scored], run: Run, lot: Lot) {
  require scored.filter(it => run.has(it.unit.serial)).any(it => it.unit.lot == lot)
  claim scored.any(it => run.has(it.unit.serial) and it.unit.lot == lot)
}

// Whatever the figure, each of the run's machines brings it to just one record.
proof fn records_add_up(
  scored: [Scored],
  run: Run,
  records: [LotRecord],
  amount: fn(Scored) -> Int,
  subtotal: fn(LotRecord) -> Int,
) {
  require every it in scored {
    if run.has(it.unit.serial) { records.any(record => record.lot == it.unit.lot) }
  }

  require every i in 0..records.size {
    every j in 0..i { records[j].lot != records[i].lot }
  }

  require every record in records {
    subtotal(record)
      == scored.filter(it => it.unit.lot == record.lot and run.has(it.unit.serial)).sum(amount)
  }

  claim records.sum(subtotal) == scored.filter(it => run.has(it.unit.serial)).sum(amount)

  in_run = scored.filter(it => run.has(it.unit.serial))

  subtotals_add_up(in_run, records, (it, record) => record.lot == it.unit.lot, amount, subtotal)
}
