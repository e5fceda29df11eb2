part of blame

// Whichever machines are picked, the unused ones among them bring no failures, real or expected.
proof fn used_have_the_failures(scored: [Scored], is_picked: fn(Scored) -> Bool) {
  require every it in scored { it.unit.hours > 0 or it.expected == 0 }

  spec picked = scored.filter(is_picked)
  spec used = scored.filter(it => it.unit.hours > 0).filter(is_picked)
  claim used.count(it => it.unit.has_failed()) == picked.count(it => it.unit.has_failed())
  claim used.sum(it => it.expected) == picked.sum(it => it.expected)

  if scored.size > 0 { used_have_the_failures(scored[..scored.size - 1], is_picked) }
}

proof fn same_period_among_used(scored: [Scored], run: Run, lot: Lot) {
  require every it in scored { it.unit.hours > 0 or it.expected == 0 }

  spec used = scored.filter(it => it.unit.hours > 0)
  spec of_all = built_in_period(scored, run, lot)
  spec of_used = built_in_period(used, run, lot)
  claim of_used.count(it => it.unit.has_failed()) == of_all.count(it => it.unit.has_failed())
  claim of_used.sum(it => it.expected) == of_all.sum(it => it.expected)

  used_have_the_failures(
    scored,
    it => is_in_period(it.unit.serial, scored, lot) and run.has(it.unit.serial),
  )

  // Only machines that have worked mark out a period, so it's the same without the others.
  prove every serial: Int {
    is_in_period(serial, used, lot) == is_in_period(serial, scored, lot)
  }

  filter_same(
    used,
    it => is_in_period(it.unit.serial, scored, lot) and run.has(it.unit.serial),
    it => is_in_period(it.unit.serial, used, lot) and run.has(it.unit.serial),
  )
}

proof fn same_blame_among_used(
  scored: [Scored],
  run: Run,
  whole_run: Tally,
  record: LotRecord,
  other: LotRecord,
) {
  spec used = scored.filter(it => it.unit.hours > 0)

  require every it in scored { it.unit.hours > 0 or it.expected == 0 }
  require is_by_serial(scored) and is_by_serial(used)
  require lots_in(scored, run).has(record) and lots_in(used, run).has(other)
  require other.lot == record.lot

  claim deserves_blame(other, whole_run) == deserves_blame(record, whole_run)

  used_have_the_failures(scored, it => it.unit.lot == record.lot and run.has(it.unit.serial))
  prove other.inside.failures == record.inside.failures
    and other.inside.expected == record.inside.expected
  prove record.period.is_total_of(built_in_period(scored, run, record.lot))
  prove other.period.is_total_of(built_in_period(used, run, other.lot))
  same_period_among_used(scored, run, record.lot)
}

proof fn failed_lot_is_used(scored: [Scored], run: Run, record: LotRecord) {
  spec used = scored.filter(it => it.unit.hours > 0)

  require is_by_serial(scored) and is_by_serial(used)
  require lots_in(scored, run).has(record)

  claim if record.inside.failures > 0 { lots_in(used, run).any(other => other.lot == record.lot) }

  if record.inside.failures > 0 {
    prove scored.any(
      it => run.has(it.unit.serial) and it.unit.lot == record.lot and it.unit.has_failed()
    )
  }
}
