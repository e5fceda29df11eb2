// Adds up the figures of each supplier lot that was fitted in a run.
import ./baseline { Scored }
import ./catalog { Lot }
import ./fleet { Run }
import ./proofs/runs { run_is_slice }
import ./proofs/sums { subtotals_add_up }
import ./tally { Tally, tally }

part proofs/lots

// How a lot did inside the run, and on the machines outside it that have the same lot. `period` is
// the run's machines that were built in the lot's period, whatever their own lot.
pub data LotRecord { key lot: Lot, inside: Tally, outside: Tally, period: Tally }

// A lot's period goes from the first of its machines that has worked to the last that has.
pub spec fn is_in_period(serial: Int, scored: [Scored], lot: Lot) -> Bool {
  scored.any(it => it.unit.lot == lot and it.unit.hours > 0 and it.unit.serial <= serial)
    and scored.any(it => it.unit.lot == lot and it.unit.hours > 0 and it.unit.serial >= serial)
}

pub spec fn built_in_period(scored: [Scored], run: Run, lot: Lot) -> [Scored] {
  scored.filter(it => is_in_period(it.unit.serial, scored, lot) and run.has(it.unit.serial))
}

// Every machine may have a lot of its own, so nothing here goes through the fleet once for each
// lot.
fn group_by_lot(scored: [Scored]) -> Map<Lot, List<Scored>> {
  claim every lot: Lot {
    (result.get(lot) else []) == scored.filter(it => it.unit.lot == lot)
  }

  var groups = Map<Lot, List<Scored>>()
  for it in scored { groups.get_or_insert(it.unit.lot, []).push(it) }
  groups
}

spec fn is_amid(serial: Int, with_lot: [Scored]) -> Bool {
  with_lot.any(it => it.unit.hours > 0 and it.unit.serial <= serial)
    and with_lot.any(it => it.unit.hours > 0 and it.unit.serial >= serial)
}

fn period_of(with_lot: [Scored]) -> Run? {
  claim every serial: Int {
    (result is some(period) and period.has(serial)) == is_amid(serial, with_lot)
  }

  claim if result is some(period) { period.first <= period.last }

  serials = with_lot.filter(it => it.unit.hours > 0).map(it => it.unit.serial)
  Run { first: try serials.min(), last: try serials.max() }
}

pub spec fn is_by_serial(scored: [Scored]) -> Bool {
  every later in 0..scored.size {
    every earlier in 0..later { scored[earlier].unit.serial < scored[later].unit.serial }
  }
}

// Some machines, with running totals from which any stretch of them can be added up at once.
type Stretches { scored: List<Scored>, totals: List<Tally> }
  claim is_by_serial(@scored) and @totals.size == @scored.size + 1
  claim every i in 0..=@scored.size { @totals[i].is_total_of(@scored[..i]) }

fn Stretches.new(take scored: List<Scored>) -> Stretches {
  proved require is_by_serial(scored)
  claim result.scored == old scored

  var totals: List<Tally> = [tally([])]
  for i in 0..scored.size { totals.push(totals[i].plus(tally(scored[i..=i]))) }
  Stretches { scored, totals }
}

fn Stretches.tally(self, serials: Run) -> Tally {
  proved require serials.first <= serials.last
  claim result.is_total_of(@scored.filter(it => serials.has(it.unit.serial)))

  start = @scored.partition_point(it => it.unit.serial < serials.first)
  end = @scored.partition_point(it => it.unit.serial <= serials.last)
  proof run_is_slice(@scored, serials, start, end)
  proof slice_is_difference(@scored, start, end, @totals[start], @totals[end])
  @totals[end].minus(@totals[start])
}

fn record_of(lot: Lot, with_lot: [Scored], run: Run, in_run: Stretches) -> LotRecord {
  claim result.lot == lot
  claim result.inside.is_total_of(with_lot.filter(it => run.has(it.unit.serial)))
  claim result.outside.is_total_of(with_lot.filter(it => not run.has(it.unit.serial)))
  claim result.period.is_total_of(in_run.scored.filter(it => is_amid(it.unit.serial, with_lot)))

  LotRecord {
    lot,
    inside: tally(with_lot.filter(it => run.has(it.unit.serial))),
    outside: tally(with_lot.filter(it => not run.has(it.unit.serial))),
    period: if period_of(with_lot) is some(serials) { in_run.tally(serials) } else { tally([]) },
  }
}

fn distinct_lots(group: [Scored]) -> List<Lot> {
  claim every it in group { result.has(it.unit.lot) }
  claim every lot in result { group.any(it => it.unit.lot == lot) }
  claim every i in 0..result.size {
    every j in 0..i { result[j] != result[i] }
  }

  var lots = List<Lot>(), seen = Set<Lot>()
  for it in group {
    if seen.has(it.unit.lot) { continue }
    seen.add(it.unit.lot)
    lots.push(it.unit.lot)
  }

  lots
}

// Returns the lots in the order in which the run first used them.
pub fn lots_in(scored: [Scored], run: Run) -> List<LotRecord> {
  proved require is_by_serial(scored)
  claim every it in scored {
    if run.has(it.unit.serial) { result.any(record => record.lot == it.unit.lot) }
  }

  claim every i in 0..result.size {
    every j in 0..i { result[j].lot != result[i].lot }
  }

  // No lot is compared that the run never used.
  claim every record in result {
    scored.any(it => run.has(it.unit.serial) and it.unit.lot == record.lot)
  }

  // All of a lot's figures are those of its own machines, on each side of the run's edges.
  claim every record in result {
    record.inside.is_total_of(
      scored.filter(it => it.unit.lot == record.lot and run.has(it.unit.serial))
    )
  }

  claim every record in result {
    record.outside.is_total_of(
      scored.filter(it => it.unit.lot == record.lot and not run.has(it.unit.serial))
    )
  }

  claim every record in result {
    record.period.is_total_of(built_in_period(scored, run, record.lot))
  }

  // The lots add up to the run.
  spec in_run = scored.filter(it => run.has(it.unit.serial))
  claim result.sum(record => record.inside.machines) == in_run.size
  claim result.sum(record => record.inside.hours) == in_run.sum(it => it.unit.hours)
  claim result.sum(record => record.inside.failures) == in_run.count(it => it.unit.has_failed())
  claim result.sum(record => record.inside.expected) == in_run.sum(it => it.expected)

  groups = group_by_lot(scored)
  stretches = Stretches(scored.filter(it => run.has(it.unit.serial)))
  lots = distinct_lots(stretches.scored)
  prove every lot in lots {
    scored.any(it => run.has(it.unit.serial) and it.unit.lot == lot)
  } by {
    lot_is_in_run(scored, run, lot)
  }

  records = lots.map(lot => record_of(lot, groups.get(lot) else [], run, stretches))
  prove every record in records { is_record_of(record, scored, run) } by {
    group_gives_record(scored, run, record)
  }

  proof records_add_up(scored, run, records, _ => 1, record => record.inside.machines)
  proof records_add_up(scored, run, records, it => it.unit.hours, record => record.inside.hours)
  proof records_add_up(
    scored,
    run,
    records,
    it => Int(it.unit.has_failed()),
    record => record.inside.failures,
  )
  proof records_add_up(scored, run, records, it => it.expected, record => record.inside.expected)
  records
}
