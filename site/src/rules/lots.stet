// Compares the supplier lots that were fitted in a run.
import ./baseline { Scored, one_failure }
import ./catalog { Lot }
import ./finding { min_failures }
import ./fleet { Run }
import ./proofs/sums { subtotals_add_up }
import ./tally { Tally, tally }

part proofs/lots

// How a lot did inside the run, and on the machines outside it that have the same lot. `period` is
// the run's machines that were built in the lot's period, whatever their own lot.
pub data LotRecord { key lot: Lot, inside: Tally, outside: Tally, period: Tally }

// A lot's period goes from the first of its machines that has worked to the last that has.
pub spec fn is_in_period(serial: Int, scored: [Scored], lot: Lot) -> Bool {
  scored.any(it => it.unit.lot == lot and it.unit.hours > 0 and it.unit.serial <= serial)
    and scored.any(it => it.unit.lot == lot and it.unit.hours > 0 and it.unit.serial >= serial)
}

pub spec fn built_in_period(scored: [Scored], run: Run, lot: Lot) -> [Scored] {
  scored.filter(it => is_in_period(it.unit.serial, scored, lot) and run.has(it.unit.serial))
}

// Every machine may have a lot of its own, so nothing here goes through the fleet once for each
// lot.
fn group_by_lot(scored: [Scored]) -> Map<Lot, List<Scored>> {
  claim every lot: Lot {
    (result.get(lot) else []) == scored.filter(it => it.unit.lot == lot)
  }

  var groups = Map<Lot, List<Scored>>()
  for it in scored { groups.get_or_insert(it.unit.lot, []).push(it) }
  groups
}

spec fn is_amid(serial: Int, with_lot: [Scored]) -> Bool {
  with_lot.any(it => it.unit.hours > 0 and it.unit.serial <= serial)
    and with_lot.any(it => it.unit.hours > 0 and it.unit.serial >= serial)
}

fn period_of(with_lot: [Scored]) -> Run? {
  claim every serial: Int {
    (result is some(period) and period.has(serial)) == is_amid(serial, with_lot)
  }

  claim if result is some(period) { period.first <= period.last }

  serials = with_lot.filter(it => it.unit.hours > 0).map(it => it.unit.serial)
  Run { first: try serials.min(), last: try serials.max() }
}

pub spec fn is_by_serial(scored: [Scored]) -> Bool {
  every later in 0..scored.size {
    every earlier in 0..later { scored[earlier].unit.serial < scored[later].unit.serial }
  }
}

// Some machines, with running totals from which any stretch of them can be added up at once.
type Stretches { scored: List<Scored>, totals: List<Tally> }
  claim is_by_serial(@scored) and @totals.size == @scored.size + 1
  claim every i in 0..=@scored.size { @totals[i].is_total_of(@scored[..i]) }

fn Stretches.new(take scored: List<Scored>) -> Stretches {
  proved require is_by_serial(scored)
  claim result.scored == old scored

  var totals: List<Tally> = [tally([])]
  for i in 0..scored.size { totals.push(totals[i].plus(tally(scored[i..=i]))) }
  Stretches { scored, totals }
}

fn Stretches.tally(self, serials: Run) -> Tally {
  proved require serials.first <= serials.last
  claim result.is_total_of(@scored.filter(it => serials.has(it.unit.serial)))

  start = @scored.partition_point(it => it.unit.serial < serials.first)
  end = @scored.partition_point(it => it.unit.serial <= serials.last)
  proof stretch_is_slice(@scored, serials, start, end)
  proof slice_is_difference(@scored, start, end, @totals[start], @totals[end])
  @totals[end].minus(@totals[start])
}

fn record_of(lot: Lot, with_lot: [Scored], run: Run, in_run: Stretches) -> LotRecord {
  claim result.lot == lot
  claim result.inside.is_total_of(with_lot.filter(it => run.has(it.unit.serial)))
  claim result.outside.is_total_of(with_lot.filter(it => not run.has(it.unit.serial)))
  claim result.period.is_total_of(in_run.scored.filter(it => is_amid(it.unit.serial, with_lot)))

  LotRecord {
    lot,
    inside: tally(with_lot.filter(it => run.has(it.unit.serial))),
    outside: tally(with_lot.filter(it => not run.has(it.unit.serial))),
    period: if period_of(with_lot) is some(serials) { in_run.tally(serials) } else { tally([]) },
  }
}

fn distinct_lots(group: [Scored]) -> List<Lot> {
  claim every it in group { result.has(it.unit.lot) }
  claim every lot in result { group.any(it => it.unit.lot == lot) }
  claim every i in 0..result.size {
    every j in 0..i { result[j] != result[i] }
  }

  var lots = List<Lot>(), seen = Set<Lot>()
  for it in group {
    if seen.has(it.unit.lot) { continue }
    seen.add(it.unit.lot)
    lots.push(it.unit.lot)
  }

  lots
}

// Returns the lots in the order in which the run first used them.
pub fn lots_in(scored: [Scored], run: Run) -> List<LotRecord> {
  proved require is_by_serial(scored)
  claim every it in scored {
    if run.has(it.unit.serial) { result.any(record => record.lot == it.unit.lot) }
  }

  claim every i in 0..result.size {
    every j in 0..i { result[j].lot != result[i].lot }
  }

  claim every record in result {
    record.inside.failures == scored.count(
      it => run.has(it.unit.serial) and it.unit.lot == record.lot and it.unit.has_failed()
    )
  }

  // No lot is compared that the run never used.
  claim every record in result {
    scored.any(it => run.has(it.unit.serial) and it.unit.lot == record.lot)
  }

  // All of a lot's figures are those of its own machines, on each side of the run's edges.
  claim every record in result {
    record.inside.is_total_of(
      scored.filter(it => it.unit.lot == record.lot and run.has(it.unit.serial))
    )
  }

  claim every record in result {
    record.outside.is_total_of(
      scored.filter(it => it.unit.lot == record.lot and not run.has(it.unit.serial))
    )
  }

  claim every record in result {
    record.period.is_total_of(built_in_period(scored, run, record.lot))
  }

  // The lots add up to the run.
  spec in_run = scored.filter(it => run.has(it.unit.serial))
  claim result.sum(record => record.inside.machines) == in_run.size
  claim result.sum(record => record.inside.hours) == in_run.sum(it => it.unit.hours)
  claim result.sum(record => record.inside.failures) == in_run.count(it => it.unit.has_failed())
  claim result.sum(record => record.inside.expected) == in_run.sum(it => it.expected)

  groups = group_by_lot(scored)
  stretches = Stretches(scored.filter(it => run.has(it.unit.serial)))
  lots = distinct_lots(stretches.scored)
  prove every lot in lots {
    scored.any(it => run.has(it.unit.serial) and it.unit.lot == lot)
  } by {
    lot_is_in_run(scored, run, lot)
  }

  records = lots.map(lot => record_of(lot, groups.get(lot) else [], run, stretches))
  prove every record in records { is_record_of(record, scored, run) } by {
    group_gives_record(scored, run, record)
  }

  prove every record in records {
    record.inside.failures == scored.count(
      it => run.has(it.unit.serial) and it.unit.lot == record.lot and it.unit.has_failed()
    )
  } by {
    failures_in_run(scored, run, record.lot)
  }

  proof records_add_up(scored, run, records, _ => 1, record => record.inside.machines)
  proof records_add_up(scored, run, records, it => it.unit.hours, record => record.inside.hours)
  proof records_add_up(
    scored,
    run,
    records,
    it => Int(it.unit.has_failed()),
    record => record.inside.failures,
  )
  proof records_add_up(scored, run, records, it => it.expected, record => record.inside.expected)
  records
}

// A lot is blamed only if it's this many standard deviations above its fair share of the failures.
const deviations_needed = 4

// If the lots were alike, they'd share the run's failures in proportion to their expected ones.
// This says that a lot is four standard deviations above that share, with both sides squared and
// the fractions cleared. It takes another lot that has worked, to compare with.
pub spec fn is_far_above_share(lot: Tally, whole_run: Tally) -> Bool {
  (other_failures, other_expected) =
    (whole_run.failures - lot.failures, whole_run.expected - lot.expected)
  lead = lot.failures * other_expected - other_failures * lot.expected
  lot.expected > 0
    and other_expected > 0
    and lead > 0
    and lead * lead >= 16 * whole_run.failures * lot.expected * other_expected
}

fn stands_out(lot: Tally, whole_run: Tally) -> Bool {
  claim result == is_far_above_share(lot, whole_run)

  if lot.expected <= 0 or lot.expected >= whole_run.expected { return false }

  // These are scaled by the run's expected failures, so that no rounding can decide a verdict.
  fair = i128(whole_run.failures) * lot.expected
  above = i128(lot.failures) * whole_run.expected - fair
  variance = fair * (whole_run.expected - lot.expected)
  above > 0 and above * above >= variance * deviations_needed * deviations_needed
}

// A run can overshoot a fault of the assembly line, and a lot that was fitted only during the fault
// then looks worse than the rest. The sign of that is that its neighbors with other lots fail too.
// So if those have over twice their expected failures, it has to stand out among them as well.
pub spec fn deserves_blame(record: LotRecord, whole_run: Tally) -> Bool {
  LotRecord { inside, period, .. } = record
  are_neighbors_sound =
    (period.failures - inside.failures) * 1_000_000 <= 2 * (period.expected - inside.expected)
  inside.failures >= 10
    and is_far_above_share(inside, whole_run)
    and (are_neighbors_sound or is_far_above_share(inside, period))
}

fn LotRecord.is_explained_by_period(self) -> Bool {
  are_neighbors_failing =
    (@period.failures - @inside.failures) * one_failure > 2 * (@period.expected - @inside.expected)
  are_neighbors_failing and not stands_out(@inside, @period)
}

fn can_be_named(record: LotRecord, whole_run: Tally) -> Bool {
  claim result == deserves_blame(record, whole_run)

  record.inside.failures >= min_failures
    and stands_out(record.inside, whole_run)
    and not record.is_explained_by_period()
}

// Returns how many standard deviations a lot is above its share, to rank those that stand out.
fn deviations(lot: Tally, whole_run: Tally) -> F64 {
  share = F64(lot.expected) / F64(whole_run.expected)
  fair = share * F64(whole_run.failures)
  (F64(lot.failures) - fair) / (fair * (1.0 - share)).sqrt()
}

pub spec fn is_worst(record: LotRecord, records: [LotRecord], whole_run: Tally) -> Bool {
  deserves_blame(record, whole_run) and every other in records {
    if deserves_blame(other, whole_run) {
      not deviations(other.inside, whole_run) > deviations(record.inside, whole_run)
    }
  }
}

pub type Blame = lot(Lot) | too_few | none_stands_out

pub fn blame(records: [LotRecord], whole_run: Tally) -> Blame {
  // No supplier is accused on fewer than ten failures of the lot in question.
  claim if result is :lot(lot) {
    records.any(record => record.lot == lot and record.inside.failures >= 10)
  }

  claim (result is :too_few) == records.all(record => record.inside.failures < 10)
  claim (result is :lot(_)) == records.any(record => deserves_blame(record, whole_run))
  claim if result is :lot(lot) {
    records.any(record => record.lot == lot and deserves_blame(record, whole_run))
  }

  // Nor is a supplier accused whose lot did no worse than the run as a whole, for its work.
  claim if result is :lot(lot) {
    records.any(
      record => record.lot == lot
        and record.inside.failures * whole_run.expected
          > whole_run.failures * record.inside.expected
    )
  }

  // Of several that deserve it, none is further above its share than the one that's named.
  claim if result is :lot(lot) {
    any record in records { record.lot == lot and is_worst(record, records, whole_run) }
  }

  if records.all(record => record.inside.failures < min_failures) { return :too_few }
  suspects = records.filter(record => can_be_named(record, whole_run))
  worst =
    suspects.max_by(record => deviations(record.inside, whole_run)) else return :none_stands_out
  prove every other in suspects {
    not deviations(other.inside, whole_run) > deviations(worst.inside, whole_run)
  }

  prove every other in records {
    if deserves_blame(other, whole_run) { suspects.has(other) }
  }

  prove records.has(worst) and is_worst(worst, records, whole_run)
  :lot(worst.lot)
}

// Returns the lots that pass every test but aren't the one that's named, in order of their codes.
pub fn also_standing_out(records: [LotRecord], whole_run: Tally, blamed: Blame) -> List<Lot> {
  // Naming one lot never hides another that deserves it, and no other lot is put under suspicion.
  claim every record in records {
    if deserves_blame(record, whole_run) { blamed == :lot(record.lot) or result.has(record.lot) }
  }

  claim every lot in result {
    blamed != :lot(lot)
      and records.any(record => record.lot == lot and deserves_blame(record, whole_run))
  }

  claim result.is_sorted_by(lot => lot.code)

  records
    .filter(record => blamed != :lot(record.lot) and can_be_named(record, whole_run))
    .map(record => record.lot)
    .sorted_by(lot => lot.code)
}

// Leaving out the machines that have never worked changes no lot's blame.
pub proof fn unused_changes_no_blame(scored: [Scored], run: Run, whole_run: Tally) {
  require is_by_serial(scored)
  require every it in scored { it.unit.hours > 0 or it.expected == 0 }

  spec used = scored.filter(it => it.unit.hours > 0)
  claim every record in lots_in(scored, run) {
    deserves_blame(record, whole_run) == lots_in(used, run)
      .any(other => other.lot == record.lot and deserves_blame(other, whole_run))
  }

  prove every record in lots_in(scored, run) {
    every other in lots_in(used, run) {
      if other.lot == record.lot {
        deserves_blame(other, whole_run) == deserves_blame(record, whole_run)
      }
    }
  } by {
    if other.lot == record.lot { same_blame_among_used(scored, run, whole_run, record, other) }
  }

  prove every record in lots_in(scored, run) {
    if record.inside.failures > 0 { lots_in(used, run).any(other => other.lot == record.lot) }
  } by {
    failed_lot_is_used(scored, run, record)
  }
}
