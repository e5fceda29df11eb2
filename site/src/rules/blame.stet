// Decides whether one of a run's lots is to blame for its failures.
import ./baseline { Scored, one_failure }
import ./catalog { Lot }
import ./finding { min_failures }
import ./fleet { Run }
import ./lots { LotRecord, built_in_period, is_by_serial, is_in_period, lots_in }
import ./tally { Tally }

part proofs/blame

// A lot is blamed only if it's this many standard deviations above its fair share of the failures.
const deviations_needed = 4

// If the lots were alike, they'd share the run's failures in proportion to their expected ones.
// This says that a lot is four standard deviations above that share, with both sides squared and
// the fractions cleared. It takes another lot that has worked, to compare with.
pub spec fn is_far_above_share(lot: Tally, whole_run: Tally) -> Bool {
  (other_failures, other_expected) =
    (whole_run.failures - lot.failures, whole_run.expected - lot.expected)
  lead = lot.failures * other_expected - other_failures * lot.expected
  lot.expected > 0
    and other_expected > 0
    and lead > 0
    and lead * lead >= 16 * whole_run.failures * lot.expected * other_expected
}

fn stands_out(lot: Tally, whole_run: Tally) -> Bool {
  claim result == is_far_above_share(lot, whole_run)

  if lot.expected <= 0 or lot.expected >= whole_run.expected { return false }

  // These are scaled by the run's expected failures, so that no rounding can decide a verdict.
  fair = i128(whole_run.failures) * lot.expected
  above = i128(lot.failures) * whole_run.expected - fair
  variance = fair * (whole_run.expected - lot.expected)
  above > 0 and above * above >= variance * deviations_needed * deviations_needed
}

// A run can overshoot a fault of the assembly line, and a lot that was fitted only during the fault
// then looks worse than the rest. The sign of that is that its neighbors with other lots fail too.
// So if those have over twice their expected failures, it has to stand out among them as well.
pub spec fn deserves_blame(record: LotRecord, whole_run: Tally) -> Bool {
  LotRecord { inside, period, .. } = record
  are_neighbors_sound =
    (period.failures - inside.failures) * 1_000_000 <= 2 * (period.expected - inside.expected)
  inside.failures >= 10
    and is_far_above_share(inside, whole_run)
    and (are_neighbors_sound or is_far_above_share(inside, period))
}

fn is_explained_by_period(record: LotRecord) -> Bool {
  LotRecord { inside, period, .. } = record
  are_neighbors_failing =
    (period.failures - inside.failures) * one_failure > 2 * (period.expected - inside.expected)
  are_neighbors_failing and not stands_out(inside, period)
}

fn can_be_named(record: LotRecord, whole_run: Tally) -> Bool {
  claim result == deserves_blame(record, whole_run)

  record.inside.failures >= min_failures
    and stands_out(record.inside, whole_run)
    and not is_explained_by_period(record)
}

// Returns how many standard deviations a lot is above its share, to rank those that stand out.
fn deviations(lot: Tally, whole_run: Tally) -> F64 {
  share = F64(lot.expected) / F64(whole_run.expected)
  fair = share * F64(whole_run.failures)
  (F64(lot.failures) - fair) / (fair * (1.0 - share)).sqrt()
}

pub spec fn is_worst(record: LotRecord, records: [LotRecord], whole_run: Tally) -> Bool {
  deserves_blame(record, whole_run) and every other in records {
    if deserves_blame(other, whole_run) {
      not deviations(other.inside, whole_run) > deviations(record.inside, whole_run)
    }
  }
}

pub type Blame = lot(Lot) | too_few | none_stands_out

pub fn blame(records: [LotRecord], whole_run: Tally) -> Blame {
  // No supplier is accused on fewer than ten failures of the lot in question.
  claim if result is :lot(lot) {
    records.any(record => record.lot == lot and record.inside.failures >= 10)
  }

  claim (result is :too_few) == records.all(record => record.inside.failures < 10)
  claim (result is :lot(_)) == records.any(record => deserves_blame(record, whole_run))
  claim if result is :lot(lot) {
    records.any(record => record.lot == lot and deserves_blame(record, whole_run))
  }

  // Nor is a supplier accused whose lot did no worse than the run as a whole, for its work.
  claim if result is :lot(lot) {
    records.any(
      record => record.lot == lot
        and record.inside.failures * whole_run.expected
          > whole_run.failures * record.inside.expected
    )
  }

  // Of several that deserve it, none is further above its share than the one that's named.
  claim if result is :lot(lot) {
    any record in records { record.lot == lot and is_worst(record, records, whole_run) }
  }

  if records.all(record => record.inside.failures < min_failures) { return :too_few }
  suspects = records.filter(record => can_be_named(record, whole_run))
  worst =
    suspects.max_by(record => deviations(record.inside, whole_run)) else return :none_stands_out
  prove every other in suspects {
    not deviations(other.inside, whole_run) > deviations(worst.inside, whole_run)
  }

  prove every other in records {
    if deserves_blame(other, whole_run) { suspects.has(other) }
  }

  prove records.has(worst) and is_worst(worst, records, whole_run)
  :lot(worst.lot)
}

// Returns the lots that pass every test but aren't the one that's named, in order of their codes.
pub fn also_standing_out(records: [LotRecord], whole_run: Tally, blamed: Blame) -> List<Lot> {
  // Naming one lot never hides another that deserves it, and no other lot is put under suspicion.
  claim every record in records {
    if deserves_blame(record, whole_run) { blamed == :lot(record.lot) or result.has(record.lot) }
  }

  claim every lot in result {
    blamed != :lot(lot)
      and records.any(record => record.lot == lot and deserves_blame(record, whole_run))
  }

  claim result.is_sorted_by(lot => lot.code)

  records
    .filter(record => blamed != :lot(record.lot) and can_be_named(record, whole_run))
    .map(record => record.lot)
    .sorted_by(lot => lot.code)
}

// Leaving out the machines that have never worked changes no lot's blame.
pub proof fn unused_changes_no_blame(scored: [Scored], run: Run, whole_run: Tally) {
  require is_by_serial(scored)
  require every it in scored { it.unit.hours > 0 or it.expected == 0 }

  spec used = scored.filter(it => it.unit.hours > 0)
  claim every record in lots_in(scored, run) {
    deserves_blame(record, whole_run) == lots_in(used, run)
      .any(other => other.lot == record.lot and deserves_blame(other, whole_run))
  }

  prove every record in lots_in(scored, run) {
    every other in lots_in(used, run) {
      if other.lot == record.lot {
        deserves_blame(other, whole_run) == deserves_blame(record, whole_run)
      }
    }
  } by {
    if other.lot == record.lot { same_blame_among_used(scored, run, whole_run, record, other) }
  }

  prove every record in lots_in(scored, run) {
    if record.inside.failures > 0 { lots_in(used, run).any(other => other.lot == record.lot) }
  } by {
    failed_lot_is_used(scored, run, record)
  }
}
