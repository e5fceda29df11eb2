import ./at_risk { at_risk }
import ./blame { Blame, also_standing_out, blame }
import ./catalog { Lot, Part }
import ./exposure { Unit, unit_of }
import ./finding { Finding, investigate }
import ./fleet { Fleet, Run, is_idle_until_built }
import ./lots { LotRecord, lots_in }
import ./machine { Machine }
import ./months { Month }

part proofs/study

// All that the page concludes about one part, from what was known at the end of one month.
pub data Study { key part: Part, units: List<Unit>, finding: Finding, batch: Batch? }

pub data Batch { run: Run, lots: List<LotRecord>, blame: Blame, also_stand_out: List<Lot> }

pub fn study_of(fleet: Fleet, part: Part, today: Month) -> Study {
  require part < fleet.catalog.parts.size
  claim result.part == part
  claim result.units == fleet.units(part, today)
  claim result.finding == investigate(result.units)
  claim result.run() == result.finding.run()
  claim if result.batch is some(batch) {
    result.units.count(unit => batch.run.has(unit.serial) and unit.has_failed()) >= 10
  }

  claim if result.batch is some(batch) and batch.blame is :lot(lot) {
    result.finding.scored
        .filter(it => it.unit.lot == lot and batch.run.has(it.unit.serial))
        .count(it => it.unit.has_failed())
      >= 10
  }

  claim if result.batch is some(batch) {
    batch.lots == lots_in(result.finding.scored, batch.run)
      and batch.blame == blame(batch.lots, result.finding.inside)
      and batch.also_stand_out == also_standing_out(batch.lots, result.finding.inside, batch.blame)
  }

  // The table of lots adds up to the verdict's figures for the run.
  claim if result.batch is some(batch) {
    batch.lots.sum(record => record.inside.machines) == result.finding.inside.machines
      and batch.lots.sum(record => record.inside.hours) == result.finding.inside.hours
      and batch.lots.sum(record => record.inside.failures) == result.finding.inside.failures
      and batch.lots.sum(record => record.inside.expected) == result.finding.inside.expected
  }

  units = fleet.units(part, today)
  finding = investigate(units)
  run = finding.run() else return Study { part, units, finding, batch: none }
  lots = lots_in(finding.scored, run)
  blamed = blame(lots, finding.inside)
  also_stand_out = also_standing_out(lots, finding.inside, blamed)
  batch = Batch { run, lots, blame: blamed, also_stand_out }
  Study { part, units, finding, batch }
}

pub fn Study.waiting(self) -> Int { @units.count(unit => unit.state == :waiting) }

pub fn Study.repeats(self) -> Int { @units.sum(unit => unit.repeats) }

pub fn Study.withdrawn(self) -> Int { @units.sum(unit => unit.withdrawn) }

pub fn Study.run(self) -> Run? {
  claim if @batch is some(batch) { result == some(batch.run) } else { result is none }

  @batch?.run
}

pub fn Study.blamed_lot(self) -> Lot? {
  claim every named: Lot {
    (result == some(named)) == (@batch?.blame == some(:lot(named)))
  }

  if @batch is some(batch) and batch.blame is :lot(lot) { lot } else { none }
}

pub fn Study.is_in_run(self, serial: Int) -> Bool {
  claim result == (@run() is some(run) and run.first <= serial <= run.last)

  @batch is some(batch) and batch.run.has(serial)
}

pub spec fn claims_by(machine: Machine, part: Part, today: Month) -> Int {
  if part >= machine.fittings.size { return 0 }
  machine.fittings[part].claims.count(it => it.month <= today)
}

// Every claim that's dated by the month is in the run, outside it, waiting, a repeat or withdrawn,
// just once.
pub proof fn every_claim_is_accounted_for(fleet: Fleet, part: Part, today: Month) {
  require part < fleet.catalog.parts.size

  spec study = study_of(fleet, part, today)
  claim study.finding.inside.failures
      + study.finding.outside.failures
      + study.waiting()
      + study.repeats()
      + study.withdrawn()
    == fleet.machines.sum(machine => claims_by(machine, part, today))

  units_have_every_claim(fleet.machines, fleet.units(part, today), part, today)
}

// Says whether the part has a claim that's been made by the end of `today`, and not withdrawn by
// then. It goes by the dates themselves, and shares no helper with the code.
pub spec fn is_claimed(machine: Machine, part: Part, today: Month) -> Bool {
  part < machine.fittings.size
    and machine.fittings[part].claims.any(
      it => it.month <= today
        and not (it.withdrawal is some(withdrawal) and withdrawal.month <= today)
    )
}

// Nobody is sent to inspect a part that's been claimed for, whatever its meter says.
pub proof fn claimed_is_never_listed(fleet: Fleet, part: Part, today: Month, run: Run, lot: Lot?) {
  require part < fleet.catalog.parts.size
  claim every unit in at_risk(fleet.units(part, today), run, also_lot: lot) {
    fleet.machines.any(
      machine => machine.serial == unit.serial and not is_claimed(machine, part, today)
    )
  }
}

// A withdrawn claim keeps no machine from being inspected.
pub proof fn unclaimed_is_always_listed(
  fleet: Fleet,
  part: Part,
  today: Month,
  run: Run,
  lot: Lot?,
) {
  require part < fleet.catalog.parts.size

  spec listed = at_risk(fleet.units(part, today), run, also_lot: lot)
  claim every machine in fleet.built_by(today) {
    if not is_claimed(machine, part, today)
        and (run.has(machine.serial) or lot == some(machine.fittings[part].lot)) {
      listed.any(unit => unit.serial == machine.serial)
    }
  }
}
