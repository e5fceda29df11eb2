// Picks the machines that someone should go and look at.
import ./catalog { Lot }
import ./exposure { Unit }
import ./fleet { Run }

pub spec fn has_claim(unit: Unit) -> Bool { unit.state is :failed | :waiting }

// Returns the run's machines that have no claim on the part, used or not. Given a lot, it also
// returns such machines that have that lot outside the run.
pub fn at_risk(units: [Unit], run: Run, also_lot: Lot? = none) -> List<Unit> {
  // No machine in the run is missed, and no owner is called about a part that's been replaced.
  claim every unit in units {
    if run.first <= unit.serial <= run.last and not has_claim(unit) { result.has(unit) }
  }

  claim every unit in result { units.has(unit) and not has_claim(unit) }
  claim every unit in result { run.has(unit.serial) or also_lot == some(unit.lot) }
  claim every unit in units {
    if also_lot == some(unit.lot) and not has_claim(unit) { result.has(unit) }
  }

  claim if also_lot is none {
    result.size + units.count(unit => run.has(unit.serial) and has_claim(unit))
      == units.count(unit => run.has(unit.serial))
  }

  // No machine is listed twice, even if it's in the run and has the lot too.
  claim every unit in units {
    result.count(it => it == unit) <= units.count(it => it == unit)
  }

  units.filter(
    unit => unit.state == :working and (run.has(unit.serial) or also_lot == some(unit.lot))
  )
}
