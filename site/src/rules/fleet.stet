import ./catalog { Catalog, Part }
import ./exposure { Unit, unit_of }
import ./machine { Machine }
import ./months { Calendar, Month }

// The serial numbers from `first` to `last`.
pub data Run { first: Int, last: Int }

pub fn Run.has(self, serial: Int) -> Bool {
  claim result == (@first <= serial and serial <= @last)

  @first <= serial <= @last
}

// Machines are kept in the order in which they left the line, and are numbered without gaps.
pub type Fleet {
  pub readonly catalog: Catalog,
  pub readonly calendar: Calendar,
  pub readonly machines: List<Machine>,
}
  claim every i in 0..@machines.size { @machines[i].serial == @machines[0].serial + i }
  claim @machines.is_sorted_by(machine => machine.built_month)
  claim every machine in @machines { is_idle_until_built(machine) and fits(@catalog, machine) }

pub fn fits(catalog: Catalog, machine: Machine) -> Bool {
  machine.fittings.size == catalog.parts.size and machine.crop < catalog.crops.size
}

pub spec fn is_idle_until_built(machine: Machine) -> Bool {
  every month in 0..machine.built_month { machine.readings[month] == 0 }
}

// Returns none if a serial number is missing, repeated or out of order, or if a machine has hours
// on its meter before the month in which it was built, or doesn't fit the catalog.
pub fn Fleet.of(catalog: Catalog, calendar: Calendar, take machines: List<Machine>) -> Fleet? {
  spec given = old machines
  spec is_in_order = every i in 1..given.size {
    given[i].serial == given[i - 1].serial + 1 and given[i].built_month >= given[i - 1].built_month
  }

  claim (result is not none)
    == (is_in_order
      and every machine in given { is_idle_until_built(machine) and fits(catalog, machine) })
  claim if result is some(fleet) {
    fleet.machines == given and fleet.catalog == catalog and fleet.calendar == calendar
  }

  for i, machine in machines {
    if not fits(catalog, machine) { return none }
    if machine.serial != machines[0].serial + i { return none }
    if i > 0 and machine.built_month < machines[i - 1].built_month { return none }

    // A meter never runs backward, so the last reading before the build speaks for them all.
    if machine.built_month > 0 and machine.readings[machine.built_month - 1] > 0 { return none }
  }

  Fleet { catalog, calendar, machines }
}

// An empty fleet gives an empty run.
pub fn Fleet.serials(self) -> Run {
  first = @machines.first()?.serial else 0
  Run { first, last: first + @machines.size - 1 }
}

pub fn Fleet.most_hours(self) -> Int {
  @machines.map(machine => machine.readings[@calendar.last_month]).max() else 0
}

pub fn Fleet.find(self, serial: Int) -> read Machine? {
  claim if result is some(machine) { machine.serial == serial and @machines.has(machine) }
  claim (result is none) == @machines.all(machine => machine.serial != serial)

  @machines.first_where(machine => machine.serial == serial)
}

// Returns this part on each machine that has been built by the end of `today`.
pub fn Fleet.units(self, part: Part, today: Month) -> List<Unit> {
  require part < @catalog.parts.size
  claim result.size <= @machines.size
  claim every i, unit in result { unit == unit_of(@machines[i], part, today) }
  claim every i, machine in @machines { (i < result.size) == (machine.built_month <= today) }
  claim is_consecutive(result)

  built = @machines.find_where(machine => machine.built_month > today) else @machines.size
  @machines[..built].map(machine => unit_of(machine, part, today))
}

pub spec fn is_consecutive(units: [Unit]) -> Bool {
  every i in 0..units.size { units[i].serial == units[0].serial + i }
}

// No claim is dated before its machine was built.
pub proof fn claims_follow_the_build(fleet: Fleet, part: Part) {
  require part < fleet.catalog.parts.size
  claim every machine in fleet.machines {
    if machine.claim_month(part) is some(month) { month >= machine.built_month }
  }
}
