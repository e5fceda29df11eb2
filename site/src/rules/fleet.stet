import ./catalog { Part }
import ./exposure { Unit, unit_of }
import ./machine { Machine }
import ./months { Month, last_month }

// The serial numbers from `first` to `last`.
pub data Run { first: Int, last: Int }

pub fn Run.has(self, serial: Int) -> Bool { @first <= serial <= @last }

// Machines are kept in the order in which they left the line, and are numbered without gaps.
pub type Fleet { pub readonly machines: List<Machine> }
  claim every i in 0..@machines.size { @machines[i].serial == @machines[0].serial + i }
  claim @machines.is_sorted_by(machine => machine.built_month)

// Returns none if a serial number is missing, repeated or out of order.
pub fn Fleet.of(take machines: List<Machine>) -> Fleet? {
  for i, machine in machines {
    if machine.serial != machines[0].serial + i { return none }
    if i > 0 and machine.built_month < machines[i - 1].built_month { return none }
  }

  Fleet { machines }
}

// An empty fleet gives an empty run.
pub fn Fleet.serials(self) -> Run {
  first = @machines.first()?.serial else 0
  Run { first, last: first + @machines.size - 1 }
}

pub fn Fleet.most_hours(self) -> Int {
  @machines.map(machine => machine.readings[last_month]).max() else 0
}

pub fn Fleet.find(self, serial: Int) -> read Machine? {
  @machines.first_where(machine => machine.serial == serial)
}

// Returns this part on each machine that has been built by the end of `today`.
pub fn Fleet.units(self, part: Part, today: Month) -> List<Unit> {
  claim result.size <= @machines.size
  claim every i, unit in result { unit == unit_of(@machines[i], part, today) }
  claim every i, machine in @machines { (i < result.size) == (machine.built_month <= today) }
  claim is_consecutive(result)

  built = @machines.find_where(machine => machine.built_month > today) else @machines.size
  @machines[..built].map(machine => unit_of(machine, part, today))
}

pub spec fn is_consecutive(units: [Unit]) -> Bool {
  every i in 0..units.size { units[i].serial == units[0].serial + i }
}
