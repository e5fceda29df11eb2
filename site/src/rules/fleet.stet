import ./catalog { Catalog, Part }
import ./exposure { Unit, unit_of }
import ./machine { Machine }
import ./months { Calendar, Month }

// The serial numbers from `first` to `last`.
pub data Run { first: Int, last: Int }

pub fn Run.has(self, serial: Int) -> Bool {
  claim result == (@first <= serial and serial <= @last)

  @first <= serial <= @last
}

// Machines are kept in the order of their serial numbers, which may have gaps and needn't follow
// their build dates.
pub type Fleet {
  pub readonly catalog: Catalog,
  pub readonly calendar: Calendar,
  pub readonly machines: List<Machine>,
}
  claim every later in 0..@machines.size {
    every earlier in 0..later { @machines[earlier].serial < @machines[later].serial }
  }
  claim every machine in @machines { is_idle_until_built(machine) and fits(@catalog, machine) }

pub fn fits(catalog: Catalog, machine: Machine) -> Bool {
  machine.fittings.size == catalog.parts.size and machine.crop < catalog.crops.size
}

pub spec fn is_idle_until_built(machine: Machine) -> Bool {
  (every month in 0..machine.built_month { machine.meter[month] == 0 })
    and every fitting in machine.fittings {
      every it in fitting.claims { it.month >= machine.built_month }
    }
}

// Returns none if a serial number is repeated or out of order, or if a machine doesn't fit the
// catalog, or has hours or a claim before the month in which it was built.
pub fn Fleet.of(catalog: Catalog, calendar: Calendar, take machines: List<Machine>) -> Fleet? {
  spec given = old machines
  spec is_in_order = every i in 1..given.size { given[i].serial > given[i - 1].serial }
  spec are_sound = every machine in given {
    is_idle_until_built(machine) and fits(catalog, machine)
  }

  claim (result is not none) == (is_in_order and are_sound)
  claim if result is some(fleet) {
    fleet.machines == given and fleet.catalog == catalog and fleet.calendar == calendar
  }

  for i, machine in machines {
    if not fits(catalog, machine) { return none }
    if i > 0 and machine.serial <= machines[i - 1].serial { return none }

    // A meter never runs backward, so the last reading before the build speaks for them all.
    if machine.built_month > 0 and machine.meter[machine.built_month - 1] > 0 { return none }
    if machine.fittings.any(fitting => fitting.claims.any(it => it.month < machine.built_month)) {
      return none
    }
  }

  Fleet { catalog, calendar, machines }
}

pub fn Fleet.most_hours(self) -> Int {
  @machines.map(machine => machine.meter[@calendar.last_month]).max() else 0
}

pub fn Fleet.follows_build_dates(self) -> Bool {
  @machines.is_sorted_by(machine => (machine.built_month, machine.built_day))
}

// Returns how many machines have a lower serial number.
pub fn Fleet.index_of(self, serial: Int) -> Int {
  @machines.partition_point(machine => machine.serial < serial)
}

pub fn Fleet.find(self, serial: Int) -> read Machine? {
  claim if result is some(machine) { machine.serial == serial and @machines.has(machine) }
  claim (result is none) == @machines.all(machine => machine.serial != serial)

  index = @index_of(serial)
  if index < @machines.size and @machines[index].serial == serial { @machines[index] } else { none }
}

pub fn Fleet.label_of(self, serial: Int) -> Text {
  @find(serial)?.label else panic("only the fleet's own machines are named")
}

pub fn Fleet.has_been_read(self, serial: Int, today: Month) -> Bool {
  @find(serial)?.has_been_read(today) else panic("only the fleet's own machines are asked about")
}

// Counts the machines that have been built by the end of `today`, but have no reading by then.
pub fn Fleet.unread_count(self, today: Month) -> Int {
  @machines.count(machine => machine.built_month <= today and not machine.has_been_read(today))
}

pub spec fn Fleet.built_by(self, today: Month) -> [Machine] {
  @machines.filter(machine => machine.built_month <= today)
}

// Returns this part on each machine that has been built by the end of `today`.
pub fn Fleet.units(self, part: Part, today: Month) -> List<Unit> {
  require part < @catalog.parts.size
  claim result == @built_by(today).map(machine => unit_of(machine, part, today))
  claim is_in_serial_order(result)

  var units = List<Unit>()
  for machine in @machines {
    if machine.built_month <= today { units.push(unit_of(machine, part, today)) }
  }

  units
}

pub spec fn is_in_serial_order(units: [Unit]) -> Bool {
  every later in 0..units.size {
    every earlier in 0..later { units[earlier].serial < units[later].serial }
  }
}

// The calendar puts no claim before its machine was built.
pub proof fn claims_follow_the_build(fleet: Fleet, part: Part, today: Month) {
  require part < fleet.catalog.parts.size
  claim every machine in fleet.machines {
    if machine.claim_month(part, today) is some(month) { month >= machine.built_month }
  }
}
