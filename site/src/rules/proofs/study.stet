part of study

proof fn units_have_every_claim(machines: [Machine], units: [Unit], part: Part, today: Month) {
  require every machine in machines {
    part < machine.fittings.size and is_idle_until_built(machine)
  }

  require units
    == machines.filter(it => it.built_month <= today).map(it => unit_of(it, part, today))
  claim units.count(unit => unit.has_failed())
      + units.count(unit => unit.state == :waiting)
      + units.sum(unit => unit.repeats)
      + units.sum(unit => unit.withdrawn)
    == machines.sum(machine => claims_by(machine, part, today))

  rest = machines.size - 1
  if rest >= 0 {
    earlier =
      machines[..rest].filter(it => it.built_month <= today).map(it => unit_of(it, part, today))
    units_have_every_claim(machines[..rest], earlier, part, today)
  }
}
