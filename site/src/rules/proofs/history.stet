part of history

proof fn same_unit(a: Machine, b: Machine, part: Part, today: Month, month: Month) {
  require month <= today and look_alike(a, b, part, today)
  claim unit_of(a, part, month) == unit_of(b, part, month)

  same_as_known(a.fittings[part].claims, today, month)
  same_as_known(b.fittings[part].claims, today, month)
}

// The claims and withdrawals that are dated after `today` make no difference to an earlier month.
proof fn same_as_known(claims: [Claim], today: Month, month: Month) {
  spec known = on_file(claims, today)

  require month <= today

  claim claims.count(it => it.stands(month)) == known.count(it => it.stands(month))
  claim claims.count(it => it.is_withdrawn(month)) == known.count(it => it.is_withdrawn(month))
  claim claims.first_where(it => it.stands(month))?.hours
    == known.first_where(it => it.stands(month))?.hours

  if claims.size > 0 { same_as_known(claims[..claims.size - 1], today, month) }
}

spec fn units_of(machines: [Machine], part: Part, month: Month) -> [Unit] {
  require every machine in machines { part < machine.fittings.size }

  machines.filter(it => it.built_month <= month).map(it => unit_of(it, part, month))
}

proof fn alike_give_same_units(a: [Machine], b: [Machine], part: Part, today: Month, month: Month) {
  require month <= today and all_look_alike(a, b, part, today)
  claim units_of(a, part, month) == units_of(b, part, month)

  rest = a.size - 1
  if rest >= 0 {
    same_unit(a[rest], b[rest], part, today, month)
    alike_give_same_units(a[..rest], b[..rest], part, today, month)
  }
}

proof fn built_earlier(machines: [Machine], today: Month, month: Month) {
  require month <= today
  claim machines.filter(it => it.built_month <= today).filter(it => it.built_month <= month)
    == machines.filter(it => it.built_month <= month)

  if machines.size > 0 { built_earlier(machines[..machines.size - 1], today, month) }
}

proof fn same_units(a: Fleet, b: Fleet, part: Part, today: Month, month: Month) {
  require part < a.catalog.parts.size and part < b.catalog.parts.size
  require month <= today and all_look_alike(a.built_by(today), b.built_by(today), part, today)
  claim identical(a.units(part, month), b.units(part, month))

  built_earlier(a.machines, today, month)
  built_earlier(b.machines, today, month)
  alike_give_same_units(a.built_by(today), b.built_by(today), part, today, month)
}

proof fn same_dropped_lot(a: History, b: History, today: Month) {
  require today < a.named.size and today < b.named.size
  require every month in 0..=today { a.named[month] == b.named[month] }
  claim a.dropped_lot(today) == b.dropped_lot(today)
}
