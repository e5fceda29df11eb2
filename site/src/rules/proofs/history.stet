part of history

proof fn same_units(a: Fleet, b: Fleet, part: Part, today: Month, month: Month) {
  require part < a.catalog.parts.size and part < b.catalog.parts.size
  require month <= today and all_look_alike(a.built_by(today), b.built_by(today), part, today)
  claim identical(a.units(part, month), b.units(part, month))

  prove a.units(part, month).size == b.units(part, month).size
  prove every i, unit in a.units(part, month) { unit == b.units(part, month)[i] }
}

proof fn same_dropped_lot(a: History, b: History, today: Month) {
  require today < a.named.size and today < b.named.size
  require every month in 0..=today { a.named[month] == b.named[month] }
  claim a.dropped_lot(today) == b.dropped_lot(today)
}
