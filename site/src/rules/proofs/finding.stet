part of finding

proof fn excesses_add_up(group: [Scored], excesses: [Int]) {
  require excesses.size == group.size
  require every i, it in group {
    excesses[i] == Int(it.unit.has_failed()) * one_failure - it.expected
  }

  claim excesses.sum()
    == group.count(it => it.unit.has_failed()) * one_failure - group.sum(it => it.expected)

  rest = group.size - 1
  if rest >= 0 { excesses_add_up(group[..rest], excesses[..rest]) }
}

proof fn scoring_keeps_totals(units: [Unit], scored: [Scored]) {
  require scored.size == units.size
  require every i, it in scored { it.unit == units[i] }
  claim scored.count(it => it.unit.has_failed()) == units.count(unit => unit.has_failed())
  claim scored.sum(it => it.unit.hours) == units.sum(unit => unit.hours)
  claim every run: Run {
    scored.filter(it => run.has(it.unit.serial)).count(it => it.unit.has_failed())
      == units.count(unit => run.has(unit.serial) and unit.has_failed())
  }

  rest = scored.size - 1
  if rest >= 0 { scoring_keeps_totals(units[..rest], scored[..rest]) }
}

proof fn split_keeps_totals(scored: [Scored], start: Int, end: Int, inside: Tally, outside: Tally) {
  require 0 <= start <= end <= scored.size
  require inside.is_total_of(scored[start..end])
  require outside.is_total_of(scored[..start] + scored[end..])
  claim inside.failures + outside.failures == scored.count(it => it.unit.has_failed())
  claim inside.hours + outside.hours == scored.sum(it => it.unit.hours)
  claim inside.expected + outside.expected == scored.sum(it => it.expected)
}
