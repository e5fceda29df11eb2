part of survival

spec fn comes_no_later(a: Unit, b: Unit) -> Bool {
  a.hours < b.hours or (a.hours == b.hours and (a.has_failed() or not b.has_failed()))
}

// A part's place in the order says how many have reached its age.
proof fn rank_bounds(units: [Unit], by_age: [Unit], at: Int, age: Int) {
  require is_permutation(by_age, units) and 0 <= at < by_age.size
  require every i in 0..at { comes_no_later(by_age[i], by_age[at]) }
  require every i in at..by_age.size { comes_no_later(by_age[at], by_age[i]) }

  require age == by_age[at].hours
  claim if age > 0 { reaching(units, age) >= by_age.size - at }
  claim reaching(units, age + 1) < by_age.size - at
  claim if by_age[at].has_failed() { outlasting(units, age) < by_age.size - at }

  count_from(by_age, at, unit => unit.hours > 0 and unit.hours >= age)
  count_from(by_age, at + 1, unit => unit.hours > 0 and unit.hours >= age + 1)
  count_from(
    by_age,
    at + 1,
    unit => unit.hours > age or (unit.hours == age and not unit.has_failed()),
  )
}

proof fn count_from(units: [Unit], from: Int, matches: fn(Unit) -> Bool) {
  require 0 <= from <= units.size
  claim if (every i in from..units.size { matches(units[i]) }) {
    units.count(matches) >= units.size - from
  }

  claim if (every i in 0..from { not matches(units[i]) }) {
    units.count(matches) <= units.size - from
  }

  rest = units.size - 1
  if rest >= 0 { count_from(units[..rest], min(from, rest), matches) }
}

proof fn fewer_reach_later(units: [Unit], early: Int, late: Int) {
  require early <= late
  claim reaching(units, early) >= reaching(units, late)
}
