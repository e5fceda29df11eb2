import ./baseline { Scored, one_failure }

// What some group of machines adds up to, for one part. `expected` is in millionths.
pub data Tally { machines: Int, hours: Int, failures: Int, expected: Int }

pub spec fn Tally.is_total_of(self, group: [Scored]) -> Bool {
  @machines == group.size
    and @hours == group.sum(it => it.unit.hours)
    and @failures == group.count(it => it.unit.has_failed())
    and @expected == group.sum(it => it.expected)
}

pub fn tally(group: [Scored]) -> Tally {
  claim result.is_total_of(group)

  Tally {
    machines: group.size,
    hours: group.sum(scored => scored.unit.hours),
    failures: group.count(scored => scored.unit.has_failed()),
    expected: group.sum(scored => scored.expected),
  }
}

pub fn Tally.plus(self, other: Tally) -> Tally {
  claim result.machines == @machines + other.machines and result.hours == @hours + other.hours
  claim result.failures == @failures + other.failures
  claim result.expected == @expected + other.expected

  Tally {
    machines: @machines + other.machines,
    hours: @hours + other.hours,
    failures: @failures + other.failures,
    expected: @expected + other.expected,
  }
}

pub fn Tally.minus(self, other: Tally) -> Tally {
  Tally {
    machines: @machines - other.machines,
    hours: @hours - other.hours,
    failures: @failures - other.failures,
    expected: @expected - other.expected,
  }
}

pub fn Tally.excess(self) -> Int { @failures * one_failure - @expected }

pub const rate_hours = 100_000

// With no hours there's no rate at all, which isn't the same as a rate of zero.
pub fn rate(failures: Int, hours: Int) -> F64? {
  claim (result is none) == (hours <= 0)

  if hours <= 0 { return none }
  F64(failures) * F64(rate_hours) / F64(hours)
}

expect rate(3, 50_000) == some(6.0)
expect rate(0, 10) == some(0.0)
expect rate(0, 0) is none
