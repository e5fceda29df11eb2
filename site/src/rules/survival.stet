// Estimates the share of parts that fail by each age, by Kaplan and Meier's method. A part that's
// still working counts only up to the hours that it has reached.
import ./exposure { Unit }

part proofs/survival

// A curve stops at the last age that this many parts have reached.
pub const min_reached = 5

// How many parts have worked this long. An unused one hasn't reached any age.
pub spec fn reaching(units: [Unit], hours: Int) -> Int {
  units.count(unit => unit.hours > 0 and unit.hours >= hours)
}

// How many parts were still working after this long.
spec fn outlasting(units: [Unit], hours: Int) -> Int {
  units.count(unit => unit.hours > hours or (unit.hours == hours and not unit.has_failed()))
}

// One part failed at this age, out of `at_risk` that could have.
data Failure { hours: Int, at_risk: Int } where at_risk >= 1

data LifeTable { failures: List<Failure>, end: Int }

fn life_table(units: [Unit]) -> LifeTable? {
  claim (result is none) == (reaching(units, 1) < 5)
  claim if result is some(life) {
    life.end > 0 and reaching(units, life.end) >= 5 and reaching(units, life.end + 1) < 5
  }

  // Each failure up to the end is there once, in order of age.
  claim if result is some(life) {
    every age: Int {
      life.failures.count(it => it.hours == age)
        == units.count(unit => unit.has_failed() and unit.hours == age and age <= life.end)
    }
  }

  claim if result is some(life) { is_in_order(life.failures) }

  // A failure is set against the parts that reached its age, and no others.
  claim if result is some(life) {
    every it in life.failures {
      0 < it.hours <= life.end
        and outlasting(units, it.hours) < it.at_risk <= reaching(units, it.hours)
    }
  }

  // A part that fails at some age was at risk together with those that are still working at it.
  by_age = units.sorted_by(unit => (unit.hours, not unit.has_failed()))
  if by_age.size < min_reached { return none }
  end = by_age[by_age.size - min_reached].hours
  proof rank_bounds(units, by_age, by_age.size - min_reached, end)
  if end == 0 { return none }

  var failures = List<Failure>()
  for i, unit in by_age {
    invariant every age: Int {
      failures.count(it => it.hours == age)
        == by_age[..i].count(it => it.has_failed() and it.hours == age and age <= end)
    }

    invariant is_in_order(failures)
    invariant every it in failures {
      it.at_risk > by_age.size - i and i > 0 and it.hours <= by_age[i - 1].hours
    }

    invariant every it in failures {
      0 < it.hours <= end and outlasting(units, it.hours) < it.at_risk <= reaching(units, it.hours)
    }

    if not unit.has_failed() or unit.hours > end { continue }
    proof rank_bounds(units, by_age, i, unit.hours)
    failures.push(Failure { hours: unit.hours, at_risk: by_age.size - i })
  }

  LifeTable { failures, end }
}

// Of failures at the same age, each leaves one fewer at risk for the next.
spec fn is_in_order(failures: [Failure]) -> Bool {
  every i in 1..failures.size {
    failures[i - 1].hours <= failures[i].hours and failures[i - 1].at_risk > failures[i].at_risk
  }
}

spec fn share_surviving(failures: [Failure]) -> F64 {
  last = failures.last() else return 1.0
  share_surviving(failures[..failures.size - 1]) * (1.0 - 1.0 / F64(last.at_risk))
}

pub data Step { hours: Int, share_failed: F64 }

// Returns the start, a step for each failure, and the end. With too few used parts it's empty.
pub fn failure_curve(units: [Unit]) -> List<Step> {
  claim result.is_empty() == (reaching(units, 1) < 5)
  claim if life_table(units) is some(life) {
    result.size == life.failures.size + 2
      and result[0].hours == 0
      and result[result.size - 1].hours == life.end
      and every i, it in life.failures {
        result[i + 1].hours == it.hours
          and identical(result[i + 1].share_failed, 1.0 - share_surviving(life.failures[..i + 1]))
      }
  }

  // It starts with nothing failed, and stays level after the last failure.
  claim if result.size > 0 {
    result[0].share_failed == 0.0
      and result[result.size - 1].share_failed == result[result.size - 2].share_failed
  }

  // No curve is drawn through an age that fewer than five parts have reached.
  claim every step in result { reaching(units, step.hours) >= 5 }
  claim every step in result { 0.0 <= step.share_failed <= 1.0 }

  LifeTable { failures, end } = life_table(units) else return []
  var steps: List<Step> = [Step { hours: 0, share_failed: 0.0 }], surviving = 1.0
  for done, failure in failures {
    invariant steps.size == done + 1 and steps[0].hours == 0
    invariant identical(surviving, share_surviving(failures[..done]))
    invariant 0.0 <= surviving <= 1.0
    invariant steps[0].share_failed == 0.0 and steps[done].share_failed == 1.0 - surviving
    invariant every step in steps { step.hours <= end and 0.0 <= step.share_failed <= 1.0 }
    invariant every i in 0..done {
      steps[i + 1].hours == failures[i].hours
        and identical(steps[i + 1].share_failed, 1.0 - share_surviving(failures[..i + 1]))
    }

    surviving *= 1.0 - 1.0 / F64(failure.at_risk)
    steps.push(Step { hours: failure.hours, share_failed: 1.0 - surviving })
  }

  steps.push(Step { hours: end, share_failed: 1.0 - surviving })
  prove every step in steps { reaching(units, step.hours) >= 5 } by {
    fewer_reach_later(units, step.hours, end)
  }

  steps
}
