// Estimates the share of parts that fail by each age, by Kaplan and Meier's method. A part that's
// still working counts only up to the hours that it has reached.
import ./exposure { Unit }

// A curve stops at the last age that this many parts have reached.
pub const min_reached = 5

pub data Step { hours: Int, share_failed: F64 }

// Returns the start, a step for each failure, and the end. With too few used parts it's empty.
pub fn failure_curve(units: [Unit]) -> List<Step> {
  // A part that fails at some age was at risk together with those that are still working at it.
  by_age = units.filter(unit => unit.hours > 0).sorted_by(unit => (unit.hours, not unit.has_failed))
  if by_age.size < min_reached { return [] }
  end = by_age[by_age.size - min_reached].hours

  var steps: List<Step> = [Step { hours: 0, share_failed: 0.0 }], surviving = 1.0
  for i, unit in by_age {
    if not unit.has_failed or unit.hours > end { continue }
    surviving *= 1.0 - 1.0 / F64(by_age.size - i)
    steps.push(Step { hours: unit.hours, share_failed: 1.0 - surviving })
  }

  steps.push(Step { hours: end, share_failed: 1.0 - surviving })
  steps
}
