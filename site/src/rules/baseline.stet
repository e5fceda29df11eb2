// How many failures a part's hours would explain, going by the whole fleet.
//
// Parts wear as they age, and some crops are harder on them than others. So each hour is judged by
// the failure rate of all the hours that were worked in the same crop and the same band.
import ./catalog { Crop, every_crop }
import ./exposure { Band, Unit, band_count, one_band }

part proofs/baseline

// Expected failures are counted in millionths, so that sums and comparisons of them are exact.
pub const one_failure = 1_000_000

pub fn in_failures(millionths: Int) -> F64 { F64(millionths) / F64(one_failure) }

// The hours that a unit has worked in one crop and one band.
pub spec fn hours_worked(unit: Unit, crop: Crop, band: Int) -> Int {
  if unit.crop == crop and 0 <= band < band_count { unit.hours_in(one_band(band)) } else { 0 }
}

pub spec fn failed_there(unit: Unit, crop: Crop, band: Int) -> Bool {
  unit.crop == crop and 0 <= band < band_count and unit.failed_in(one_band(band))
}

// The failures in a crop and a band are shared out by the hours that were worked there.
pub spec fn fair_share(unit: Unit, units: [Unit], crop: Crop, band: Int) -> Int {
  claim result >= 0

  hours = units.sum(it => hours_worked(it, crop, band))
  failures = units.count(it => failed_there(it, crop, band))
  if hours == 0 {
    0
  } else {
    hours_worked(unit, crop, band) * failures * 1_000_000 / hours
  }
}

pub spec fn fair_expectation(unit: Unit, units: [Unit]) -> Int {
  claim result >= 0

  range_list(0, band_count).sum(band => fair_share(unit, units, unit.crop, band))
}

// All that the fleet has been through in one crop and one band of hours.
pub data Experience { hours: Int, failures: Int }

pub fn experience(units: [Unit], crop: Crop, band: Band) -> Experience {
  claim result.hours == units.sum(unit => hours_worked(unit, crop, band))
  claim result.failures == units.count(unit => failed_there(unit, crop, band))

  bands = one_band(band)
  var hours = 0, failures = 0
  for unit in units {
    if unit.crop != crop { continue }
    hours += unit.hours_in(bands)
    if unit.failed_in(bands) { failures += 1 }
  }

  Experience { hours, failures }
}

// Returns the failures to expect in this many hours, in millionths.
fn Experience.share(self, hours: Size) -> Int {
  if @hours == 0 { 0 } else { hours * @failures * one_failure / @hours }
}

// A unit, and the millionths of a failure that its hours would explain.
pub data Scored { unit: Unit, expected: Int }

pub fn Scored.excess(self) -> Int {
  claim result == Int(@unit.has_failed) * 1_000_000 - @expected

  (if @unit.has_failed { one_failure } else { 0 }) - @expected
}

spec fn share_in_band(unit: Unit, by_band: [Experience], band: Int) -> Int {
  seen = by_band.get(band) else return 0
  if seen.hours == 0 {
    0
  } else {
    hours_worked(unit, unit.crop, band) * seen.failures * 1_000_000 / seen.hours
  }
}

fn expected_of(unit: Unit, by_band: [Experience]) -> Int {
  claim result == range_list(0, band_count).sum(band => share_in_band(unit, by_band, band))
  claim if unit.hours == 0 { result == 0 }

  var expected = 0
  for band in 0..band_count {
    invariant expected == range_list(0, band).sum(it => share_in_band(unit, by_band, it))

    expected += by_band[band].share(unit.hours_in(one_band(band)))
  }

  expected
}

pub fn score(units: [Unit]) -> List<Scored> {
  claim result.size == units.size
  claim every i, it in result { it.unit == units[i] }
  claim every it in result { it.expected == fair_expectation(it.unit, units) }

  // An unused machine counts neither for its neighbors nor against them.
  claim every it in result {
    if it.unit.hours == 0 { it.excess() == 0 }
  }

  // No part is expected to fail because of failures that came 100 hours or more beyond its age.
  claim every it in result {
    if units.all(other => not other.has_failed or other.hours >= it.unit.hours + 100) {
      it.expected == 0
    }
  }

  // A part that hasn't failed never adds to the suspicion on its neighbors.
  claim every it in result { it.unit.has_failed or it.excess() <= 0 }

  // The fleet as a whole has no excess. Rounding leaves at most 12 millionths for each machine.
  spec shortfall = units.count(unit => unit.has_failed) * 1_000_000 - result.sum(it => it.expected)
  claim 0 <= shortfall <= units.size * 12

  by_crop =
    every_crop().map(crop => List.filled_by(band_count, band => experience(units, crop, band)))
  prove every unit in units {
    range_list(0, band_count).sum(band => share_in_band(unit, by_crop[unit.crop], band))
      == fair_expectation(unit, units)
  } by {
    table_gives_fair_shares(unit, units, by_crop[unit.crop])
  }

  scored = units.map(unit => Scored { unit, expected: expected_of(unit, by_crop[unit.crop]) })
  proof scores_add_up(scored, units, units)
  proof fleet_adds_up(units)
  scored
}

// Nor does an unused machine make the fleet's failure rates look any better.
pub proof fn unused_is_no_evidence(
  before: [Unit],
  unused: Unit,
  after: [Unit],
  crop: Crop,
  band: Band,
) {
  require unused.hours == 0 and before.size + after.size < Size.max_items()
  claim experience(before + [unused] + after, crop, band) == experience(before + after, crop, band)
}
