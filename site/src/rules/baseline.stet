// How many failures a part's hours would explain, going by the whole fleet.
//
// Parts wear as they age, and some crops are harder on them than others. So each hour is judged by
// the failure rate of all the hours that were worked in the same crop and the same band.
import ./catalog { Crop }
import ./exposure { Band, Unit, band_count, one_band }

// Expected failures are counted in millionths, so that sums and comparisons of them are exact.
pub const one_failure = 1_000_000

pub fn in_failures(millionths: Int) -> F64 { F64(millionths) / F64(one_failure) }

// All that the fleet has been through in one crop and one band of hours.
pub data Experience { hours: Int, failures: Int }

pub fn experience(units: [Unit], crop: Crop, band: Band) -> Experience {
  claim result.hours
    == units.sum(unit => if unit.crop == crop { unit.hours_in(one_band(band)) } else { 0 })
  claim result.failures == units.count(unit => unit.crop == crop and unit.failed_in(one_band(band)))

  bands = one_band(band)
  var hours = 0, failures = 0
  for unit in units {
    if unit.crop != crop { continue }
    hours += unit.hours_in(bands)
    if unit.failed_in(bands) { failures += 1 }
  }

  Experience { hours, failures }
}

// Returns the failures to expect in this many hours, in millionths.
fn Experience.share(self, hours: Size) -> Int {
  if @hours == 0 { 0 } else { hours * @failures * one_failure / @hours }
}

// A unit, and the millionths of a failure that its hours would explain.
pub data Scored { unit: Unit, expected: Int }

pub fn Scored.excess(self) -> Int {
  (if @unit.has_failed { one_failure } else { 0 }) - @expected
}

fn expected_of(unit: Unit, by_band: [Experience]) -> Int {
  claim if unit.hours == 0 { result == 0 }

  var expected = 0
  for band in 0..band_count {
    expected += by_band[band].share(unit.hours_in(one_band(band)))
  }

  expected
}

pub fn score(units: [Unit]) -> List<Scored> {
  claim result.size == units.size
  claim every i, scored in result { scored.unit == units[i] }

  // An unused machine counts neither for its neighbors nor against them.
  claim every scored in result {
    if scored.unit.hours == 0 { scored.excess() == 0 }
  }

  by_crop = Crop.all.map(crop => List.filled_by(band_count, band => experience(units, crop, band)))
  units.map(unit => Scored { unit, expected: expected_of(unit, by_crop[Int(unit.crop)]) })
}

// Nor does an unused machine make the fleet's failure rates look any better.
pub proof fn unused_is_no_evidence(
  before: [Unit],
  unused: Unit,
  after: [Unit],
  crop: Crop,
  band: Band,
) {
  require unused.hours == 0 and before.size + after.size < Size.max_items()
  claim experience(before + [unused] + after, crop, band) == experience(before + after, crop, band)
}
