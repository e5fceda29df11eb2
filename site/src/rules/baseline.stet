// How many failures a part's hours would explain, going by the whole fleet.
//
// Parts wear as they age, and some crops are harder on them than others. So each hour is judged by
// the failure rate of all the hours that were worked in the same crop and the same age band.
import ./catalog { Crop, every_crop }
import ./exposure { Unit }
import ./search { running_totals }

part proofs/baseline

// Expected failures are counted in millionths, so that sums and comparisons of them are exact.
pub const one_failure = 1_000_000

pub fn in_failures(millionths: Int) -> F64 { F64(millionths) / F64(one_failure) }

// Age band 0 has hours 1 to 100, and there are as many more as the oldest part needs. Every `band`
// in this module is one of these, and never one of the chart's twelve.
pub const age_band_width = 100

const trillionths_in_millionth = 1_000_000

// How expected failures are rounded. A unit's share of each age band is worked out in trillionths,
// the shares are added up, and the sum is rounded down to millionths. Rounding every share to
// millionths instead would lose several failures, over a thousand bands and 5,000 machines.
//
// The shares of these first bands are rounded down to millionths all the same. That gains no
// accuracy. The page once had only twelve bands and rounded each of them so, and since rounding can
// decide a tie between stretches, any other way could change verdicts on records of up to 1,200
// hours. The twelfth needn't be counted here, because rounding the sum does the same for it.
const coarse_age_bands = 11

// The claims have their own copy of that number, so that a slip in either one is caught.
spec fn claimed_coarse_bands() -> Int { 11 }

spec fn rounded_share(trillionths: Int, band: Int) -> Int {
  if band < claimed_coarse_bands() { trillionths - trillionths % 1_000_000 } else { trillionths }
}

// The hours that a unit has worked in one crop and one age band.
pub spec fn hours_worked(unit: Unit, crop: Crop, band: Int) -> Int {
  if unit.crop == crop and band >= 0 { max(0, min(100, unit.hours - band * 100)) } else { 0 }
}

pub spec fn failed_there(unit: Unit, crop: Crop, band: Int) -> Bool {
  unit.crop == crop and unit.has_failed() and band * 100 < unit.hours <= band * 100 + 100
}

// The failures in a crop and a band are shared out by the hours that were worked there. A share is
// in trillionths.
pub spec fn fair_share(unit: Unit, units: [Unit], crop: Crop, band: Int) -> Int {
  claim result >= 0

  hours = units.sum(it => hours_worked(it, crop, band))
  failures = units.count(it => failed_there(it, crop, band))
  if hours == 0 { return 0 }
  rounded_share(hours_worked(unit, crop, band) * failures * 1_000_000_000_000 / hours, band)
}

pub spec fn fair_expectation(unit: Unit, units: [Unit]) -> Int {
  claim result >= 0

  bands = range_list(0, (unit.hours + 99) / 100)
  bands.sum(band => fair_share(unit, units, unit.crop, band)) / 1_000_000
}

// Returns the band of a unit's latest hour, or the first band if it's unused.
fn age_band_reached(unit: Unit) -> Size { max(0, unit.hours - 1) / age_band_width }

fn age_bands_reached(units: [Unit]) -> Size {
  claim every unit in units { age_band_reached(unit) < result }
  claim result == 1 or units.any(unit => unit.hours > (result - 1) * 100)

  (units.map(age_band_reached).max() else 0) + 1
}

// All that the fleet has been through in one crop and one band of hours.
pub data Experience { hours: Int = 0, failures: Int = 0 }

pub spec fn is_experience_of(by_age_band: [Experience], units: [Unit], crop: Crop) -> Bool {
  every band, seen in by_age_band {
    seen.hours == units.sum(unit => hours_worked(unit, crop, band))
      and seen.failures == units.count(unit => failed_there(unit, crop, band))
  }
}

// A unit may have been through a thousand bands, so it's only entered in the one that it reached.
// The whole bands below that are added for all the units at once.
pub fn experience(units: [Unit], crop: Crop, bands: Size) -> List<Experience> {
  require every unit in units { age_band_reached(unit) < bands }
  claim result.size == bands and is_experience_of(result, units, crop)

  var by_age_band = List.filled(bands, Experience {}), stopped = List.filled(bands, 0)
  for at, unit in units {
    invariant every band in 0..bands {
      stopped[band] == units[..at].count(it => stops_in(it, crop, band))
        and by_age_band[band].hours == units[..at].sum(it => last_hours(it, crop, band))
        and by_age_band[band].failures == units[..at].count(it => failed_there(it, crop, band))
    }

    if unit.crop != crop { continue }
    band = age_band_reached(unit)
    stopped[band] += 1
    by_age_band[band].hours += unit.hours - band * age_band_width
    if unit.has_failed() { by_age_band[band].failures += 1 }
  }

  var further = 0
  for band in reverse 0..bands {
    invariant by_age_band.size == bands
      and further == units.count(it => goes_past(it, crop, band - 1))
    invariant every other, seen in by_age_band {
      seen.failures == units.count(it => failed_there(it, crop, other))
        and seen.hours
          == if other >= band {
            units.sum(it => hours_worked(it, crop, other))
          } else {
            units.sum(it => last_hours(it, crop, other))
          }
    }

    proof units_stop_or_go_past(units, crop, band)
    by_age_band[band].hours += further * age_band_width
    further += stopped[band]
  }

  by_age_band
}

// Returns the failures to expect in this many hours of the band, in trillionths.
fn Experience.share(self, band: Int, hours: Int) -> Int {
  claim result == share_of(self, band, hours)

  if @hours == 0 { return 0 }
  share = hours * @failures * one_failure * trillionths_in_millionth / @hours
  if band < coarse_age_bands { share - share % trillionths_in_millionth } else { share }
}

// One crop's experience, with the shares of all the whole bands `below` each band added up.
type Rates { by_age_band: List<Experience>, below: List<Int> }
  claim @below.size == @by_age_band.size + 1 and @below[0] == 0
  claim every band, seen in @by_age_band {
    @below[band + 1] == @below[band] + share_of(seen, band, 100)
  }

fn Rates.new(take by_age_band: List<Experience>) -> Rates {
  claim result.by_age_band == old by_age_band

  whole_bands =
    List.filled_by(by_age_band.size, band => by_age_band[band].share(band, age_band_width))
  Rates { by_age_band, below: running_totals(whole_bands) }
}

fn Rates.expected_of(self, unit: Unit) -> Int {
  claim result == expected_by(self, unit)
  claim if unit.hours == 0 { result == 0 }

  band = age_band_reached(unit)
  share = @by_age_band[band].share(band, unit.hours - band * age_band_width)
  (@below[band] + share) / trillionths_in_millionth
}

// A unit, and the millionths of a failure that its hours would explain.
pub data Scored { unit: Unit, expected: Int }

pub fn Scored.excess(self) -> Int {
  claim result == Int(@unit.has_failed()) * 1_000_000 - @expected

  (if @unit.has_failed() { one_failure } else { 0 }) - @expected
}

pub fn score(units: [Unit]) -> List<Scored> {
  claim result.size == units.size
  claim every i, it in result { it.unit == units[i] }
  claim every it in result { it.expected == fair_expectation(it.unit, units) }

  // An unused machine counts neither for its neighbors nor against them.
  claim every it in result {
    if it.unit.hours == 0 { it.excess() == 0 }
  }

  // No part is expected to fail because of failures that came 100 hours or more beyond its age.
  claim every it in result {
    if units.all(other => not other.has_failed() or other.hours >= it.unit.hours + 100) {
      it.expected == 0
    }
  }

  // A part that hasn't failed never adds to the suspicion on its neighbors.
  claim every it in result { it.unit.has_failed() or it.excess() <= 0 }

  // The fleet as a whole has no excess. For each machine, rounding loses at most a millionth in
  // each coarse band, one more in the sum, and a trillionth in each band.
  spec shortfall =
    units.count(unit => unit.has_failed()) * 1_000_000 - result.sum(it => it.expected)
  claim 0 <= shortfall * 1_000_000 <= units.size * (12_000_000 + age_bands_reached(units))

  bands = age_bands_reached(units)
  by_crop = every_crop().map(crop => Rates(experience(units, crop, bands)))
  prove every unit in units {
    expected_by(by_crop[unit.crop], unit) == fair_expectation(unit, units)
  } by {
    rates_give_fair_shares(unit, units, by_crop[unit.crop])
  }

  prove every unit in units {
    if units.all(other => not other.has_failed() or other.hours >= unit.hours + 100) {
      fair_expectation(unit, units) == 0
    }
  } by {
    if units.all(other => not other.has_failed() or other.hours >= unit.hours + 100) {
      later_failures_add_nothing(unit, units, (unit.hours + 99) / 100)
    }
  }

  scored = units.map(unit => Scored { unit, expected: by_crop[unit.crop].expected_of(unit) })
  proof scores_add_up(scored, units, units)
  proof fleet_adds_up(units, bands)
  scored
}

// Nor does an unused machine make the fleet's failure rates look any better.
pub proof fn unused_is_no_evidence(
  before: [Unit],
  unused: Unit,
  after: [Unit],
  crop: Crop,
  bands: Size,
) {
  require unused.hours == 0 and before.size + after.size < Size.max_items()
  require every unit in before + [unused] + after { age_band_reached(unit) < bands }
  claim experience(before + [unused] + after, crop, bands)
    == experience(before + after, crop, bands)
}
