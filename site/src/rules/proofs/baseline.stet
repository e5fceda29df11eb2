// Why adding whole bands at once gives the fair shares, and why the expected failures add up to the
// real ones: first in one crop and band, then in one band, and then over all the bands.
part of baseline

spec fn stops_in(unit: Unit, crop: Crop, band: Int) -> Bool {
  unit.crop == crop and age_band_reached(unit) == band
}

spec fn goes_past(unit: Unit, crop: Crop, band: Int) -> Bool {
  unit.crop == crop and age_band_reached(unit) > band
}

spec fn last_hours(unit: Unit, crop: Crop, band: Int) -> Int {
  if stops_in(unit, crop, band) { unit.hours - band * 100 } else { 0 }
}

proof fn units_stop_or_go_past(units: [Unit], crop: Crop, band: Int) {
  require band >= 0
  claim units.sum(it => hours_worked(it, crop, band))
    == units.sum(it => last_hours(it, crop, band))
      + units.count(it => goes_past(it, crop, band)) * 100
  claim units.count(it => goes_past(it, crop, band - 1))
    == units.count(it => goes_past(it, crop, band)) + units.count(it => stops_in(it, crop, band))

  if units.size > 0 { units_stop_or_go_past(units[..units.size - 1], crop, band) }
}

spec fn shares_below(unit: Unit, units: [Unit], bands: Int) -> Int {
  range_list(0, bands).sum(band => fair_share(unit, units, unit.crop, band))
}

spec fn share_of(seen: Experience, band: Int, hours: Int) -> Int {
  if seen.hours == 0 { return 0 }
  rounded_share(hours * seen.failures * 1_000_000_000_000 / seen.hours, band)
}

spec fn expected_by(rates: Rates, unit: Unit) -> Int {
  band = age_band_reached(unit)
  seen = rates.by_age_band.get(band) else return 0
  (rates.below[band] + share_of(seen, band, unit.hours - band * 100)) / 1_000_000
}

proof fn share_is_fair(unit: Unit, units: [Unit], seen: Experience, band: Int, hours: Int) {
  require seen.hours == units.sum(it => hours_worked(it, unit.crop, band))
  require seen.failures == units.count(it => failed_there(it, unit.crop, band))
  require hours == hours_worked(unit, unit.crop, band)
  claim share_of(seen, band, hours) == fair_share(unit, units, unit.crop, band)
}

proof fn whole_bands_give_fair_shares(unit: Unit, units: [Unit], rates: Rates, band: Int) {
  require 0 <= band <= age_band_reached(unit) < rates.by_age_band.size
  require is_experience_of(rates.by_age_band, units, unit.crop)
  claim rates.below[band] == shares_below(unit, units, band)

  if band > 0 { whole_bands_give_fair_shares(unit, units, rates, band - 1) }
}

// The bands that a unit hasn't reached add nothing.
proof fn later_bands_add_nothing(unit: Unit, units: [Unit], bands: Int) {
  require unit.hours <= bands * 100
  claim shares_below(unit, units, bands) / 1_000_000 == fair_expectation(unit, units)
  claim shares_below(unit, units, bands) == shares_below(unit, units, (unit.hours + 99) / 100)

  if unit.hours <= (bands - 1) * 100 { later_bands_add_nothing(unit, units, bands - 1) }
}

proof fn rates_give_fair_shares(unit: Unit, units: [Unit], rates: Rates) {
  require age_band_reached(unit) < rates.by_age_band.size
  require is_experience_of(rates.by_age_band, units, unit.crop)
  claim expected_by(rates, unit) == fair_expectation(unit, units)

  band = age_band_reached(unit)
  whole_bands_give_fair_shares(unit, units, rates, band)
  share_is_fair(unit, units, rates.by_age_band[band], band, unit.hours - band * 100)
}

proof fn later_failures_add_nothing(unit: Unit, units: [Unit], bands: Int) {
  require 0 <= bands <= (unit.hours + 99) / 100
  require units.all(other => not other.has_failed() or other.hours >= unit.hours + 100)
  claim shares_below(unit, units, bands) == 0

  if bands > 0 {
    later_failures_add_nothing(unit, units, bands - 1)
    prove units.count(it => failed_there(it, unit.crop, bands - 1)) == 0
  }
}

// The trillionths to which a share of this band is rounded.
spec fn grain(band: Int) -> Int {
  if band < claimed_coarse_bands() { 1_000_000 } else { 1 }
}

// Each share is rounded down, and so loses under its band's grain.
proof fn shares_round_down(group: [Unit], units: [Unit], crop: Crop, band: Int) {
  spec hours = units.sum(it => hours_worked(it, crop, band))
  spec trillionths = units.count(it => failed_there(it, crop, band)) * 1_000_000_000_000
  spec shared = group.sum(it => fair_share(it, units, crop, band))
  spec exact = group.sum(it => hours_worked(it, crop, band)) * trillionths

  require hours > 0

  claim shared * hours
    <= exact
    <= (shared + group.count(it => it.crop == crop) * grain(band)) * hours

  if group.size > 0 {
    shares_round_down(group[..group.size - 1], units, crop, band)
  }
}

proof fn crop_and_band_add_up(units: [Unit], crop: Crop, band: Int) {
  spec shortfall = units.count(it => failed_there(it, crop, band)) * 1_000_000_000_000
    - units.sum(it => fair_share(it, units, crop, band))
  claim 0 <= shortfall <= units.count(it => it.crop == crop) * grain(band)

  if units.sum(it => hours_worked(it, crop, band)) > 0 {
    shares_round_down(units, units, crop, band)
  }
}

spec fn excess_in(unit: Unit, units: [Unit], crop: Crop, band: Int) -> Int {
  Int(failed_there(unit, crop, band)) * 1_000_000_000_000 - fair_share(unit, units, crop, band)
}

proof fn excess_of_group(group: [Unit], units: [Unit], crop: Crop, band: Int) {
  claim group.sum(it => excess_in(it, units, crop, band))
    == group.count(it => failed_there(it, crop, band)) * 1_000_000_000_000
      - group.sum(it => fair_share(it, units, crop, band))

  if group.size > 0 { excess_of_group(group[..group.size - 1], units, crop, band) }
}

proof fn band_adds_up(units: [Unit], band: Int) {
  claim 0 <= units.sum(it => excess_in(it, units, it.crop, band)) <= units.size * grain(band)

  prove every crop in every_crop() {
    0
      <= units.sum(it => excess_in(it, units, crop, band))
      <= units.count(it => it.crop == crop) * grain(band)
  } by {
    crop_and_band_add_up(units, crop, band)
    excess_of_group(units, units, crop, band)
  }

  sum_by_rows_or_columns(
    units,
    every_crop(),
    (it, crop) => excess_in(it, units, crop, band),
    it => excess_in(it, units, it.crop, band),
    crop => units.sum(it => excess_in(it, units, crop, band)),
  )
  sum_by_rows_or_columns(
    units,
    every_crop(),
    (it, crop) => Int(it.crop == crop),
    it => 1,
    crop => units.count(it => it.crop == crop),
  )
}

spec fn excess_below(unit: Unit, units: [Unit], bands: Int) -> Int {
  Int(unit.has_failed() and unit.hours <= bands * 100) * 1_000_000_000_000
    - shares_below(unit, units, bands)
}

proof fn one_more_band(group: [Unit], units: [Unit], band: Int) {
  require band >= 0
  claim group.sum(it => excess_below(it, units, band + 1))
    == group.sum(it => excess_below(it, units, band))
      + group.sum(it => excess_in(it, units, it.crop, band))

  if group.size > 0 { one_more_band(group[..group.size - 1], units, band) }
}

proof fn bands_below_add_up(units: [Unit], bands: Int) {
  require bands >= 0
  claim 0
    <= units.sum(it => excess_below(it, units, bands))
    <= units.size * (min(bands, claimed_coarse_bands()) * 1_000_000 + bands)

  if bands > 0 {
    bands_below_add_up(units, bands - 1)
    band_adds_up(units, bands - 1)
    one_more_band(units, units, bands - 1)
  }
}

// Each unit's total is then rounded down to millionths.
proof fn totals_round_down(group: [Unit], units: [Unit], bands: Int) {
  require every it in group { it.hours <= bands * 100 }

  spec shortfall =
    group.count(it => it.has_failed()) * one_failure - group.sum(it => fair_expectation(it, units))
  claim 0
    <= shortfall * 1_000_000 - group.sum(it => excess_below(it, units, bands))
    <= group.size * 1_000_000

  rest = group.size - 1
  if rest >= 0 {
    totals_round_down(group[..rest], units, bands)
    later_bands_add_nothing(group[rest], units, bands)
  }
}

proof fn fleet_adds_up(units: [Unit], bands: Int) {
  require bands >= 0 and every it in units { it.hours <= bands * 100 }

  spec shortfall =
    units.count(it => it.has_failed()) * one_failure - units.sum(it => fair_expectation(it, units))
  claim 0 <= shortfall * 1_000_000 <= units.size * (12_000_000 + bands)

  bands_below_add_up(units, bands)
  totals_round_down(units, units, bands)
}

proof fn scores_add_up(scored: [Scored], group: [Unit], units: [Unit]) {
  require scored.size == group.size
  require every i, it in scored { it.expected == fair_expectation(group[i], units) }
  claim scored.sum(it => it.expected) == group.sum(it => fair_expectation(it, units))

  rest = group.size - 1
  if rest >= 0 { scores_add_up(scored[..rest], group[..rest], units) }
}
