// Why the expected failures add up to the real ones: first in one crop and band, then in one band,
// and then over all the bands.
part of baseline

proof fn table_gives_fair_shares(unit: Unit, units: [Unit], by_band: [Experience]) {
  require by_band.size == band_count
  require every band, seen in by_band {
    seen.hours == units.sum(it => hours_worked(it, unit.crop, band))
      and seen.failures == units.count(it => failed_there(it, unit.crop, band))
  }

  claim range_list(0, band_count).sum(band => share_in_band(unit, by_band, band))
    == fair_expectation(unit, units)
}

// Each share is rounded down, and so loses under a millionth.
proof fn shares_round_down(group: [Unit], units: [Unit], crop: Crop, band: Int) {
  spec hours = units.sum(it => hours_worked(it, crop, band))
  spec millionths = units.count(it => failed_there(it, crop, band)) * one_failure
  spec shared = group.sum(it => fair_share(it, units, crop, band))
  spec exact = group.sum(it => hours_worked(it, crop, band)) * millionths

  require hours > 0

  claim shared * hours <= exact <= (shared + group.count(it => it.crop == crop)) * hours

  if group.size > 0 {
    shares_round_down(group[..group.size - 1], units, crop, band)
  }
}

proof fn crop_and_band_add_up(units: [Unit], crop: Crop, band: Int) {
  spec shortfall = units.count(it => failed_there(it, crop, band)) * one_failure
    - units.sum(it => fair_share(it, units, crop, band))
  claim 0 <= shortfall <= units.count(it => it.crop == crop)

  if units.sum(it => hours_worked(it, crop, band)) > 0 {
    shares_round_down(units, units, crop, band)
  }
}

spec fn excess_in(unit: Unit, units: [Unit], crop: Crop, band: Int) -> Int {
  Int(failed_there(unit, crop, band)) * one_failure - fair_share(unit, units, crop, band)
}

proof fn excess_of_group(group: [Unit], units: [Unit], crop: Crop, band: Int) {
  claim group.sum(it => excess_in(it, units, crop, band))
    == group.count(it => failed_there(it, crop, band)) * one_failure
      - group.sum(it => fair_share(it, units, crop, band))

  if group.size > 0 { excess_of_group(group[..group.size - 1], units, crop, band) }
}

proof fn band_adds_up(units: [Unit], band: Int) {
  claim 0 <= units.sum(it => excess_in(it, units, it.crop, band)) <= units.size

  prove every crop in every_crop() {
    0 <= units.sum(it => excess_in(it, units, crop, band)) <= units.count(it => it.crop == crop)
  } by {
    crop_and_band_add_up(units, crop, band)
    excess_of_group(units, units, crop, band)
  }

  sum_by_rows_or_columns(
    units,
    every_crop(),
    (it, crop) => excess_in(it, units, crop, band),
    it => excess_in(it, units, it.crop, band),
    crop => units.sum(it => excess_in(it, units, crop, band)),
  )
  sum_by_rows_or_columns(
    units,
    every_crop(),
    (it, crop) => Int(it.crop == crop),
    it => 1,
    crop => units.count(it => it.crop == crop),
  )
}

proof fn excess_by_band(unit: Unit, units: [Unit], bands: Int) {
  require 0 <= bands <= band_count
  claim range_list(0, bands).sum(band => excess_in(unit, units, unit.crop, band))
    == Int(unit.has_failed and (bands == band_count or unit.hours <= bands * 100)) * one_failure
      - range_list(0, bands).sum(band => fair_share(unit, units, unit.crop, band))

  if bands > 0 { excess_by_band(unit, units, bands - 1) }
}

proof fn fleet_adds_up(units: [Unit]) {
  spec shortfall =
    units.count(it => it.has_failed) * one_failure - units.sum(it => fair_expectation(it, units))
  claim 0 <= shortfall <= units.size * band_count

  bands = range_list(0, band_count)
  prove every unit in units {
    Int(unit.has_failed) * one_failure - fair_expectation(unit, units)
      == bands.sum(band => excess_in(unit, units, unit.crop, band))
  } by {
    excess_by_band(unit, units, band_count)
  }

  sum_by_rows_or_columns(
    units,
    bands,
    (it, band) => excess_in(it, units, it.crop, band),
    it => Int(it.has_failed) * one_failure - fair_expectation(it, units),
    band => units.sum(it => excess_in(it, units, it.crop, band)),
  )
  prove every band in bands {
    0 <= units.sum(it => excess_in(it, units, it.crop, band)) <= units.size
  } by {
    band_adds_up(units, band)
  }

  sum_bounds(bands, band => units.sum(it => excess_in(it, units, it.crop, band)), 0, units.size)
}

proof fn scores_add_up(scored: [Scored], group: [Unit], units: [Unit]) {
  require scored.size == group.size
  require every i, it in scored { it.expected == fair_expectation(group[i], units) }
  claim scored.sum(it => it.expected) == group.sum(it => fair_expectation(it, units))

  rest = group.size - 1
  if rest >= 0 { scores_add_up(scored[..rest], group[..rest], units) }
}
