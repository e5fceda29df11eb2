// How much working life each part has shown. Every rate on the page is built from these hours.
import ./catalog { Crop, Lot, Part }
import ./machine { Hours, Machine }
import ./months { Month }

// A part is `waiting` if it has a claim that no reading has reached yet. It then counts as still
// working, but nobody is sent to inspect it.
pub type PartState = working | waiting | failed

// One part on one machine, as far as it's known at the end of some month, when it has worked for
// `hours`. `repeats` counts its claims after the first, and `withdrawn` those that have been taken
// back, which count as nothing else.
pub data Unit {
  serial: Int,
  built_month: Month,
  crop: Crop,
  lot: Lot,
  hours: Hours,
  state: PartState,
  repeats: Size = 0,
  withdrawn: Size = 0,
} where hours > 0 or state != :failed

pub fn Unit.has_failed(self) -> Bool { @state == :failed }

pub fn unit_of(machine: Machine, part: Part, today: Month) -> Unit {
  require part < machine.fittings.size
  spec claimed_at = machine.fittings[part].first_claim(today)?.hours

  // No part is credited with an hour that its machine's meter hasn't shown, whatever is claimed.
  claim result.hours <= machine.meter[today]
  claim result.has_failed() == (claimed_at is some(hours) and hours <= machine.meter[today])
  claim (result.state == :waiting) == (claimed_at is some(hours) and hours > machine.meter[today])
  claim if result.has_failed() {
    some(result.hours) == claimed_at
  } else {
    result.hours == machine.meter[today]
  }

  claim result.withdrawn == machine.fittings[part].claims.count(it => it.is_withdrawn(today))
  claim Int(result.has_failed()) + Int(result.state == :waiting) + result.repeats + result.withdrawn
    == machine.fittings[part].claims.count(it => it.month <= today)
  claim result.serial == machine.serial and result.lot == machine.fittings[part].lot
  claim result.crop == machine.crop and result.built_month == machine.built_month

  fitting = machine.fittings[part]
  reached = machine.meter[today]
  claimed = fitting.first_claim(today)?.hours
  Unit {
    serial: machine.serial,
    built_month: machine.built_month,
    crop: machine.crop,
    lot: fitting.lot,
    hours: min(reached, claimed else reached),
    state: match claimed {
      none => :working
      some(hours) => if hours <= reached { :failed } else { :waiting }
    },
    repeats: max(0, fitting.claims.count(it => it.stands(today)) - 1),
    withdrawn: fitting.claims.count(it => it.is_withdrawn(today)),
  }
}

// No supplier answers for a withdrawn claim. Its part fares as if it had never been made.
pub proof fn withdrawn_is_as_if_never_made(
  machine: Machine,
  without: Machine,
  part: Part,
  today: Month,
) {
  require part < machine.fittings.size and part < without.fittings.size
  require without == Machine { ..machine, fittings: without.fittings }
  require without.fittings[part].lot == machine.fittings[part].lot
  require without.fittings[part].claims
    == machine.fittings[part].claims.filter(it => not it.is_withdrawn(today))
  claim unit_of(without, part, today) == Unit { ..unit_of(machine, part, today), withdrawn: 0 }
}

// Returns as much of the part's life as had passed when the meter showed `reading`.
pub fn Unit.up_to(self, reading: Hours) -> Unit {
  claim result.hours == min(@hours, reading)
  claim result.has_failed() == (@has_failed() and @hours <= reading)
  claim (result.state == :waiting) == (@state == :waiting)
  claim result == Unit { ..self, hours: result.hours, state: result.state }

  fails_later = @has_failed() and @hours > reading
  Unit { ..self, hours: min(@hours, reading), state: if fails_later { :working } else { @state } }
}

// The chart of hours has a bar for each of these bands, and its filter picks a range of them. The
// last has no end, so that twelve bars hold any part's life. No verdict depends on them, since
// expected failures go by the age bands in baseline.stet.
pub const chart_band_width = 100
pub const chart_band_count = 12
pub const last_chart_band = chart_band_count - 1

pub type ChartBand = Int where 0 <= it <= last_chart_band

// The chart's bands from `first` to `last`.
pub data ChartBands { first: ChartBand, last: ChartBand } where first <= last

pub const all_chart_bands = ChartBands { first: 0, last: last_chart_band }

pub fn one_chart_band(band: ChartBand) -> ChartBands {
  claim result.first == band and result.last == band

  ChartBands { first: band, last: band }
}

// Hours are numbered from 1, so band 0 has hours 1 to 100, and band 11 has all from 1,101 on.
pub spec fn ChartBands.has_hour(self, hour: Int) -> Bool {
  hour > @first * 100 and (@last == 11 or hour <= @last * 100 + 100)
}

pub fn Unit.hours_in(self, bands: ChartBands) -> Hours {
  claim result <= @hours
  claim (result == 0) == (@hours <= bands.first * chart_band_width)
  claim if bands == all_chart_bands { result == @hours }

  end = if bands.last == last_chart_band {
    @hours
  } else {
    min(@hours, (bands.last + 1) * chart_band_width)
  }

  max(0, end - bands.first * chart_band_width)
}

// A failure at exactly 100 hours came in the hundredth hour, which is in the first band.
pub fn Unit.failed_in(self, bands: ChartBands) -> Bool {
  claim result == (@has_failed() and bands.has_hour(@hours))
  claim if result { @has_failed() and @hours_in(bands) > 0 }
  claim if bands == all_chart_bands { result == @has_failed() }

  @has_failed()
    and bands.first <= min((@hours - 1) / chart_band_width, last_chart_band) <= bands.last
}

// Wherever a range of bands is cut in two, no hour or failure is lost or counted twice.
pub proof fn chart_bands_add_up(unit: Unit, early: ChartBands, late: ChartBands) {
  require late.first == early.last + 1

  spec both = ChartBands { first: early.first, last: late.last }
  claim unit.hours_in(early) + unit.hours_in(late) == unit.hours_in(both)
  claim unit.failed_in(both) == (unit.failed_in(early) or unit.failed_in(late))
  claim not (unit.failed_in(early) and unit.failed_in(late))
}

// One more hour of work adds one hour to the bands that have it, and nothing to any others.
pub proof fn each_hour_counts_once(unit: Unit, later: Unit, bands: ChartBands) {
  require later.hours == unit.hours + 1
  claim later.hours_in(bands) == unit.hours_in(bands) + Int(bands.has_hour(later.hours))
}
