// What the engineer has picked in the linked charts.
import widgets/range_slider { Range }
import ../rules/catalog { Crop }
import ../rules/explore { Filter, Months, all_months }
import ../rules/exposure { ChartBands, all_chart_bands, chart_band_width, last_chart_band }
import ../rules/fleet { Fleet }
import ../rules/months { Calendar }
import ./words { crop_noun }

pub const every_chart_band = Range { low: 0, high: last_chart_band }

// `every_month` is the whole range of the fleet that's shown, which is no filter at all.
pub data Choices {
  every_month: Range,
  built: Range,
  bands: Range = every_chart_band,
  crop: Crop? = none,
}

pub fn Choices.new(calendar: Calendar) -> Choices {
  every_month = Range { low: 0, high: calendar.last_month }
  Choices { every_month, built: every_month }
}

pub fn Choices.months(self) -> Months { Months { first: @built.low, last: @built.high } }

pub fn Choices.filter(self) -> Filter {
  Filter {
    built: if @built == @every_month { all_months } else { @months() },
    bands: ChartBands { first: @bands.low, last: @bands.high },
    crop: @crop,
  }
}

// Clicking a bar picks it alone, and clicking it again lets go of it.
pub fn toggled(range: Range, clicked: Int, everything: Range) -> Range {
  alone = Range { low: clicked, high: clicked }
  if range == alone { everything } else { alone }
}

pub fn months_text(calendar: Calendar, months: Months) -> Text {
  first = calendar.short_name(months.first)
  if months.first == months.last { first } else { "{first} to {calendar.short_name(months.last)}" }
}

pub fn bands_text(bands: ChartBands) -> Text {
  if bands == all_chart_bands { return "all hours" }
  from = (bands.first * chart_band_width + 1).with_commas()
  if bands.last == last_chart_band { return "hour {from} on" }
  "hours {from} to {((bands.last + 1) * chart_band_width).with_commas()}"
}

pub fn filter_text(fleet: Fleet, filter: Filter) -> Text {
  unfiltered = Filter {}
  var phrases = List<Text>()
  if filter.built != unfiltered.built {
    phrases.push("built {months_text(fleet.calendar, filter.built)}")
  }

  if filter.bands != unfiltered.bands { phrases.push(bands_text(filter.bands)) }
  if filter.crop is some(crop) { phrases.push("in {crop_noun(fleet, crop)}") }
  phrases.join(", ")
}

expect bands_text(ChartBands { first: 0, last: 0 }) == "hours 1 to 100"
expect bands_text(ChartBands { first: 11, last: 11 }) == "hour 1,101 on"
