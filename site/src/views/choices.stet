// What the engineer has picked in the linked charts.
import widgets/range_slider { Range }
import ../rules/catalog { Crop }
import ../rules/explore { Filter, Months }
import ../rules/exposure { Bands, all_bands, band_width, last_band }
import ../rules/months { last_month, short_month_name }

pub const every_month = Range { low: 0, high: last_month }
pub const every_band = Range { low: 0, high: last_band }

pub data Choices { built: Range = every_month, bands: Range = every_band, crop: Crop? = none }

pub fn Choices.filter(self) -> Filter {
  Filter {
    built: Months { first: @built.low, last: @built.high },
    bands: Bands { first: @bands.low, last: @bands.high },
    crop: @crop,
  }
}

// Clicking a bar picks it alone, and clicking it again lets go of it.
pub fn toggled(range: Range, clicked: Int, everything: Range) -> Range {
  alone = Range { low: clicked, high: clicked }
  if range == alone { everything } else { alone }
}

pub fn months_text(months: Months) -> Text {
  first = short_month_name(months.first)
  if months.first == months.last { first } else { "{first} to {short_month_name(months.last)}" }
}

pub fn bands_text(bands: Bands) -> Text {
  if bands == all_bands { return "all hours" }
  from = (bands.first * band_width + 1).with_commas()
  if bands.last == last_band { return "hour {from} on" }
  "hours {from} to {((bands.last + 1) * band_width).with_commas()}"
}

pub fn filter_text(filter: Filter) -> Text {
  unfiltered = Filter {}
  var phrases = List<Text>()
  if filter.built != unfiltered.built { phrases.push("built {months_text(filter.built)}") }
  if filter.bands != unfiltered.bands { phrases.push(bands_text(filter.bands)) }
  if filter.crop is some(crop) { phrases.push("in {crop.name}") }
  phrases.join(", ")
}

expect bands_text(Bands { first: 0, last: 0 }) == "hours 1 to 100"
expect bands_text(Bands { first: 11, last: 11 }) == "hour 1,101 on"
