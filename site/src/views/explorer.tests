import test_tabs { BrowserTab, css, open_tab, wait }
import ../made_up/maker { MadeUpCrop }
import ../test_helpers/augers { Auger, augers, claim_if, files_of, read_each_august }
import ../test_helpers/by_hand { Row, in_chain_run }
import ../test_helpers/opening { tab_with }
import ../test_helpers/read_back { expect_7b_named, percent }

with test_tabs

// Keeps just the part of each row's life that's after `from` hours and up to `to`.
fn between(rows: [Row], from: Int, to: Int) -> List<Row> {
  rows.map(row => Row {
    ..row,
    hours: row.hours.clamp(from, to) - from,
    has_failed: row.has_failed and from < row.hours <= to,
  })
}

fn described(rows: [Row]) -> Text {
  (failures, hours) = (by_hand.failures(rows), by_hand.hours(rows))
  if hours == 0 { return "no hours worked" }
  inside = by_hand.failures(rows.filter(in_chain_run))
  split = if inside == 0 { "" } else { " ({inside} in the run, {failures - inside} outside)" }
  "{failures.with_noun("claim", "claims")}{split} in {hours.with_commas()} h, or {by_hand.per_100_000(failures, hours)} per 100,000 h"
}

fn column(chart: Str, index: Int) -> Text { "{chart} .column:nth-child({index + 1})" }

fn read_column(tab: BrowserTab, chart: Str, index: Int) -> Text {
  label = tab.attribute(css(column(chart, index)), "aria-label") else panic("a column has a label")
  label.cut_text(": ").1 else panic("a label has figures")
}

fn rate_of(rows: [Row]) -> Text {
  by_hand.per_100_000(by_hand.failures(rows), by_hand.hours(rows))
}

fn summary(tab: BrowserTab) -> Text { tab.texts(css(".in-view p"))[0] }

test "every chart follows the other charts' filters, and not its own" {
  tab = open_tab("/")
  tab.click("Wheat")
  tab.type("First build month", "8")
  tab.type("Last build month", "13")
  tab.type("First band of hours", "1")
  tab.type("Last band of hours", "4")

  rows = by_hand.rows(:chain)
  wheat = rows.filter(row => row.crop == :wheat)
  for month in 0..36 {
    expect read_column(tab, ".by-build", month)
      == described(between(wheat.filter(row => row.built_month == month), 100, 500))
  }

  picked = wheat.filter(row => 8 <= row.built_month <= 13)
  for band in 0..12 {
    end = if band == 11 { 9999 } else { band * 100 + 100 }
    expect read_column(tab, ".by-hours", band) == described(between(picked, band * 100, end))
  }

  every_crop = between(rows.filter(row => 8 <= row.built_month <= 13), 100, 500)
  expect tab.texts(css(".by-crop .figure"))
    == MadeUpCrop.all.map(crop => rate_of(every_crop.filter(row => row.crop == crop)))
  pumps = by_hand.rows(:pump).filter(row => row.crop == :wheat and 8 <= row.built_month <= 13)
  expect tab.texts(css(".part .figure"))[2] == rate_of(between(pumps, 100, 500))

  shown = between(picked, 100, 500)
  (failures, inside) = (by_hand.failures(shown), by_hand.failures(shown.filter(in_chain_run)))
  expect summary(tab)
    == "{failures} feeder chain claims in {by_hand.hours(shown).with_commas()} h (built Sep 2024 to Feb 2025, hours 101 to 500, in wheat): {inside} in the run and {failures - inside} outside it"
  expect tab.count(css(".failure:not(.is-dimmed)")) == failures
  expect tab.attribute(css(".stalk:not(.is-dimmed)"), "d") == some(
    shown.filter(row => row.hours > 0).map(row => "M{row.serial} -100V-{100 + row.hours}").join("")
  )
}

test "the last bar of hours has all that come after 1,100, which the verdict still judges apart" {
  tab = tab_with(files_of(augers().map(it => Auger {
    ..it,
    readings: if it.readings.is_empty() { [] } else { read_each_august(100, 1300) },
    claims: claim_if(not it.claims.is_empty(), hours: if it.number <= 80 { 1100 } else { 1201 }),
  })))

  expect_7b_named(tab, expected: "7.1")
  expect tab.texts(css(".ledger .total dd"))[2] == "125,510 h"
  expect [10, 11].map(bar => tab.attribute(css(column(".by-hours", bar)), "aria-label")) == [
    "In hours 1,001 to 1,100: 11 claims (11 in the run, 0 outside) in 9,900 h, or 111.1 per 100,000 h",
    "In hour 1,101 on: 10 claims (10 in the run, 0 outside) in 16,610 h, or 60.2 per 100,000 h",
  ]
}

test "the calendar has each month's hours and claims, for the picked crop" {
  tab = open_tab("/")
  tab.click("Maize")
  maize = by_hand.rows(:chain).filter(row => row.crop == :maize)
  for month in 1..36 {
    that_month = maize.flat_map(row => between([row], row.meter[month - 1], row.meter[month]))
    expect read_column(tab, ".by-calendar", month) == described(that_month)
  }
}

test "a bar is as tall as its figure on the axis, and is split as its claims are" {
  tab = open_tab("/")
  rows = between(by_hand.rows(:chain), 0, 100)
  (failures, inside) = (by_hand.failures(rows), by_hand.failures(rows.filter(in_chain_run)))
  bar = column(".by-hours", 0)
  for (measure, value) in [
    ("Plain counts", F64(failures)),
    ("Claims per 100,000 h", F64(failures) * 100_000.0 / F64(by_hand.hours(rows))),
  ] {
    tab.click(measure)
    top = tab.texts(css(".by-hours .gridline span")).last()?.to_float()
      else panic("there's an axis")
    expect percent(tab, "{bar} .stacked", "height").is_near(value / top * 100.0, 0.01)
  }

  expect tab.attribute(css("{bar} .in-run"), "style") == some("flex-grow: {inside};")
  expect tab.attribute(css("{bar} .outside"), "style") == some("flex-grow: {failures - inside};")
  later = by_hand.hours(between(by_hand.rows(:chain), 500, 600))
  ratio = percent(tab, "{column(".by-hours", 5)} .worked", "height")
    / percent(tab, "{bar} .worked", "height")
  expect ratio.is_near(F64(later) / F64(by_hand.hours(rows)), 0.001)
}

test "a click picks a bar, a second click lets go, and filters never move the verdict" {
  tab = open_tab("/")
  (unfiltered, verdict) = (summary(tab), tab.texts(css(".verdict")))
  expect unfiltered == "99 feeder chain claims in 656,016 h: 61 in the run and 38 outside it"
  for target in [column(".by-build", 3), column(".by-hours", 2), ".by-crop button:last-child"] {
    tab.click(css(target))
    expect summary(tab) != unfiltered and tab.texts(css(".verdict")) == verdict
    tab.click(css(target))
    expect summary(tab) == unfiltered
  }
}

test "machines that have never worked have no rate, and one button clears the filters" {
  tab = open_tab("/")
  expect tab.is_disabled("Clear filters")
  tab.click(css(column(".by-build", 35)))
  expect tab.texts(css(".by-crop .figure")) == ["–", "–", "–", "–"]
  expect tab.is_visible("Filtered: built Dec 2026")
  tab.click("Clear filters")
  expect tab.value("First build month") == "0" and tab.count(css(".is-dimmed")) == 0
}

test "clicking a month on the calendar goes back to it" {
  tab = open_tab("/")
  tab.click(css(column(".by-calendar", 18)))
  expect tab.texts(css(".replay strong")) == ["July 2025"]
  expect tab.count(css(".by-calendar .column")) == 19
}

test "a crop's bar is as long as its rate, next to the others" {
  tab = open_tab("/?part=injector")
  rows = by_hand.rows(:injector)
  rates = MadeUpCrop.all
    .map(crop => rows.filter(row => row.crop == crop))
    .map(group => F64(by_hand.failures(group)) / F64(by_hand.hours(group)))
  widths = [1, 2, 3, 4].map(n => percent(tab, ".by-crop button:nth-of-type({n}) .stacked", "width"))
  for i in 0..3 {
    expect (widths[i] / widths[3]).is_near(rates[i] / rates[3], 0.001)
  }
}

test "just the rates that rest on under 2,000 hours are hatched" {
  tab = open_tab("/")
  tab.click("Rice")
  rice = by_hand.rows(:chain).filter(row => row.crop == :rice)
  for month in 0..36 {
    is_thin = by_hand.hours(rice.filter(row => row.built_month == month)) < 2000
    expect (tab.count(css("{column(".by-build", month)} .is-thin")) == 1) == is_thin
  }

  tab.click("Plain counts")
  expect tab.count(css(".is-thin")) == 0
}

test "resting on a bar shows its figures" {
  tab = open_tab("/")
  tab.resize(1440, 1500)
  tab.hover(css(column(".by-build", 11)))
  wait(1s)
  built = by_hand.rows(:chain).filter(row => row.built_month == 11)
  expect tab.texts(css("[role=tooltip]")) == ["Built in December 2024: {described(built)}"]
}

test "the keyboard can find out a month's claims and hours" {
  tab = open_tab("/")
  tab.resize(1440, 1500)
  tab.focus("Last band of hours")
  for key in ["tab", "end", "left", "left"] { tab.press(key) }
  wait(1s)
  october = by_hand.rows(:chain).flat_map(row => between([row], row.meter[32], row.meter[33]))
  expect tab.texts(css("[role=tooltip]")) == ["October 2026: {described(october)}"]
}

test "Tab and the arrow keys reach everything that has a tooltip" {
  set_time_limit(2m)
  tab = open_tab("/")

  // The calendar loses the bar that last had the focus.
  tab.focus(css(column(".by-calendar", 35)))
  tab.type("Records up to", "30")
  tab.focus("Rotor bearing")
  var reached = Set<Text>()
  while not tab.is_focused("Download CSV") {
    if tab.count(css("[data-tip]:focus")) == 1 { tab.press("home") }
    while tab.count(css("[data-tip]:focus")) == 1 {
      tip = tab.attribute(css(":focus"), "data-tip") else panic("it has a tooltip")
      if reached.has(tip) { break }
      reached.add(tip)
      tab.press("right")
    }

    tab.press("tab")
  }

  expect reached.size == tab.count(css("[data-tip]"))
}
