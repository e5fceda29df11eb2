import test_tabs { css, open_tab }
import ../test_helpers/by_hand
import ../test_helpers/read_back { percent, points }

with test_tabs

test "each used machine has a stalk as tall as its hours, and an unused one has none" {
  tab = open_tab("/")
  used = by_hand.rows(:chain).filter(row => row.hours > 0)
  expect used.size < 1440
  expect tab.attribute(css(".stalk"), "d")
    == some(used.map(row => "M{row.serial} 0V-{row.hours}").join(""))
}

test "each failure is a dot at its serial number and its hours" {
  tab = open_tab("/")
  failed = by_hand.rows(:chain).filter(row => row.has_failed)
  expect tab.count(css(".failure")) == 99 and tab.count(css(".failure.in-run")) == 61

  // The second gridline is at 500 hours.
  percent_an_hour = percent(tab, ".stalks .gridline:nth-child(2)", "bottom") / 500.0
  for i, row in failed {
    dot = ".failure:nth-of-type({i + 1})"
    expect percent(tab, dot, "left").is_near((F64(row.serial) - 4000.5) / 14.4, 0.01)
    expect percent(tab, dot, "bottom").is_near(F64(row.hours) * percent_an_hour, 0.05)
  }
}

test "the red part of the running total climbs by the run's excess" {
  tab = open_tab("/")
  rows = by_hand.rows(:chain)
  (expected, line) = (by_hand.expected(rows), points(tab, "path.total"))
  var total = 0.0
  for i, row in rows {
    total += (if row.has_failed { 1.0 } else { 0.0 }) - expected[i]
    expect line[i + 1].0 == F64(row.serial) + 0.5 and line[i + 1].1.is_near(total, 0.02)
  }

  [start, .., end] = points(tab, "path.climb") else panic("the climb has two ends")
  expect (start.0, end.0) == (4388.5, 4607.5)
  expect (end.1 - start.1).is_near(40.5, 0.06)
}

test "the run and the blamed lot are marked over their serial numbers" {
  tab = open_tab("/")
  expect tab.texts(css(".run-band")) == ["H4389 to H4607"]
  expect percent(tab, ".run-band", "left").is_near(388.0 / 14.4, 0.01)
  expect percent(tab, ".run-band", "right").is_near(833.0 / 14.4, 0.01)

  [first, .., last] =
    by_hand.rows(:chain).filter(row => row.lot == "TE-03") else panic("it was fitted")
  expect tab.texts(css(".lot.is-blamed")) == ["TE-03"]
  expect percent(tab, ".lot.is-blamed", "left").is_near(F64(first.serial - 4001) / 14.4, 0.01)
  expect percent(tab, ".lot.is-blamed", "right").is_near(F64(5440 - last.serial) / 14.4, 0.01)
}

test "zooming shows the run and its neighbors, and gives way when there's no run" {
  tab = open_tab("/")
  tab.click("The run")
  nearby = by_hand.rows(:chain).filter(row => 4335 <= row.serial <= 4661)
  expect tab.count(css(".failure")) == by_hand.failures(nearby)

  tab.click("Drive belt")
  expect tab.is_disabled("The run") and tab.count(css(".run-band, .climb, .failure.in-run")) == 0
  expect tab.count(css(".failure")) == by_hand.failures(by_hand.rows(:belt))
}
