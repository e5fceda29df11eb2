import test_tabs { css, open_tab }
import ../by_hand { Row }

with test_tabs

fn in_run(row: Row) -> Bool { 4389 <= row.serial <= 4607 }

test "each lot's row has its own machines, and the rows add up to the run" {
  tab = open_tab("/")
  rows = by_hand.rows(:chain)
  expected = by_hand.expected(rows)
  var failures = 0
  expect tab.texts(css(".lot-name"))
    == ["TE-03 Teslow", "BR-03 Brandvold", "BR-04 Brandvold", "TE-02 Teslow"]
  for i, code in tab.texts(css(".lot-name b")) {
    inside = rows.filter(row => row.lot == code and in_run(row))
    outside = rows.filter(row => row.lot == code and not in_run(row))
    expect tab.texts(css(".lots tbody tr:nth-child({i + 1}) td"))[1..] == [
      "{inside.size}",
      by_hand.hours(inside).with_commas(),
      "{by_hand.failures(inside)}",
      inside.sum(row => expected[row.serial - 4001]).to_fixed(1),
      if outside.is_empty() {
        "Not fitted"
      } else {
        "{by_hand.failures(outside)} failed in {by_hand.hours(outside).with_commas()} h"
      },
    ]
    failures += by_hand.failures(inside)
  }

  expect failures == 61
  expect tab.texts(css(".lot-name.is-blamed")) == ["TE-03 Teslow"]
}

test "a lot's curve ends at the share that's worked out an hour at a time" {
  tab = open_tab("/")
  for code in ["TE-03", "BR-03"] {
    lot = by_hand.rows(:chain).filter(row => row.lot == code and in_run(row))
    var hour = 0, surviving = 1.0
    while lot.count(row => row.hours > hour) >= 5 {
      hour += 1
      failed = lot.count(row => row.has_failed and row.hours == hour)
      surviving *= 1.0 - F64(failed) / F64(lot.count(row => row.hours >= hour))
    }

    path = tab.attribute(css("path[data-lot={code}]"), "d") else panic("the lot has a curve")
    expect path.ends_with("H{hour}V-{(100.0 - surviving * 100.0).to_fixed(2)}")
  }

  expect tab.attribute(css(".curve.is-blamed"), "data-lot") == some("TE-03")
}

test "a fault of the line blames no lot, and without a run no lots are shown" {
  tab = open_tab("/?part=bearing")
  expect tab.count(css(".lot-name")) >= 2 and tab.count(css(".is-blamed")) == 0
  tab.click("Knife drive")
  expect tab.count(css(".lots")) == 0
}
