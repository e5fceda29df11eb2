// What the page shows of parts that have worked past the last bar of the chart of hours.
import test_tabs { css }
import ../test_helpers/augers { Auger, Dated, augers, claim_if, files_of }
import ../test_helpers/opening { tab_with }
import ../test_helpers/read_back { expect_7b_named }

with test_tabs

test "augers that all wear out at 2,050 hours aren't a bad lot" {
  tab = tab_with(files_of(augers().map(it => {
    has_failed = not it.claims.is_empty()
    Auger {
      ..it,
      readings: [Dated { date: "2022-08-31", hours: if has_failed { 2100 } else { 1900 } }],
      claims: claim_if(has_failed, hours: 2050),
    }
  })))

  expect tab.texts(css(".verdict h2")) == ["Too few failures to name a batch"]
  expect tab.texts(css(".ledger .total dd"))[..3] == ["21", "100 machines", "193,150 h"]
  expect tab.count(css(".watch-list")) == 0
}

test "a bad lot has the same figures however late it fails" {
  added = each(2000, 99_700)
  tab = tab_with(files_of(augers().map(it => Auger {
    ..it,
    readings: it.readings.map(reading => Dated { ..reading, hours: reading.hours + added }),
    claims: it.claims.map(made => Dated { ..made, hours: made.hours + added }),
  })))

  expect_7b_named(tab)
}
