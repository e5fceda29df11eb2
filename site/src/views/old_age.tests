// What the page shows of parts that have worked past the last bar of the chart of hours.
import test_tabs { css }
import ../records/reader { Texts }
import ../test_helpers/augers { augers }
import ../test_helpers/opening { tab_with }

with test_tabs

test "augers that all wear out at 2,050 hours aren't a bad lot" {
  Texts { builds, claims, .. } = augers()
  readings = builds.lines()[1..].map(line => {
    serial = line.first_bytes(4)
    "{serial},2022-08-31,{if claims.contains(serial) { 2100 } else { 1900 }}\n"
  })

  tab = tab_with(Texts {
    builds,
    readings: "serial,date,hours\n{readings.join("")}",
    claims: claims.replace(",150\n", ",2050\n"),
  })

  expect tab.texts(css(".verdict h2")) == ["Too few failures to name a batch"]
  expect tab.texts(css(".ledger .total dd"))[..3] == ["21", "100 machines", "193,150 h"]
  expect tab.count(css(".watch-list")) == 0
}

test "a bad lot has the same figures however late it fails" {
  (added, texts) = (each(2000, 99_700), augers())
  tab = tab_with(Texts {
    ..texts,
    readings: texts.readings
      .replace(",100\n", ",{added + 100}\n")
      .replace(",200\n", ",{added + 200}\n"),
    claims: texts.claims.replace(",150\n", ",{added + 150}\n"),
  })

  expect tab.texts(css(".verdict h2, .reason")) == [
    "Acme’s lot 7B is the bad batch",
    "Machines K040 to K120 have had 21 failures, where hours and crops would explain 7.2. Lot 7B accounts for 21 of them.",
  ]
}
