// These try the page on the largest and the smallest records that it can open.
import test_tabs { css, wait }
import ../records/reader { Texts }
import ../rules/catalog { Lot }
import ../test_helpers/augers { Auger, augers, files_of }
import ../test_helpers/largest { largest, part_names }
import ../test_helpers/opening { give_files, tab_with }
import ../test_helpers/read_back { percent }

with test_tabs

test "one machine or one month beyond the limits is refused, and the reason gives the limit" {
  set_time_limit(3m)
  tab = tab_with(largest(machines: 5001))
  expect tab.texts(css(".problems li"))
    == ["Builds, line 60002: There are 5,001 machines, and the limit is 5,000 machines."]
  texts = largest()
  give_files(tab, Texts { ..texts, readings: texts.readings + "KX10000,2027-01-01,99999" })
  expect tab.texts(css(".problems li")) == [
    "Readings, line 300002: The records cover 61 months, from the build on 2022-01-03 (line 2 of the builds) to 2027-01-01, and the limit is 60 months.",
  ]
}

test "the largest records open, and the page has room for them" {
  set_time_limit(3m)
  tab = tab_with(largest())
  tab.resize(1366, 768)
  expect tab.texts(css(".eyebrow")) == ["Rotor bearing, at the end of December 2026"]
  expect tab.texts(css(".verdict h2, .lot.is-blamed"))
    == ["Halden’s lot HA-0 is the bad batch", "HA-0"]
  expect tab.texts(css(".ledger .total dd"))[1] == "5,000 machines"
  expect [".part", ".by-crop button", ".by-calendar .column"].map(it => tab.count(css(it)))
    == [12, 8, 60]
  expect tab.texts(css(".by-build .axis span"))
    == [2022, 2023, 2024, 2025, 2026].map(year => "Jan {year}")
  expect tab.bounding_box(css(".replay input")).y < 700.0
  expect tab.bounding_box(css(".part:nth-of-type(8)")).height
    > tab.bounding_box(css(".part:nth-of-type(7)")).height

  // The run is on machines 1,000 to 3,998 of the 5,000, across the huge gap in their serials.
  tab.click("Hydraulic pump")
  expect tab.texts(css(".run-band")) == ["KX13000 to KX90000000000003998"]
  expect percent(tab, ".run-band", "left") == 20.0 and percent(tab, ".run-band", "right") == 20.02
  expect tab.count(css(".lane")) == 8 and tab.is_visible("There’s no room to draw 32 more lots.")
  expect tab.count(css(".curve")) == 12 and tab.is_visible("There’s no room for 28 more curves.")
  first_page = tab.texts(css(".lot-name b"))
  tab.click(css(".lots button[aria-label='Next page']"))
  expect Set.of(first_page + tab.texts(css(".lot-name b"))).size == 40

  tab.click("Feeder chain")
  expect tab.is_visible("1–25 of 2,999") and tab.count(css(".lot")) == 100
  tab.type("Records up to", "0")
  expect tab.texts(css(".replay strong")) == ["January 2022"]
  for part in ["Drive belt", part_names[7]] {
    tab.type("Records up to", "59")
    tab.click(part)
    tab.resize(360, 800)
    expect not tab.overflows_horizontally(css("html"))
  }
}

test "the largest records open with a withdrawn claim on every part of every machine" {
  set_time_limit(3m)
  tab = tab_with(largest(has_withdrawals: true))
  expect tab.texts(css(".verdict h2, .not-counted"))
    == ["Halden’s lot HA-0 is the bad batch", "Not counted: 5,000 withdrawn claims."]
  tab.type("Records up to", "58")
  expect tab.texts(css(".ledger .total dd"))[..3] == ["5000", "5,000 machines", "5,000 h"]
}

test "among more lots than there's room for, the blamed one is drawn" {
  // Bolt gets 13 more lots, which overlap and are each larger than Acme's.
  odd = List.filled_by(520, i => Auger {
    number: i * 2 + 1,
    serial: "K{i * 2 + 1}",
    lot: Lot { code: "B{i % 13}", supplier: "Bolt" },
  })

  tab = tab_with(files_of(augers() + odd))
  expect tab.texts(css(".lot.is-blamed")) == ["7B"] and tab.count(css(".lane")) == 8
  expect tab.is_visible("There’s no room to draw 7 more lots.")
}

test "one machine in one month, with no reading or claim, is a whole page" {
  tab = tab_with(Texts {
    builds: "serial,built,crop,part,supplier,lot\nK0,9999-12-31,Rye,Auger,Acme,1",
    readings: "serial,date,hours",
    claims: "serial,date,part,hours",
  })

  expect tab.texts(css(".ledger .total dd")) == ["0", "1 machine", "0 h"]
  tab.click("Replay")
  wait(1s)
  tab.click(css(".by-build .column"))
  expect tab.is_visible("Replay") and tab.is_disabled("Clear filters")
  tab.press_in(css(".probe"), "down")
  tab.press("enter")
  expect tab.texts(css(".record h2")) == ["Machine K0"]
}

test "random use never breaks the page on opened records" {
  set_time_limit(2m)
  tab_with(files_of(augers(), more_claims: ["K124,2022-09-05,Auger,230"])).run_random_steps(40)
}
