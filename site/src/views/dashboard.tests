// These follow one rule across several views, and try the largest and the smallest records.
import test_tabs { css, open_tab, wait }
import ../records/reader { Texts }
import ../rules/catalog { Lot }
import ../test_helpers/augers { Auger, augers, files_of, in_july, read_at_each_claim }
import ../test_helpers/largest { largest, part_names }
import ../test_helpers/opening { give_files, tab_with }
import ../test_helpers/read_back { expect_7b_named, percent, readout_of, record_of, rows_found }

with test_tabs

test "the list, the large chart and the record say which machines have no reading" {
  tab = tab_with(files_of(augers(unread: ["K042", "K050"], unused: ["K046"])))
  expect tab.texts(css(".run-band")) == ["K040 to K120"]
  expect tab.texts(css(".ledger .inside dd"))[2] == "6,550 h"
  for (serial, state) in [
    ("K042", "No reading yet"), ("K046", "Not used yet"), ("K050", "No reading yet"),
  ] {
    expect rows_found(tab, serial) == [serial, state]
    expect readout_of(tab, serial) == "{serial}: {state}"
    expect record_of(tab, serial).auger == [state]
  }
}

test "a machine has no reading until the month of its first" {
  tab = tab_with(files_of(augers(unread: ["K042", "K050"], unused: ["K046"]), more_readings: [
    "K042,2022-09-01,0", "K046,2022-09-01,5",
  ]))
  for (month, state) in [(18, "Not used yet"), (17, "No reading yet")] {
    tab.type("Records up to", "{month}")
    expect rows_found(tab, "K042") == ["K042", state]
    expect readout_of(tab, "K042") == "K042: {state}" and record_of(tab, "K042").auger == [state]
  }
}

test "a withdrawn claim is no failure, and its machine goes back on the list" {
  tab = tab_with(files_of(augers(), withdrawals: in_july(2)))
  expect_7b_named(tab, run: "K048 to K120", failures: 19, expected: "5.8")
  expect tab.texts(css(".not-counted")) == ["Not counted: 2 withdrawn claims."]
  expect tab.texts(css(".ledger .total dd"))[..3] == ["19", "100 machines", "18,850 h"]
  expect tab.count(css(".by-calendar .column[aria-label^='August 2022: 19 claims']")) == 1
  expect tab.count(css(".failure")) == 19
  expect tab.texts(css(".watch-list h3"))
    == ["18 machines in the run haven’t failed yet, nor have 7 with 7B outside it"]
  expect tab.texts(css(".watch-list tbody tr:first-child td"))
    == ["K040", "2021-03-15", "Barley", "7B", "200", "Bad lot, outside the run"]
  expect record_of(tab, "K040").auger == ["Working", "Claim at 150 h withdrawn on 2022-07-28"]

  tab.type("Records up to", "16")
  expect tab.texts(css(".not-counted"))
    == ["Not counted: 19 claims waiting for a reading, and 2 withdrawn claims."]
}

test "the form and the method both say that a reading at a claim doesn't count" {
  tab = open_tab("/")
  (button, note) = each(("Open records", ".picker"), ("How it works", ".method"))
  tab.click(button)
  expect tab.has_text(css(note), "A reading that has the date of any claim on its machine")
  expect tab.has_text(css(note), "counts as no reading")
  expect tab.has_text(css(note), "the claim waits for another reading")
}

test "a reading on a withdrawn claim's date is no reading, and the next day's is one" {
  (date, hours, unread) =
    each(("2022-07-20", "18,750 h", "1 machine has"), ("2022-07-21", "18,910 h", "0 machines have"))
  tab = tab_with(
    files_of(
      read_at_each_claim(augers()),
      withdrawals: [],
      more_readings: ["K200,{date},160"],
      more_claims: ["K200,2022-07-20,Auger,150,2022-07-28"],
    )
  )
  expect tab.texts(css(".ledger .total dd"))[2] == hours
  expect tab.texts(css(".unread")) == ["{unread} no reading by the end of August 2022."]
}

test "one machine or one month beyond the limits is refused, and the reason gives the limit" {
  set_time_limit(3m)
  tab = tab_with(largest(machines: 5001))
  expect tab.texts(css(".problems li"))
    == ["Builds, line 60002: There are 5,001 machines, and the limit is 5,000 machines."]
  texts = largest()
  give_files(tab, Texts { ..texts, readings: texts.readings + "KX10000,2027-01-01,99999" })
  expect tab.texts(css(".problems li")) == [
    "Readings, line 300002: The records cover 61 months, from the build on 2022-01-03 (line 2 of the builds) to 2027-01-01, and the limit is 60 months.",
  ]
}

test "the largest records open, and the page has room for them" {
  set_time_limit(3m)
  tab = tab_with(largest())
  tab.resize(1366, 768)
  expect tab.texts(css(".eyebrow")) == ["Rotor bearing, at the end of December 2026"]
  expect tab.texts(css(".verdict h2, .lot.is-blamed"))
    == ["Halden’s lot HA-0 is the bad batch", "HA-0"]
  expect tab.texts(css(".ledger .total dd"))[1] == "5,000 machines"
  expect [".part", ".by-crop button", ".by-calendar .column"].map(it => tab.count(css(it)))
    == [12, 8, 60]
  expect tab.texts(css(".by-build .axis span"))
    == [2022, 2023, 2024, 2025, 2026].map(year => "Jan {year}")
  expect tab.bounding_box(css(".replay input")).y < 700.0
  expect tab.bounding_box(css(".part:nth-of-type(8)")).height
    > tab.bounding_box(css(".part:nth-of-type(7)")).height

  // The run is on machines 1,000 to 3,998 of the 5,000, across the huge gap in their serials.
  tab.click("Hydraulic pump")
  expect tab.texts(css(".run-band")) == ["KX13000 to KX90000000000003998"]
  expect percent(tab, ".run-band", "left") == 20.0 and percent(tab, ".run-band", "right") == 20.02
  expect tab.count(css(".lane")) == 8 and tab.is_visible("There’s no room to draw 32 more lots.")
  expect tab.count(css(".curve")) == 12 and tab.is_visible("There’s no room for 28 more curves.")
  first_page = tab.texts(css(".lot-name b"))
  tab.click(css(".lots button[aria-label='Next page']"))
  expect Set.of(first_page + tab.texts(css(".lot-name b"))).size == 40

  tab.click("Feeder chain")
  expect tab.is_visible("1–25 of 2,999") and tab.count(css(".lot")) == 100
  tab.type("Records up to", "0")
  expect tab.texts(css(".replay strong")) == ["January 2022"]
  for part in ["Drive belt", part_names[7]] {
    tab.type("Records up to", "59")
    tab.click(part)
    tab.resize(360, 800)
    expect not tab.overflows_horizontally(css("html"))
  }
}

test "the largest records open with a withdrawn claim on every part of every machine" {
  set_time_limit(3m)
  tab = tab_with(largest(has_withdrawals: true))
  expect tab.texts(css(".verdict h2, .not-counted"))
    == ["Halden’s lot HA-0 is the bad batch", "Not counted: 5,000 withdrawn claims."]
  tab.type("Records up to", "58")
  expect tab.texts(css(".ledger .total dd"))[..3] == ["5000", "5,000 machines", "5,000 h"]
}

test "among more lots than there's room for, the blamed one is drawn" {
  // Bolt gets 13 more lots, which overlap and are each larger than Acme's.
  odd = List.filled_by(520, i => Auger {
    number: i * 2 + 1,
    serial: "K{i * 2 + 1}",
    lot: Lot { code: "B{i % 13}", supplier: "Bolt" },
  })

  tab = tab_with(files_of(augers() + odd))
  expect tab.texts(css(".lot.is-blamed")) == ["7B"] and tab.count(css(".lane")) == 8
  expect tab.is_visible("There’s no room to draw 7 more lots.")
}

test "one machine in one month, with no reading or claim, is a whole page" {
  tab = tab_with(Texts {
    builds: "serial,built,crop,part,supplier,lot\nK0,9999-12-31,Rye,Auger,Acme,1",
    readings: "serial,date,hours",
    claims: "serial,date,part,hours",
  })

  expect tab.texts(css(".ledger .total dd")) == ["0", "1 machine", "0 h"]
  tab.click("Replay")
  wait(1s)
  tab.click(css(".by-build .column"))
  expect tab.is_visible("Replay") and tab.is_disabled("Clear filters")
  tab.press_in(css(".probe"), "down")
  tab.press("enter")
  expect tab.texts(css(".record h2")) == ["Machine K0"]
}

test "random use never breaks the page on opened records" {
  set_time_limit(2m)
  tab_with(files_of(augers(), more_claims: ["K124,2022-09-05,Auger,230"])).run_random_steps(40)
}
