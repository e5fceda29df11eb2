// What the whole page shows once claims are withdrawn.
import test_tabs { css, open_tab }
import ../test_helpers/augers { augers, files_of }
import ../test_helpers/opening { open_records, tab_with }
import ../test_helpers/read_back { downloaded, expect_7b_named, open_record, record_of }

with test_tabs

// Withdraws this many of the augers' claims, from K040 on.
fn in_july(count: Int) -> List<Text> { List.filled(count, "2022-07-28") }

test "an empty column changes nothing" {
  (tab, without) = (tab_with(files_of(augers(), withdrawals: [])), tab_with(files_of(augers())))
  expect_7b_named(tab)
  expect tab.count(css(".not-counted")) == 0 and tab.screen() == without.screen()
}

test "a withdrawn claim is no failure, and its machine goes back on the list" {
  tab = tab_with(files_of(augers(), withdrawals: in_july(2)))
  expect_7b_named(tab, run: "K048 to K120", failures: 19, expected: "5.8")
  expect tab.texts(css(".not-counted")) == ["Not counted: 2 withdrawn claims."]
  expect tab.texts(css(".ledger .total dd"))[..3] == ["19", "100 machines", "18,850 h"]
  expect tab.count(css(".by-calendar .column[aria-label^='August 2022: 19 claims']")) == 1
  expect tab.count(css(".failure")) == 19
  expect tab.texts(css(".watch-list h3"))
    == ["18 machines in the run haven’t failed yet, nor have 7 with 7B outside it"]
  expect tab.texts(css(".watch-list tbody tr:first-child td"))
    == ["K040", "2021-03-15", "Barley", "7B", "200", "Bad lot, outside the run"]
  expect record_of(tab, "K040").auger == ["Working", "Claim at 150 h withdrawn on 2022-07-28"]

  tab.type("Records up to", "16")
  expect tab.texts(css(".not-counted"))
    == ["Not counted: 19 claims waiting for a reading, and 2 withdrawn claims."]
}

test "a corrected claim is used once the mistyped one is withdrawn" {
  corrected = "K124,2022-08-09,Auger,180,"
  tab = tab_with(files_of(augers(), withdrawals: [], more_claims: [
    "K124,2022-08-02,Auger,1800,2022-08-09",
    corrected,
  ]))
  expect_7b_named(tab, run: "K040 to K124", failures: 22, expected: "8.0")
  expect tab.texts(css(".not-counted")) == ["Not counted: 1 withdrawn claim."]
  expect record_of(tab, "K124").auger
    == ["Failed at 180 h, Aug 2022", "Claim at 1,800 h withdrawn on 2022-08-09"]

  open_records(tab, files_of(augers(), withdrawals: [], more_claims: [
    "K124,2022-08-02,Auger,1800,",
    corrected,
  ]))
  expect_7b_named(tab)
  expect tab.texts(css(".not-counted"))
    == ["Not counted: 1 claim waiting for a reading, and 1 repeat."]
}

test "the verdict gives all three kinds, and withdrawing a repeat leaves the failure" {
  tab = tab_with(files_of(augers(), withdrawals: in_july(2), more_claims: [
    "K048,2022-08-20,Auger,190,",
    "K052,2022-08-20,Auger,190,2022-08-20",
    "K128,2022-08-25,Auger,230,",
  ]))
  expect_7b_named(tab, run: "K048 to K120", failures: 19, expected: "5.8")
  expect tab.texts(css(".not-counted"))
    == ["Not counted: 1 claim waiting for a reading, 1 repeat, and 3 withdrawn claims."]
  serials = downloaded(tab).map(line => line[0])
  expect serials.size == 24 and not serials.has("K052") and not serials.has("K128")
}

test "withdrawn claims don't make up the ten failures that name a batch" {
  tab = tab_with(files_of(augers(), withdrawals: in_july(11)))
  expect tab.texts(css(".verdict h2, .run-band"))
    == ["Acme’s lot 7B is the bad batch", "K084 to K120"]
  expect tab.texts(css(".ledger .claims")) == ["10", "0", "10"]

  open_records(tab, files_of(augers(), withdrawals: in_july(12)))
  expect tab.texts(css(".verdict h2")) == ["Too few failures to name a batch"]
  expect tab.count(css(".watch-list")) == 0

  open_records(tab, files_of(augers(), withdrawals: in_july(21)))
  expect tab.texts(css(".verdict h2, .not-counted"))
    == ["No failures so far", "Not counted: 21 withdrawn claims."]
  expect tab.texts(css(".ledger .total dd"))[..3] == ["0", "100 machines", "19,800 h"]
}

test "a bad withdrawal is refused, and the page keeps what it showed" {
  tab = open_tab("/?fleet=3")
  shown = tab.texts(css("main"))
  open_records(tab, files_of(augers(), withdrawals: ["2022-07-19", "yes"]))
  expect tab.texts(css(".problems p, .problems li")) == [
    "2 problems found, so nothing was opened.",
    "Claims, line 2: This is withdrawn on 2022-07-19, before it was claimed on 2022-07-20.",
    "Claims, line 3: “yes” isn’t a date like 2025-10-31.",
  ]
  expect tab.texts(css("main")) == shown and tab.address() == "/?fleet=3"
}

test "a withdrawal changes no earlier month, and the lot that was named then drops out" {
  tab = tab_with(files_of(augers(), withdrawals: List.filled(12, "2022-09-01")))
  expect tab.texts(css(".eyebrow, .verdict h2, .not-counted, .dropped")) == [
    "Auger, at the end of September 2022",
    "Too few failures to name a batch",
    "Not counted: 12 withdrawn claims.",
    "Lot 7B was last named at the end of August 2022. The evidence no longer singles it out.",
  ]

  tab.type("Records up to", "17")
  figures = css(".parts, .verdict, .lots, .watch-list")
  expect tab.texts(figures) == tab_with(files_of(augers())).texts(figures)
  expect record_of(tab, "K040").auger == ["Failed at 150 h, Aug 2022"]
}

test "a record gives its withdrawn claims by the date of withdrawal, up to the month shown" {
  tab = tab_with(files_of(augers(), withdrawals: [], more_claims: [
    "K002,2022-06-01,Auger,10,2022-09-02",
    "K002,2022-06-04,Auger,20,2022-08-20",
    "K002,2022-06-03,Auger,30,2022-08-20",
    "K002,2022-06-05,Auger,40,2022-08-03",
  ]))
  by_august: List<Text> = [
    "Claim at 40 h withdrawn on 2022-08-03",
    "Claim at 30 h withdrawn on 2022-08-20",
    "Claim at 20 h withdrawn on 2022-08-20",
  ]
  expect record_of(tab, "K002").auger
    == ["Working"] + by_august + ["Claim at 10 h withdrawn on 2022-09-02"]
  tab.type("Records up to", "17")
  expect record_of(tab, "K002").auger == ["Failed at 10 h, Aug 2021"] + by_august
}

test "a withdrawal's date isn't cut off beside a long state" {
  tab = tab_with(files_of(augers(), withdrawals: in_july(1), more_claims: [
    "K040,2022-08-25,Auger,230,",
  ]))
  tab.resize(each(1300, 360), 800)
  open_record(tab, "K040")
  expect not tab.overflows_horizontally(css(".record .withdrawn"))
}

test "the form mentions the column, and the sample files don't have it" {
  tab = open_tab("/")
  tab.click("Sample files")
  expect tab.downloads()[2].text().lines()[0] == "serial,date,part,hours"
  tab.click("Open records")
  expect tab.texts(css(".sheet-claims code")) == ["serial,date,part,hours", "withdrawn"]
  expect tab.count(css(".optional")) == 1
}
