import test_tabs { BrowserTab, css, open_tab, wait }
import ../rules/catalog { Lot }
import ../test_helpers/augers {
  Auger, acme_7b, augers, changing, claim_if, files_of, in_july, with_7b_as, with_column,
}
import ../test_helpers/opening { choose, give_files, open_records, press_open, tab_with }
import ../test_helpers/read_back { expect_7b_named, search_list }

with test_tabs

fn expect_august_of_the_augers(tab: BrowserTab) {
  expect tab.texts(css(".eyebrow")) == ["Auger, at the end of August 2022"]
  expect_7b_named(tab)
  expect tab.texts(css(".ledger .inside dd"))[..3] == ["21", "41 machines", "7,150 h"]
  expect tab.texts(css(".ledger .total dd"))[..3] == ["21", "100 machines", "18,750 h"]
  expect tab.texts(css(".watch-list h3"))
    == ["20 machines in the run haven’t failed yet, nor have 5 with 7B outside it"]
  expect tab.texts(css(".watch-list tbody tr:first-child td"))
    == ["K124", "2021-03-15", "Barley", "7B", "200", "Bad lot, outside the run"]
}

test "the augers open on their last month, and name Acme's lot" {
  tab = open_tab("/?fleet=12&part=knife&month=5")
  open_records(tab, files_of(augers()))
  expect_august_of_the_augers(tab)
  expect tab.address() == "/?fleet=own" and tab.is_focused("Open records")
  expect tab.texts(css(".about h2")) == ["Your records"]
  expect tab.texts(css(".unread")) == ["1 machine has no reading by the end of August 2022."]
  expect tab.value("Records up to") == "17" and tab.attribute("Records up to", "max") == some("17")
  tab.click("Download CSV")
  expect tab.downloads().map(file => file.name) == ["inspect-own-auger-2022-08.csv"]

  tab.click("Replay")
  expect tab.texts(css(".replay strong")) == ["March 2021"]
  expect tab.texts(css(".unread")) == ["100 machines have no reading by the end of March 2021."]
  wait(20s)
  expect_august_of_the_augers(tab)
  expect tab.address() == "/?fleet=own" and tab.is_visible("Replay")
}

fn reversed_in_a_spreadsheet(text: Str) -> Text {
  lines = text.lines().map(line => line.split(',').list().reversed().join(","))
  rows = lines[1..].reversed().map(line => "\"Oiled, then \"\"fine\"\", we think\",{line}\r\n")
  "\u{feff}notes,{lines[0]}\r\n{rows.join("")}"
}

test "the order of rows and columns doesn't matter, and serials needn't follow build dates" {
  one_late = changing(augers(), "K060", it => Auger { ..it, built: "2021-05-01" })
  Texts { builds, readings, claims } = files_of(one_late)
  tab = tab_with(Texts {
    builds: reversed_in_a_spreadsheet(builds),
    readings: reversed_in_a_spreadsheet(readings),
    claims: reversed_in_a_spreadsheet(claims),
  })

  expect_august_of_the_augers(tab)
  expect tab.texts(css(".field h3")) == ["Every machine, by serial number"]
  expect tab.has_text(css(".lots hgroup p"), "Machines K040 to K120 were numbered together.")
  for (month, machines) in [(1, "99 machines"), (2, "100 machines")] {
    tab.type("Records up to", "{month}")
    expect tab.texts(css(".ledger .total dd"))[1] == machines
  }
}

test "bad files are refused by file, line and reason, and the page keeps what it showed" {
  tab = open_tab("/?fleet=3")
  shown = tab.texts(css("main"))
  open_records(tab, files_of(augers(), more_readings: ["K002,2022-09-30,180"], more_claims: [
    "K003,2022-07-20,Auger,150",
  ]))
  expect tab.texts(css(".problems p")) == ["2 problems found, so nothing was opened."]
  expect tab.texts(css(".problems li")) == [
    "Readings, line 200: The meter runs backward: K002 shows 180 h, after 200 h on 2022-08-31 (line 3).",
    "Claims, line 23: The machine “K003” is unknown, since it isn’t in the builds.",
  ]
  expect tab.texts(css("main")) == shown and tab.address() == "/?fleet=3"

  give_files(tab, files_of(augers()))
  expect_august_of_the_augers(tab)
}

test "every problem is counted, the first twenty are given, and opened records stay" {
  tab = tab_with(files_of(augers()))
  at_no_hours =
    augers().map(it => Auger { ..it, claims: claim_if(not it.claims.is_empty(), hours: 0) })
  open_records(tab, files_of(at_no_hours))
  expect tab.texts(css(".problems p"))
    == ["21 problems found, so nothing was opened. These are the first 20."]
  expect tab.texts(css(".problems li"))
    == List.filled_by(20, i => "Claims, line {i + 2}: A claim can’t be at no hours.")
  tab.click("Close")
  expect_august_of_the_augers(tab)
}

test "opened afresh, the link asks for the files, and offers the made-up fleets" {
  first = tab_with(files_of(augers()))
  tab = open_tab(first.address())
  expect tab.count(css(".sheet")) == 3
    and tab.count(css(".verdict")) == 0
    and tab.is_disabled("Open")
  tab.click("Explore the made-up fleets")
  expect tab.texts(css(".about h2")) == ["Made-up fleet 1"]
  first.reload()
  expect first.count(css(".sheet")) == 3 and first.count(css(".verdict")) == 0
}

test "opened records have nothing planted, and another fleet is a made-up one" {
  tab = tab_with(files_of(augers()))
  expect not tab.is_visible("What was planted?")
  tab.click("How it works")
  expect tab.has_text(css(".method"), "That 1 in 800 is for made-up fleets")
  tab.click("Close")
  tab.click("Barley")
  tab.click("Try another fleet")
  expect tab.is_visible("What was planted?") and tab.is_focused("Try another fleet")
  expect tab.texts(css("main")) == open_tab(tab.address()).texts(css("main"))
}

test "records start afresh, whatever was filtered, searched or playing before" {
  tab = open_tab("/")
  for crop in ["Rice", "Barley"] {
    tab.click(crop)
    search_list(tab, "nothing like this")
    tab.click("Replay")
    open_records(tab, files_of(augers()))
    wait(2s)
    expect_august_of_the_augers(tab)
    expect tab.is_disabled("Clear filters")
  }
}

test "a spreadsheet's older encodings keep their accents" {
  tab = open_tab("/?fleet=own")
  texts = files_of(with_7b_as(augers(), Lot { ..acme_7b, supplier: "Acmé" }))
  var latin = List<u8>()
  for letter in texts.builds.chars { latin.push(u8(Int(letter))) }
  choose(tab, "builds", each(latin, [0xff, 0xfe] + latin.flat_map(byte => [byte, 0])))
  choose(tab, "readings", texts.readings)
  choose(tab, "claims", texts.claims)
  press_open(tab)
  expect tab.texts(css(".verdict h2")) == ["Acmé’s lot 7B is the bad batch"]
}

test "hours with a comma aren't misread when the last column is empty" {
  texts = files_of(augers())
  claims = with_column(texts.claims, "notes")
  tab = tab_with(Texts { ..texts, claims: claims + "K124,2022-08-02,Auger,1,200," })
  expect tab.texts(css(".problems p, .problems li")) == [
    "1 problem found, so nothing was opened.",
    "Claims, line 23: This row has more values than the header.",
  ]
  expect tab.count(css(".verdict")) == 0

  give_files(tab, Texts { ..texts, claims: claims + ",,,,,,,,,\nK124,2022-08-02,Auger,1200," })
  expect tab.texts(css(".not-counted, .run-band"))
    == ["Not counted: 1 claim waiting for a reading.", "K040 to K120"]
}

test "nor is a reading with a comma, or a supplier with one and no quotes" {
  texts = files_of(augers())
  readings = with_column(texts.readings, "notes") + "K200,2022-08-31,1,200,"
  tab = tab_with(Texts { ..texts, readings })
  expect tab.texts(css(".problems li"))
    == ["Readings, line 200: This row has more values than the header."]

  with_comma = files_of(with_7b_as(augers(), Lot { ..acme_7b, supplier: "Acme, Inc." }))
  give_files(tab, Texts { ..texts, builds: with_column(with_comma.builds, "notes") })
  expect tab.texts(css(".problems p"))
    == ["26 problems found, so nothing was opened. These are the first 20."]
  expect tab.texts(css(".problems li")) == List.filled_by(
    20,
    i => "Builds, line {21 + 2 * i}: This row has more values than the header.",
  )
}

test "an empty column for withdrawals changes nothing" {
  (tab, without) = (tab_with(files_of(augers(), withdrawals: [])), tab_with(files_of(augers())))
  expect_7b_named(tab)
  expect tab.count(css(".not-counted")) == 0 and tab.screen() == without.screen()
}

test "a column of withdrawals by any other name is ignored" {
  texts = files_of(augers())
  tab = tab_with(Texts {
    ..texts,
    claims: with_column(texts.claims, "Withdrawn on", values: in_july(21)),
  })

  expect_7b_named(tab)
  expect tab.count(css(".not-counted")) == 0
}

test "a bad withdrawal is refused, and the page keeps what it showed" {
  tab = open_tab("/?fleet=3")
  shown = tab.texts(css("main"))
  open_records(tab, files_of(augers(), withdrawals: ["2022-07-19", "yes"]))
  expect tab.texts(css(".problems p, .problems li")) == [
    "2 problems found, so nothing was opened.",
    "Claims, line 2: This is withdrawn on 2022-07-19, before it was claimed on 2022-07-20.",
    "Claims, line 3: “yes” isn’t a date like 2025-10-31.",
  ]
  expect tab.texts(css("main")) == shown and tab.address() == "/?fleet=3"
}

test "the form mentions the column for withdrawals, and the sample files don't have it" {
  tab = open_tab("/")
  tab.click("Sample files")
  expect tab.downloads()[2].text().lines()[0] == "serial,date,part,hours"
  tab.click("Open records")
  expect tab.texts(css(".sheet-claims code")) == ["serial,date,part,hours", "withdrawn"]
  expect tab.count(css(".optional")) == 1
}
