// The page tells a machine that has no reading from one whose meter was read at zero.
import test_tabs { css }
import ../test_helpers/augers { augers, files_of }
import ../test_helpers/opening { tab_with }
import ../test_helpers/read_back { readout_of, record_of, rows_found }

with test_tabs

const summary_start = "These still have their first auger. Lot 7B is on 5 of them."

test "the list, the large chart and the record say which machines have no reading" {
  tab = tab_with(files_of(augers(unread: ["K042", "K050"], unused: ["K046"])))
  expect tab.texts(css(".run-band")) == ["K040 to K120"]
  expect tab.texts(css(".ledger .inside dd"))[2] == "6,550 h"
  expect tab.texts(css(".watch-list hgroup p")) == [
    "{summary_start} 1 has never worked, which is no sign of being sound. 2 have no reading yet.",
  ]
  for (serial, state) in [
    ("K042", "No reading yet"), ("K046", "Not used yet"), ("K050", "No reading yet"),
  ] {
    expect rows_found(tab, serial) == [serial, state]
    expect readout_of(tab, serial) == "{serial}: {state}"
    expect record_of(tab, serial).auger == [state]
  }
}

test "a search finds each kind by itself, and the download gives zero hours" {
  tab = tab_with(files_of(augers(unread: ["K042", "K050"], unused: ["K046"])))
  expect rows_found(tab, "Not used yet") == ["K046", "Not used yet"]
  expect rows_found(tab, "No reading") == ["K042", "No reading yet", "K050", "No reading yet"]
  tab.click("Download CSV")
  expect tab.downloads()[0].text().lines()[1..]
    == ["K042,2021-03-15,Barley,A1,0,In the run", "K050,2021-03-15,Barley,A1,0,In the run"]
}

test "a machine has no reading until the month of its first" {
  tab = tab_with(files_of(augers(unread: ["K042", "K050"], unused: ["K046"]), more_readings: [
    "K042,2022-09-01,0", "K046,2022-09-01,5",
  ]))
  expect tab.texts(css(".watch-list hgroup p")) == [
    "{summary_start} 1 has never worked, which is no sign of being sound. 1 has no reading yet.",
  ]
  for (month, state) in [(18, "Not used yet"), (17, "No reading yet")] {
    tab.type("Records up to", "{month}")
    expect rows_found(tab, "K042") == ["K042", state]
    expect readout_of(tab, "K042") == "K042: {state}" and record_of(tab, "K042").auger == [state]
  }
}

test "if no machine was read at zero, none is said never to have worked" {
  tab = tab_with(files_of(augers(unread: ["K042", "K050"], unused: ["K046"]), more_readings: [
    "K046,2022-09-01,5",
  ]))
  expect tab.texts(css(".watch-list hgroup p")) == ["{summary_start} 2 have no reading yet."]
}

test "the text above the list counts the whole list, as the switch sets it" {
  tab = tab_with(files_of(augers(unread: ["K042", "K050", "K124"], unused: ["K128"])))
  expect rows_found(tab, "K042") == ["K042", "No reading yet"]
  expect tab.texts(css(".watch-list hgroup p")) == [
    "These still have their first auger. Lot 7B is on 5 of them. 1 has never worked, which is no sign of being sound. 3 have no reading yet.",
  ]
  tab.click(css(".watch-list [role=switch]"))
  expect tab.texts(css(".watch-list hgroup p"))
    == ["These still have their first auger. Lot 7B is on 0 of them. 2 have no reading yet."]
}

const facts_start = "Built on 2021-03-15, for barley."

test "a record gives its machine's last reading, or says just that it had none" {
  tab = tab_with(files_of(augers(unread: ["K042", "K050", "K124"], unused: ["K128"])))
  expect record_of(tab, "K042").facts
    == "{facts_start} It had no reading by the end of August 2022."
  expect record_of(tab, "K046").facts
    == "{facts_start} Its last reading by the end of August 2022 was 200 h."
}

test "in every month, a record says no more of its meter than the readings do" {
  // K001 is read at zero in May 2021, with its claim in July, and at 1,200 hours in September.
  texts = files_of(
    augers(),
    more_builds: ["K001,2021-03-15,Barley,Auger,Bolt,A1"],
    more_readings: ["K001,2021-05-02,0", "K001,2021-07-20,90", "K001,2021-09-02,1200"],
    more_claims: ["K001,2021-07-20,Auger,90"],
  )
  tab = tab_with(texts)
  for month in 0..=17 {
    tab.type("Records up to", "{month}")
    end = "the end of {tab.texts(css(".replay strong"))[0]}"
    said = match month {
      0..2 => "It had no reading by {end}."
      2..6 => "Its last reading by {end} was 0 h."
      else => "Its last reading by {end} was 1,200 h."
    }

    expect record_of(tab, "K001").facts == "{facts_start} {said}"
  }
}
