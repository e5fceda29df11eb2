import test_tabs { BrowserTab, css, open_tab }
import ../test_helpers/augers { augers, files_of, in_july }
import ../test_helpers/by_hand
import ../test_helpers/opening { tab_with }
import ../test_helpers/read_back { open_record, percent, points, record_of, search_list }

with test_tabs

test "a listed machine's record stops at the month that's shown" {
  tab = open_tab("/?month=22")
  name = tab.texts(css(".watch-list tbody td:first-child"))[0]
  row = by_hand.rows(:chain, month: 22).first_where(it => "H{it.serial}" == name)
    else panic("it's in the fleet")
  tab.click(name)
  expect tab.has_text(
    css(".facts"),
    "for {row.crop.name}. Its last reading by the end of November 2025 was {row.hours} h.",
  )
  expect tab.texts(css(".record .state"))[1] == "Working"
  expect points(tab, ".record .meter path")[1..] == List.filled_by(
    23 - row.built_month,
    i => (F64(row.built_month + i + 1), F64(row.meter[row.built_month + i])),
  )
  tab.click("Close")
  expect tab.count(css(".record")) == 0
}

fn open_listed(tab: BrowserTab, serial: Int) {
  search_list(tab, "H{serial}")
  tab.click("H{serial}")
}

test "a record marks the bad lot, and keeps quiet about a failure that's still to come" {
  then = by_hand.rows(:chain, month: 22)
  (run, now) = (by_hand.worst_stretch(then), by_hand.rows(:chain))
  doomed = then.first_where(
    row => run.has(row)
      and row.lot == "TE-03"
      and not row.has_failed
      and now[row.serial - 4001].has_failed
  ) else panic("a chain fails later")
  tab = open_tab("/?month=22")
  open_listed(tab, doomed.serial)
  expect tab.texts(css(".record li:nth-child(2) .badge")) == ["Bad lot"]
  expect tab.texts(css(".record li:nth-child(2) small")) == ["Teslow, lot TE-03"]
  expect tab.count(css(".record .claim[title='Feeder chain']")) == 0
}

test "a claim's dot is in the month of the claim" {
  tab = open_tab("/")
  tab.press_in(css(".probe"), "right")
  tab.press("enter")
  row = by_hand.first_failed_chain()
  month = F64(row.meter.count(reading => reading < row.hours))
  expect month < percent(tab, ".claim[title='Feeder chain']", "left") * 0.36 <= month + 1.0
}

test "a record shows a waiting claim from the month of its date, and a late one at its reading" {
  tab = tab_with(files_of(augers(), more_claims: [
    "K002,2022-09-05,Auger,230", "K004,2022-09-10,Auger,90",
  ]))
  for (month, states) in [
    (18, ["Claimed at 230 h on 2022-09-05, waiting for a reading", "Failed at 90 h, Aug 2021"]),
    (17, ["Working", "Working"]),
  ] {
    tab.type("Records up to", "{month}")
    tab.focus(css(".probe"))
    for key in ["up", "down", "up", "enter"] { tab.press(key) }
    expect tab.texts(css(".record h2, .record .state")) == ["Machine K002", states[0]]
    expect tab.count(css(".record .claim")) == 0
    for key in ["escape", "down", "enter"] { tab.press(key) }
    expect tab.texts(css(".record h2, .record .state")) == ["Machine K004", states[1]]
    expect tab.count(css(".record .claim")) == Int(month == 18)
    tab.press("escape")
  }
}

test "a record says when its machine has no reading" {
  tab = tab_with(files_of(augers()))
  tab.press_in(css(".probe"), "down")
  tab.press("enter")
  expect tab.texts(css(".facts"))
    == ["Built on 2021-03-15, for barley. Its last reading by the end of August 2022 was 200 h."]
  tab.press("escape")
  tab.type("Records up to", "4")
  tab.press_in(css(".probe"), "enter")
  expect tab.has_text(css(".facts"), "for barley. It had no reading by the end of July 2021.")
}

const facts_start = "Built on 2021-03-15, for barley."

test "a record gives its machine's last reading, or says just that it had none" {
  tab = tab_with(files_of(augers(unread: ["K042", "K050", "K124"], unused: ["K128"])))
  expect record_of(tab, "K042").facts
    == "{facts_start} It had no reading by the end of August 2022."
  expect record_of(tab, "K046").facts
    == "{facts_start} Its last reading by the end of August 2022 was 200 h."
}

test "in every month, a record says no more of its meter than the readings do" {
  // K001 is read at zero in May 2021, with its claim in July, and at 1,200 hours in September.
  texts = files_of(
    augers(),
    more_builds: ["K001,2021-03-15,Barley,Auger,Bolt,A1"],
    more_readings: ["K001,2021-05-02,0", "K001,2021-07-20,90", "K001,2021-09-02,1200"],
    more_claims: ["K001,2021-07-20,Auger,90"],
  )
  tab = tab_with(texts)
  for month in 0..=17 {
    tab.type("Records up to", "{month}")
    end = "the end of {tab.texts(css(".replay strong"))[0]}"
    said = match month {
      0..2 => "It had no reading by {end}."
      2..6 => "Its last reading by {end} was 0 h."
      else => "Its last reading by {end} was 1,200 h."
    }

    expect record_of(tab, "K001").facts == "{facts_start} {said}"
  }
}

test "a record gives its withdrawn claims by the date of withdrawal, up to the month shown" {
  tab = tab_with(files_of(augers(), withdrawals: [], more_claims: [
    "K002,2022-06-01,Auger,10,2022-09-02",
    "K002,2022-06-04,Auger,20,2022-08-20",
    "K002,2022-06-03,Auger,30,2022-08-20",
    "K002,2022-06-05,Auger,40,2022-08-03",
  ]))
  by_august: List<Text> = [
    "Claim at 40 h withdrawn on 2022-08-03",
    "Claim at 30 h withdrawn on 2022-08-20",
    "Claim at 20 h withdrawn on 2022-08-20",
  ]
  expect record_of(tab, "K002").auger
    == ["Working"] + by_august + ["Claim at 10 h withdrawn on 2022-09-02"]
  tab.type("Records up to", "17")
  expect record_of(tab, "K002").auger == ["Failed at 10 h, Aug 2021"] + by_august
}

test "a withdrawal's date isn't cut off beside a long state" {
  tab = tab_with(files_of(augers(), withdrawals: in_july(1), more_claims: [
    "K040,2022-08-25,Auger,230,",
  ]))
  tab.resize(each(1300, 360), 800)
  open_record(tab, "K040")
  expect not tab.overflows_horizontally(css(".record .withdrawn"))
}
