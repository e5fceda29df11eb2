import test_tabs { BrowserTab, css, open_tab }
import ../made_up/seasons { three_years }
import ../test_helpers/augers { augers, files_of, in_july }
import ../test_helpers/by_hand { Row }
import ../test_helpers/opening { tab_with }
import ../test_helpers/read_back { open_record, percent, points, record_of, search_list }

with test_tabs

fn point_at_failure(tab: BrowserTab, index: Int) {
  dot = ".failure:nth-of-type({index + 1})"
  box = tab.bounding_box(css(".probe"))
  x = percent(tab, dot, "left") / 100.0 * box.width
  y = (1.0 - percent(tab, dot, "bottom") / 100.0) * box.height
  tab.point_at(css(".probe"), x + 2.0, y)
}

fn first_failure() -> Row {
  by_hand.rows(:chain).first_where(row => row.has_failed) else panic("a chain has failed")
}

test "pointing near a failure names it, and a click opens its record" {
  tab = open_tab("/")
  tab.resize(1440, 900)
  row = first_failure()
  point_at_failure(tab, 0)
  expect tab.texts(css(".readout b")) == ["H{row.serial}: Failed at {row.hours} h"]

  tab.pointer_down()
  tab.pointer_up()
  month = row.readings.count(reading => reading < row.hours)
  expect tab.texts(css(".record h2")) == ["Machine H{row.serial}"]
  expect tab.texts(css(".record .state"))[1]
    == "Failed at {row.hours} h, {three_years.short_name(month)}"
  expect tab.count(css(".record .claim")) == tab.count(css(".record b.state"))
  tab.press("escape")
  expect tab.count(css(".record")) == 0
}

test "where no machine has been built yet, there's nothing to point at or open" {
  tab = open_tab("/?month=8")
  tab.point_at(css(".probe"), 20.0, 5.0)
  expect tab.count(css(".readout")) == 1
  tab.click(css(".probe"))
  expect tab.count(css(".readout, .record")) == 0
}

test "a listed machine's record stops at the month that's shown" {
  tab = open_tab("/?month=22")
  name = tab.texts(css(".watch-list tbody td:first-child"))[0]
  row = by_hand.rows(:chain, month: 22).first_where(it => "H{it.serial}" == name)
    else panic("it's in the fleet")
  tab.click(name)
  expect tab.has_text(
    css(".facts"),
    "for {row.crop.name}. Its last reading by the end of November 2025 was {row.hours} h.",
  )
  expect tab.texts(css(".record .state"))[1] == "Working"
  expect points(tab, ".record .meter path")[1..] == List.filled_by(
    23 - row.built_month,
    i => (F64(row.built_month + i + 1), F64(row.readings[row.built_month + i])),
  )
  tab.click("Close")
  expect tab.count(css(".record")) == 0
}

test "the arrow keys go from failure to failure, and Enter opens one" {
  tab = open_tab("/")
  second = by_hand.rows(:chain).filter(row => row.has_failed)[1]
  tab.focus(css(".probe"))
  for key in ["enter", "right", "left", "right", "right", "left"] { tab.press(key) }
  expect tab.texts(css(".readout b")) == ["H{second.serial}: Failed at {second.hours} h"]
  tab.press("enter")
  expect tab.texts(css(".record h2")) == ["Machine H{second.serial}"]
}

fn open_listed(tab: BrowserTab, serial: Int) {
  search_list(tab, "H{serial}")
  tab.click("H{serial}")
}

test "a record marks the bad lot, and keeps quiet about a failure that's still to come" {
  then = by_hand.rows(:chain, month: 22)
  (run, now) = (by_hand.worst_stretch(then), by_hand.rows(:chain))
  doomed = then.first_where(
    row => run.has(row)
      and row.lot == "TE-03"
      and not row.has_failed
      and now[row.serial - 4001].has_failed
  ) else panic("a chain fails later")
  tab = open_tab("/?month=22")
  open_listed(tab, doomed.serial)
  expect tab.texts(css(".record li:nth-child(2) .badge")) == ["Bad lot"]
  expect tab.texts(css(".record li:nth-child(2) small")) == ["Teslow, lot TE-03"]
  expect tab.count(css(".record .claim[title='Feeder chain']")) == 0
}

test "a claim's dot is in the month of the claim" {
  tab = open_tab("/")
  tab.press_in(css(".probe"), "right")
  tab.press("enter")
  row = first_failure()
  month = F64(row.readings.count(reading => reading < row.hours))
  expect month < percent(tab, ".claim[title='Feeder chain']", "left") * 0.36 <= month + 1.0
}

test "the keyboard can open a machine that has no failure and isn't on the list" {
  tab = open_tab("/")
  expect not by_hand.rows(:chain)[0].has_failed
  tab.press_in(css(".probe"), "down")
  tab.press("space")
  expect tab.texts(css(".record h2")) == ["Machine H4001"]
}

test "after a record is closed, the arrow keys go on from that machine" {
  tab = open_tab("/")
  third = by_hand.rows(:chain).filter(row => row.has_failed)[2]
  tab.focus(css(".probe"))
  for key in ["right", "right", "enter", "escape", "right"] { tab.press(key) }
  expect tab.texts(css(".readout b")) == ["H{third.serial}: Failed at {third.hours} h"]
}

type Key = next_failure | last_failure | next_machine | last_machine | open | leave
type Keys = List<Key> where it.size <= 12

test "the keys reach every machine, and keep their place" (drawn: Keys) {
  set_time_limit(2m)
  rows = by_hand.rows(:chain)
  tab = open_tab("/")
  tab.focus(css(".probe"))
  var at = 0
  for key in [Key.next_machine] + drawn {
    (before, after) = (rows.filter(row => row.serial < at), rows.filter(row => row.serial > at))
    (pressed, reached) = match key {
      :next_failure => ("right", after.first_where(row => row.has_failed)?.serial)
      :last_failure => ("left", before.last_where(row => row.has_failed)?.serial)
      :next_machine => ("down", after.first()?.serial)
      :last_machine => ("up", before.last()?.serial)
      :open => ("enter", none)
      :leave => ("tab", none)
    }

    tab.press(pressed)
    at = reached else at
    if key == :open {
      expect tab.texts(css(".record h2")) == ["Machine H{at}"]
      tab.press("escape")
    } else if key == :leave {
      expect not tab.is_visible(css(".readout"))
      tab.press("shift+tab")
    }

    expect tab.texts(css(".readout b")).map(text => text.first_bytes(5)) == ["H{at}"]
  }
}

test "a record shows a waiting claim from the month of its date, and a late one at its reading" {
  tab = tab_with(files_of(augers(), more_claims: [
    "K002,2022-09-05,Auger,230", "K004,2022-09-10,Auger,90",
  ]))
  for (month, states) in [
    (18, ["Claimed at 230 h on 2022-09-05, waiting for a reading", "Failed at 90 h, Aug 2021"]),
    (17, ["Working", "Working"]),
  ] {
    tab.type("Records up to", "{month}")
    tab.focus(css(".probe"))
    for key in ["up", "down", "up", "enter"] { tab.press(key) }
    expect tab.texts(css(".record h2, .record .state")) == ["Machine K002", states[0]]
    expect tab.count(css(".record .claim")) == 0
    for key in ["escape", "down", "enter"] { tab.press(key) }
    expect tab.texts(css(".record h2, .record .state")) == ["Machine K004", states[1]]
    expect tab.count(css(".record .claim")) == Int(month == 18)
    tab.press("escape")
  }
}

test "a record says when its machine has no reading" {
  tab = tab_with(files_of(augers()))
  tab.press_in(css(".probe"), "down")
  tab.press("enter")
  expect tab.texts(css(".facts"))
    == ["Built on 2021-03-15, for barley. Its last reading by the end of August 2022 was 200 h."]
  tab.press("escape")
  tab.type("Records up to", "4")
  tab.press_in(css(".probe"), "enter")
  expect tab.has_text(css(".facts"), "for barley. It had no reading by the end of July 2021.")
}

const facts_start = "Built on 2021-03-15, for barley."

test "a record gives its machine's last reading, or says just that it had none" {
  tab = tab_with(files_of(augers(unread: ["K042", "K050", "K124"], unused: ["K128"])))
  expect record_of(tab, "K042").facts
    == "{facts_start} It had no reading by the end of August 2022."
  expect record_of(tab, "K046").facts
    == "{facts_start} Its last reading by the end of August 2022 was 200 h."
}

test "in every month, a record says no more of its meter than the readings do" {
  // K001 is read at zero in May 2021, with its claim in July, and at 1,200 hours in September.
  texts = files_of(
    augers(),
    more_builds: ["K001,2021-03-15,Barley,Auger,Bolt,A1"],
    more_readings: ["K001,2021-05-02,0", "K001,2021-07-20,90", "K001,2021-09-02,1200"],
    more_claims: ["K001,2021-07-20,Auger,90"],
  )
  tab = tab_with(texts)
  for month in 0..=17 {
    tab.type("Records up to", "{month}")
    end = "the end of {tab.texts(css(".replay strong"))[0]}"
    said = match month {
      0..2 => "It had no reading by {end}."
      2..6 => "Its last reading by {end} was 0 h."
      else => "Its last reading by {end} was 1,200 h."
    }

    expect record_of(tab, "K001").facts == "{facts_start} {said}"
  }
}

test "a record gives its withdrawn claims by the date of withdrawal, up to the month shown" {
  tab = tab_with(files_of(augers(), withdrawals: [], more_claims: [
    "K002,2022-06-01,Auger,10,2022-09-02",
    "K002,2022-06-04,Auger,20,2022-08-20",
    "K002,2022-06-03,Auger,30,2022-08-20",
    "K002,2022-06-05,Auger,40,2022-08-03",
  ]))
  by_august: List<Text> = [
    "Claim at 40 h withdrawn on 2022-08-03",
    "Claim at 30 h withdrawn on 2022-08-20",
    "Claim at 20 h withdrawn on 2022-08-20",
  ]
  expect record_of(tab, "K002").auger
    == ["Working"] + by_august + ["Claim at 10 h withdrawn on 2022-09-02"]
  tab.type("Records up to", "17")
  expect record_of(tab, "K002").auger == ["Failed at 10 h, Aug 2021"] + by_august
}

test "a withdrawal's date isn't cut off beside a long state" {
  tab = tab_with(files_of(augers(), withdrawals: in_july(1), more_claims: [
    "K040,2022-08-25,Auger,230,",
  ]))
  tab.resize(each(1300, 360), 800)
  open_record(tab, "K040")
  expect not tab.overflows_horizontally(css(".record .withdrawn"))
}
