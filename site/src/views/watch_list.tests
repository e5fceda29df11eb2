import test_tabs { BrowserTab, css, open_tab, role, wait }
import ../made_up/maker { MadeUpPart }
import ../rules/catalog { Lot }
import ../test_helpers/augers { Auger, Dated, acme_7b, augers, changing, files_of, with_7b_as }
import ../test_helpers/by_hand { Row, in_chain_run }
import ../test_helpers/opening { tab_with }
import ../test_helpers/read_back {
  downloaded, expect_7b_named, fresh_download, rows_found, search_list,
}

with test_tabs

fn unfailed_in_run() -> List<Row> {
  by_hand.rows(:chain).filter(row => in_chain_run(row) and not row.has_failed)
}

fn lines_for(rows: [Row]) -> List<List<Text>> {
  rows.map(row => ["H{row.serial}", row.crop.label, row.lot, "{row.hours}"])
}

// Returns the rows that the list should have in a month, in order, if this lot is blamed.
fn to_inspect(
  month: Int,
  lot: Str = "TE-03",
  has_whole_lot: Bool = true,
  part: MadeUpPart = :chain,
  fleet: Int = 1,
) -> List<Row> {
  rows = by_hand.rows(part, month: month, fleet: fleet)
  run = by_hand.worst_stretch(rows)
  unfailed = rows.filter(row => not row.has_failed)
  unfailed.filter(row => row.lot == lot and (has_whole_lot or run.has(row)))
    + unfailed.filter(row => row.lot != lot and run.has(row))
}

// Checks one page of the table, the count below it, and the whole download.
fn expect_listed(tab: BrowserTab, rows: [Row], page: Int = 1) {
  (start, end) = (page * 10 - 10, min(page * 10, rows.size))
  expect tab.texts(css(".watch-list tbody td:first-child"))
    == rows[start..end].map(row => "H{row.serial}")
  expect tab.texts(css(".watch-list tbody td:nth-child(5)"))
    == rows[start..end].map(row => if row.hours == 0 {
      "Not used yet"
    } else {
      row.hours.with_commas()
    })

  expect tab.is_visible("{start + 1}–{end} of {rows.size}")
  expect downloaded(tab) == lines_for(rows)
}

fn filter_by_lot(tab: BrowserTab, lot: Str) {
  tab.click("Filter by Lot")
  tab.click(lot)
  tab.press("escape")
}

// Which machines are listed.

test "the list has every unfailed machine in the run, with the bad lot's first" {
  tab = open_tab("/")
  rows = unfailed_in_run()
  (bad, others) = (rows.filter(row => row.lot == "TE-03"), rows.filter(row => row.lot != "TE-03"))

  // The run has 219 machines, of which 61 have failed.
  expect tab.texts(css(".watch-list h3")) == ["158 machines in the run haven’t failed yet"]
  expect tab.texts(css(".watch-list hgroup p")) == [
    "These still have their first feeder chain. Lot TE-03 is on {bad.size} of them. {rows.count(row => row.hours == 0)} have never worked, which is no sign of being sound.",
  ]
  expect tab.texts(css(".watch-list tbody td:first-child")) == bad[..10].map(row => "H{row.serial}")
  expect downloaded(tab) == lines_for(bad + others)
}

test "each row gives its machine's build date, and why it's listed" {
  tab = open_tab("/?part=pump")
  run = by_hand.worst_stretch(by_hand.rows(:pump))
  tab.click("Download CSV")
  for line in csv.rows(tab.downloads()[0].text(), ',')[1..] {
    serial = line[0][1..].to_int() else panic("a serial number follows the H")

    // The factory builds 40 machines in the first 28 days of each month.
    (month, place) = ((serial - 4001) / 40, (serial - 4001) % 40)
    expect line[1]
      == "{2024 + month / 12}-{(month % 12 + 1).zero_pad(2)}-{(place * 28 / 40 + 1).zero_pad(2)}"
    concern = if line[3] != "MA-04" {
      "In the run"
    } else if serial <= run.last {
      "Bad lot"
    } else {
      "Bad lot, outside the run"
    }

    expect line[5] == concern
  }
}

test "the charts' filters hide nobody from the list" {
  tab = open_tab("/")
  tab.click(css(".by-crop button:last-child"))
  tab.type("Last band of hours", "0")
  expect downloaded(tab).size == 158
}

test "in every month that names a lot, the download has each of its unfailed machines once" {
  set_time_limit(2m)
  (fleet, part, lot) = each((12, MadeUpPart.knife, "SU-02"), (21, MadeUpPart.belt, "VE-03"))
  tab = open_tab("/?fleet={fleet}&part={part.name}&month=0")
  for month in 0..36 {
    tab.type("Records up to", "{month}")
    if not tab.has_text(css(".verdict h2"), lot) { continue }
    wait(1s)
    lines = downloaded(tab)
    unfailed =
      lines_for(by_hand.rows(part, month: month, fleet: fleet).filter(row => not row.has_failed))
    expect lines.filter(line => line[2] == lot) == unfailed.filter(line => line[2] == lot)
    expect lines.all(line => unfailed.has(line))
  }
}

test "a lot that's written in two ways is two lots" {
  machines = augers().map(it => if it.lot == acme_7b and it.number >= 124 {
    Auger { ..it, lot: Lot { ..acme_7b, code: "7b" } }
  } else {
    it
  })

  tab = tab_with(files_of(machines))
  expect_7b_named(tab)
  expect downloaded(tab).size == 20
  expect tab.has_text(css(".watch-list hgroup p"), "Lot 7B is on 0 of them.")
}

test "the download puts an apostrophe before a lot that would lose its zeros" {
  tab = tab_with(files_of(with_7b_as(augers(), Lot { ..acme_7b, code: "007" })))
  expect tab.texts(css(".verdict h2")) == ["Acme’s lot 007 is the bad batch"]
  expect downloaded(tab)[0] == ["K124", "Barley", "'007", "200"]
}

// The heading, and the text above the list.

test "the heading counts one machine outside the run, and none when no lot is named" {
  expect open_tab("/?fleet=3").texts(css(".watch-list h3"))
    == ["140 machines in the run haven’t failed yet, nor has 1 with BR-03 outside it"]
  tab = open_tab("/?part=bearing&month=17")
  expect tab.texts(css(".watch-list h3")) == ["73 machines in the run haven’t failed yet"]
  expect tab.count(role(:switch)) == 0
}

test "the text above a made-up fleet's list counts the lot outside the run too" {
  tab = open_tab("/?fleet=12&part=knife&month=21")
  for (with_lot, unused) in [(87, 11), (47, 8)] {
    expect tab.texts(css(".watch-list hgroup p")) == [
      "These still have their first knife drive. Lot SU-02 is on {with_lot} of them. {unused} have never worked, which is no sign of being sound.",
    ]
    tab.click(role(:switch))
  }
}

test "the text above the list counts those that have never worked apart from those with no reading" {
  (more_readings, counts) = each(
    (List<Text>(), "1 has never worked, which is no sign of being sound. 2 have no reading yet."),
    (
      ["K042,2022-09-01,0", "K046,2022-09-01,5"],
      "1 has never worked, which is no sign of being sound. 1 has no reading yet.",
    ),
    (["K046,2022-09-01,5"], "2 have no reading yet."),
  )
  patchy = augers(unread: ["K042", "K050"], unused: ["K046"])
  expect tab_with(files_of(patchy, more_readings: more_readings)).texts(css(".watch-list hgroup p"))
    == ["These still have their first auger. Lot 7B is on 5 of them. {counts}"]
}

test "an old reading of zero counts as never having worked" {
  at_build = Dated { date: "2021-03-15", hours: 0 }
  tab = tab_with(files_of(changing(augers(), "K042", it => Auger { ..it, readings: [at_build] })))
  expect tab.texts(css(".ledger .total dd"))[2] == "18,550 h"
  expect tab.texts(css(".watch-list hgroup p"))[0]
    .ends_with(" 1 has never worked, which is no sign of being sound.")
}

test "the text above the list counts the whole list, as the switch sets it" {
  tab = tab_with(files_of(augers(unread: ["K042", "K050", "K124"], unused: ["K128"])))
  expect rows_found(tab, "K042") == ["K042", "No reading yet"]
  expect tab.texts(css(".watch-list hgroup p")) == [
    "These still have their first auger. Lot 7B is on 5 of them. 1 has never worked, which is no sign of being sound. 3 have no reading yet.",
  ]
  tab.click(css(".watch-list [role=switch]"))
  expect tab.texts(css(".watch-list hgroup p"))
    == ["These still have their first auger. Lot 7B is on 0 of them. 2 have no reading yet."]
}

test "in every month, the counts above the list are those of its rows before any search or filter" {
  set_time_limit(2m)
  tab = open_tab("/?fleet=12&part=knife&month=21")
  has_whole_lot = each(true, false)
  if not has_whole_lot { tab.click(role(:switch)) }
  filter_by_lot(tab, "SU-02")
  search_list(tab, "wheat")
  for month in 21..36 {
    tab.type("Records up to", "{month}")
    rows = to_inspect(month, lot: "SU-02", has_whole_lot: has_whole_lot, part: :knife, fleet: 12)
    counts =
      tab.texts(css(".watch-list hgroup p"))[0].words().list().filter_map(word => word.to_int())
    expect counts
      == [rows.count(row => row.lot == "SU-02")]
        + [rows.count(row => row.hours == 0)].filter(count => count > 0)
  }
}

// The switch for the whole lot.

test "the list starts with the whole bad lot, and the heading counts it" {
  tab = open_tab("/?fleet=12&part=knife&month=21")
  expect tab.is_checked("Add the 40 with SU-02 outside the run")
  expect tab.texts(css(".watch-list h3"))
    == ["124 machines in the run haven’t failed yet, nor have 40 with SU-02 outside it"]
  expect tab.texts(css(".watch-list tbody .link"))[..2] == ["H4162", "H4170"]
  expect downloaded(tab).map(line => line[2] == "SU-02") == List.filled_by(164, i => i < 87)
  expect_listed(tab, to_inspect(21, lot: "SU-02", part: :knife, fleet: 12))

  tab.click(role(:switch))
  expect tab.texts(css(".watch-list h3")) == ["124 machines in the run haven’t failed yet"]
  expect downloaded(tab).size == 124
  tab.type("Records up to", "22")
  expect not tab.is_checked(role(:switch)) and downloaded(tab).size == 208
  tab.click(role(:switch))
  expect downloaded(tab).size == 211
}

test "machines with the bad lot outside the run are listed until the switch is turned off" {
  tab = open_tab("/?part=pump")
  rows = by_hand.rows(:pump)
  run = by_hand.worst_stretch(rows)
  strays = rows.count(row => row.lot == "MA-04" and not run.has(row) and not row.has_failed)
  wanted = rows.filter(row => not row.has_failed and (run.has(row) or row.lot == "MA-04"))
  expect downloaded(tab).sorted() == lines_for(wanted)
  tab.click("Add the {strays} with MA-04 outside the run")
  expect downloaded(tab).sorted() == lines_for(wanted.filter(row => run.has(row)))
}

test "the switch for the whole lot stays as it was left as the month changes" {
  tab = open_tab("/?part=pump")
  tab.click("Add the 10 with MA-04 outside the run")
  tab.type("Records up to", "32")
  expect not tab.is_checked("Add the 11 with MA-04 outside the run")
  expect_listed(tab, to_inspect(32, lot: "MA-04", has_whole_lot: false, part: :pump))
  tab.click("Add the 11 with MA-04 outside the run")
  tab.type("Records up to", "35")
  expect tab.is_checked("Add the 10 with MA-04 outside the run")
  expect_listed(tab, to_inspect(35, lot: "MA-04", part: :pump))
}

test "in a month when no lot is blamed, the switch adds nobody" {
  // This fleet's lot is named in month 21, and then not again until month 30.
  tab = open_tab("/?fleet=36&part=injector&month=21")
  lot = tab.texts(css(".lot-name.is-blamed b"))[0]
  expect tab.is_checked(css(".watch-list [role=switch]"))
  expect_listed(tab, to_inspect(21, lot: lot, part: :injector, fleet: 36))
  tab.type("Records up to", "22")
  expect tab.count(css(".watch-list [role=switch], .watch-list .danger")) == 0
  expect_listed(tab, to_inspect(22, lot: "", part: :injector, fleet: 36))
}

test "the switch is still off after a month in which it wasn't offered" {
  tab = open_tab("/?fleet=36&part=injector&month=21")
  tab.click(role(:switch))
  tab.type("Records up to", "22")
  expect tab.count(role(:switch)) == 0
  tab.type("Records up to", "21")
  expect not tab.is_checked(role(:switch))
}

test "the switch is on again for another part or fleet" {
  tab = open_tab("/?part=pump")
  tab.click(role(:switch))
  tab.click("Feeder chain")
  tab.click("Hydraulic pump")
  expect tab.is_checked(role(:switch))
  tab.click(role(:switch))
  for _ in 0..20 {
    tab.click("Try another fleet")
    if tab.count(role(:switch)) == 1 { break }
  }

  expect tab.is_checked(role(:switch))
}

// Searches, filters and pages.

test "an unused machine is listed as such, and a download follows the search" {
  tab = open_tab("/")
  unused = unfailed_in_run().first_where(row => row.hours == 0) else panic("one is unused")
  search_list(tab, "H{unused.serial}")
  expect tab.texts(css(".watch-list tbody td"))[4] == "Not used yet"
  expect downloaded(tab) == lines_for([unused])
  search_list(tab, "nothing like this")
  expect tab.is_disabled("Download CSV")
}

test "a search for “Not used yet” finds the machines that say so" {
  tab = open_tab("/")
  unused = to_inspect(35).filter(row => row.hours == 0)
  expect unused.size == 5
  search_list(tab, "Not used yet")
  expect_listed(tab, unused)
}

test "a search finds each kind by itself, and the download gives zero hours" {
  tab = tab_with(files_of(augers(unread: ["K042", "K050"], unused: ["K046"])))
  expect rows_found(tab, "Not used yet") == ["K046", "Not used yet"]
  expect rows_found(tab, "No reading") == ["K042", "No reading yet", "K050", "No reading yet"]
  tab.click("Download CSV")
  expect tab.downloads()[0].text().lines()[1..]
    == ["K042,2021-03-15,Barley,A1,0,In the run", "K050,2021-03-15,Barley,A1,0,In the run"]
}

test "every machine is found by all that its row shows" {
  set_time_limit(2m)
  tab = open_tab("/?part=bearing")
  var shown = List<List<Text>>()
  loop {
    for n in 1..=tab.count(css(".watch-list tbody tr")) {
      shown.push(tab.texts(css(".watch-list tbody tr:nth-child({n}) td")))
    }

    if tab.is_disabled("Next page") { break }
    tab.click("Next page")
  }

  // This list has both kinds of hours that aren't shown as a plain number.
  expect shown.any(cells => cells[4] == "Not used yet") and shown.any(cells => cells[4].has(','))
  missed = shown.filter(cells => {
    search_list(tab, cells.join(" "))
    tab.texts(css(".watch-list tbody .link")) != [cells[0]]
  })

  expect missed.map(cells => cells[4]) == []
}

test "a search for one part doesn't hide the next part's machines" {
  tab = open_tab("/")
  search_list(tab, "TE-03")
  tab.click("Hydraulic pump")
  expect tab.count(css(".watch-list tbody tr")) == 10
}

test "a search stays as the month changes, and finds that month's machines" {
  tab = open_tab("/")
  search_list(tab, "maize")
  for (month, heading) in [
    (19, "256 machines in the run haven’t failed yet, nor have 17 with TE-03 outside it"),
    (30, "{to_inspect(30).size} machines in the run haven’t failed yet"),
  ] {
    tab.type("Records up to", "{month}")
    expect tab.value(css(".watch-list input[type=search]")) == "maize"
    expect_listed(tab, to_inspect(month).filter(row => row.crop == :maize))
    expect tab.texts(css(".watch-list h3")) == [heading]
  }
}

test "a machine that's been searched for leaves the list in the month when it fails" {
  doomed = by_hand.rows(:chain, month: 31)
      .first_where(row => in_chain_run(row) and row.has_failed and row.hours > row.meter[30])
    else panic("a chain fails in that month")
  tab = open_tab("/?month=30")
  search_list(tab, "H{doomed.serial}")
  expect tab.texts(css(".watch-list tbody .link")) == ["H{doomed.serial}"]
  tab.type("Records up to", "31")
  expect not tab.is_visible("H{doomed.serial}") and tab.is_disabled("Download CSV")
}

test "a filter by lot stays as the month changes" {
  tab = open_tab("/?month=19")
  filter_by_lot(tab, "TE-02")
  for month in [19, 20, 35] {
    tab.type("Records up to", "{month}")
    expect_listed(tab, to_inspect(month).filter(row => row.lot == "TE-02"))
  }
}

test "if the filter's lot leaves the run, the filter still shows and can be cleared" {
  tab = open_tab("/?month=19")
  filter_by_lot(tab, "BR-02")
  tab.type("Records up to", "35")
  expect tab.is_visible("Filter by Lot (1)") and tab.is_disabled("Download CSV")
  expect tab.texts(css(".watch-list h3")) == ["158 machines in the run haven’t failed yet"]
  tab.click("Reset")
  expect_listed(tab, to_inspect(35))
}

test "a later page stays as the month changes, or gives way to the last that's left" {
  tab = open_tab("/?month=35")
  tab.click("Next page")
  tab.type("Records up to", "19")
  expect_listed(tab, to_inspect(19), page: 2)

  // The list shrinks from 273 machines to 158.
  tab.click(css(".watch-list button", text: "28"))
  expect_listed(tab, to_inspect(19), page: 28)
  tab.type("Records up to", "35")
  expect_listed(tab, to_inspect(35), page: 16)
  tab.click("Previous page")
  expect_listed(tab, to_inspect(35), page: 15)
}

test "a replay keeps a search, a filter and the switch together" {
  tab = open_tab("/?part=pump&month=32")
  tab.click(css(".watch-list [role=switch]"))
  filter_by_lot(tab, "MA-04")
  search_list(tab, "wheat")
  tab.click("Play")
  wait(5s)
  rows = to_inspect(35, lot: "MA-04", has_whole_lot: false, part: :pump)
  expect_listed(tab, rows.filter(row => row.lot == "MA-04" and row.crop == :wheat))
}

test "after a month with no run, the list starts afresh" {
  tab = open_tab("/?month=19")
  tab.click(css(".watch-list [role=switch]"))
  filter_by_lot(tab, "TE-03")
  search_list(tab, "wheat")
  tab.type("Records up to", "18")
  expect tab.count(css(".watch-list")) == 0
  tab.type("Records up to", "19")
  expect_listed(tab, to_inspect(19))
}

// The download's name.

test "a download is named for its fleet, part and month" {
  for (address, name) in [
    ("/?fleet=12&part=knife&month=21", "inspect-fleet-12-knife-2025-10.csv"),
    ("/?fleet=3", "inspect-fleet-3-chain-2026-12.csv"),
    ("/?part=bearing&month=17", "inspect-fleet-1-bearing-2025-06.csv"),
  ] {
    expect fresh_download(open_tab(address)).name == name
  }
}

// Returns the link that a name such as inspect-fleet-1-chain-2026-12.csv stands for.
fn link_for(name: Str) -> Text? {
  ["inspect", "fleet", fleet, part, year, month] =
    (try name.strip_suffix(".csv")).split('-').list() else return none
  months = (try year.to_int() - 2024) * 12 + try month.to_int() - 1
  "/?fleet={fleet}&part={part}&month={months}"
}

test "however a list was reached, its file's name is enough to get the same file again" {
  set_time_limit(8m)
  (tab, again) = (open_tab("/"), open_tab("/", browser: "colleague"))
  for month in reverse 18..36 {
    tab.type("Records up to", "{month}")
    if month % 3 == 0 { tab.click("Try another fleet") }
    for part in tab.texts(css(".part:has(.flag) .name")) {
      tab.click(part)
      wait(1s)
      file = fresh_download(tab)
      again.visit(link_for(file.name) else panic("the name gives a fleet, a part and a month"))
      expect again.texts(css(".eyebrow, .about h2")) == tab.texts(css(".eyebrow, .about h2"))
      expect fresh_download(again) == file
    }
  }

  expect tab.downloads().size > 18
}
