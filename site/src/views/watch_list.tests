import test_tabs { BrowserTab, css, open_tab }
import ../by_hand { Row }

with test_tabs

fn unfailed_in_run() -> List<Row> {
  by_hand.rows(:chain).filter(row => 4389 <= row.serial <= 4607 and not row.has_failed)
}

// Returns the serial number, crop, lot and hours of each line in a fresh download.
fn downloaded(tab: BrowserTab) -> List<List<Text>> {
  tab.click("Download CSV")
  file = tab.downloads().last() else panic("a file was downloaded")
  lines = csv.rows(file.text(), ',')
  expect lines[0] == ["serial", "built", "crop", "lot", "hours", "concern"]
  lines[1..].map(line => [line[0], line[2], line[3], line[4]])
}

fn lines_for(rows: [Row]) -> List<List<Text>> {
  rows.map(row => ["H{row.serial}", row.crop.label, row.lot, "{row.hours}"])
}

test "the list has every unfailed machine in the run, with the bad lot's first" {
  tab = open_tab("/")
  rows = unfailed_in_run()
  (bad, others) = (rows.filter(row => row.lot == "TE-03"), rows.filter(row => row.lot != "TE-03"))

  // The run has 219 machines, of which 61 have failed.
  expect tab.texts(css(".watch-list h3")) == ["158 machines in the run haven’t failed yet"]
  expect tab.texts(css(".watch-list hgroup p")) == [
    "From H4389 to H4607, these still have their first feeder chain. Lot TE-03 is on {bad.size} of them. {rows.count(row => row.hours == 0)} have never worked, which is no sign of being sound.",
  ]
  expect tab.texts(css(".watch-list tbody td:first-child")) == bad[..10].map(row => "H{row.serial}")
  expect downloaded(tab) == lines_for(bad + others)
}

test "an unused machine is listed as such, and a download follows the search" {
  tab = open_tab("/")
  unused = unfailed_in_run().first_where(row => row.hours == 0) else panic("one is unused")
  tab.type(css(".watch-list input[type=search]"), "H{unused.serial}")
  expect tab.texts(css(".watch-list tbody td"))[4] == "Not used yet"
  expect downloaded(tab) == lines_for([unused])
  tab.type(css(".watch-list input[type=search]"), "nothing like this")
  expect tab.is_disabled("Download CSV")
}

test "the charts' filters hide nobody from the list" {
  tab = open_tab("/")
  tab.click(css(".by-crop button:last-child"))
  tab.type("Last band of hours", "0")
  expect downloaded(tab).size == 158
}

test "a search for one part doesn't hide the next part's machines" {
  tab = open_tab("/")
  tab.type(css(".watch-list input[type=search]"), "TE-03")
  tab.click("Hydraulic pump")
  expect tab.count(css(".watch-list tbody tr")) == 10
}

test "machines with the bad lot outside the run can be added" {
  tab = open_tab("/?part=pump")
  rows = by_hand.rows(:pump)
  run = by_hand.worst_stretch(rows)
  strays = rows.count(row => row.lot == "MA-04" and not run.has(row) and not row.has_failed)
  tab.click("Add the {strays} with MA-04 outside the run")
  wanted = rows.filter(row => not row.has_failed and (run.has(row) or row.lot == "MA-04"))
  expect downloaded(tab).sorted() == lines_for(wanted)
}

test "each row gives its machine's build date, and why it's listed" {
  tab = open_tab("/?part=pump")
  run = by_hand.worst_stretch(by_hand.rows(:pump))
  tab.click(css(".watch-list [role=switch]"))
  tab.click("Download CSV")
  for line in csv.rows(tab.downloads()[0].text(), ',')[1..] {
    serial = line[0][1..].to_int() else panic("a serial number follows the H")

    // The factory builds 40 machines in the first 28 days of each month.
    (month, place) = ((serial - 4001) / 40, (serial - 4001) % 40)
    expect line[1]
      == "{2024 + month / 12}-{(month % 12 + 1).zero_pad(2)}-{(place * 28 / 40 + 1).zero_pad(2)}"
    concern = if line[3] != "MA-04" {
      "In the run"
    } else if serial <= run.last {
      "Bad lot"
    } else {
      "Bad lot, outside the run"
    }

    expect line[5] == concern
  }
}
