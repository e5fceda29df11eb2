import test_tabs { css, open_tab }
import ../records/reader { read_fleet }
import ../test_helpers/opening { open_records }
import ./factory { make_up }

test "the sample files open as the very machines that they were written from" {
  set_time_limit(2m)
  fleet = make_up(each(1, 12, 21, 541)).fleet
  opened = read_fleet(sample_files(fleet))
  expect opened.machines == fleet.machines and opened.calendar == fleet.calendar
  expect opened.catalog.parts == fleet.catalog.parts and opened.catalog.crops == fleet.catalog.crops
}

test "no made-up claim is on its month's last day, where it would lose the sample files a reading" {
  Fleet { calendar, machines, .. } = make_up(each(1..=20)).fleet
  claims = machines.flat_map(machine => machine.fittings.flat_map(fitting => fitting.claims))
  expect claims.all(it => calendar.date(it.month, it.day) < calendar.date(it.month, 31))
}

test "the sample files have all the months, and give the same page in each" with test_tabs {
  set_time_limit(3m)
  tab = open_tab("/?fleet=12&month=5")
  made_up = open_tab("/?fleet=12&part=knife&month=21", browser: "colleague")
  tab.click("Sample files")
  expect tab.downloads().map(file => file.name)
    == ["fleet-12-builds.csv", "fleet-12-readings.csv", "fleet-12-claims.csv"]
  [builds, readings, claims] =
    tab.downloads().map(file => file.text()) else panic("there are three")
  open_records(tab, Texts { builds, readings, claims })
  expect tab.texts(css(".eyebrow")) == ["Rotor bearing, at the end of December 2026"]
  expect not tab.is_visible("Sample files")

  tab.click("Knife drive")
  tab.type("Records up to", "21")
  expect tab.texts(css(".eyebrow, .verdict h2, .not-counted, .run-band")) == [
    "Knife drive, at the end of October 2025",
    "Sundby’s lot SU-02 is the bad batch",
    "H4167 to H4320",
  ]
  expect tab.texts(css(".ledger .claims")) == ["30", "13", "43"]
  tab.click("Download CSV")
  made_up.click("Download CSV")
  (own, original) = (tab.downloads()[3], made_up.downloads()[0])
  expect own.name == "inspect-own-knife-drive-2025-10.csv" and own.text() == original.text()

  figures = css(".parts, .verdict, .explorer, .lots, .watch-list, .field h3, .field .axis")
  for month in 0..36 {
    tab.type("Records up to", "{month}")
    made_up.type("Records up to", "{month}")
    expect tab.texts(figures) == made_up.texts(figures)
  }
}
