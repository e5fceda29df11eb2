// Helpers that read back what the page shows.
import csv
import test_tabs { BrowserTab, TestFile, css }

// Returns the percentage that an element's style gives a property, such as "left".
pub fn percent(tab: BrowserTab, selector: Str, property: Str) -> F64 {
  style = tab.attribute(css(selector), "style") else panic("{selector} has no style")
  (_, some(rest)) = style.cut_text("{property}:") else panic("{selector} has no {property}")
  rest.cut('%').0.trim().to_float() else panic("{property} isn't a percentage")
}

// Returns the points of a path that's made of M and L steps, with y counted upward.
pub fn points(tab: BrowserTab, selector: Str) -> List<(F64, F64)> {
  path = tab.attribute(css(selector), "d") else panic("{selector} has no path")
  path[1..].split('L').list().map(step => {
    (x, some(y)) = step.cut(' ') else panic("a point has two numbers")
    (x.to_float() else panic("x is a number"), -(y.to_float() else panic("y is a number")))
  })
}

// Steps down the large chart to one of the augers' machines, and returns what the chart says of it.
pub fn readout_of(tab: BrowserTab, serial: Str) -> Text {
  tab.focus(css(".probe"))
  for _ in 0..=100 {
    if tab.texts(css(".readout b")) is [text] and text.starts_with(serial) { return text }
    tab.press("down")
  }

  panic("the machine is further down the chart")
}

pub fn open_record(tab: BrowserTab, serial: Str) {
  _ = readout_of(tab, serial)
  tab.press("enter")
  expect tab.texts(css(".record h2")) == ["Machine {serial}"]
}

// `auger` is that part's state, and then its withdrawn claims.
pub data ShownRecord { facts: Text, auger: List<Text> }

// Reads the record of one of the augers' machines, and closes it again.
pub fn record_of(tab: BrowserTab, serial: Str) -> ShownRecord {
  open_record(tab, serial)
  [facts] = tab.texts(css(".record .facts")) else panic("a record has one line of facts")
  auger = tab.texts(css(".record .state")) + tab.texts(css(".record .withdrawn"))
  tab.press("escape")
  ShownRecord { facts, auger }
}

pub fn search_list(tab: BrowserTab, words: Str) {
  tab.type(css(".watch-list input[type=search]"), words)
}

// Returns the serial and the hours of each row that a search of the list finds.
pub fn rows_found(tab: BrowserTab, words: Str) -> List<Text> {
  search_list(tab, words)
  tab.texts(css(".watch-list tbody .link, .watch-list tbody td:nth-child(5)"))
}

// The browser drops downloads after ten in a burst, so a test that makes more has to wait.
pub fn fresh_download(tab: BrowserTab) -> TestFile {
  earlier = tab.downloads().size
  tab.click("Download CSV")
  tab.downloads().get(earlier) else panic("a file was downloaded")
}

// Returns the serial number, crop, lot and hours of each line in a fresh download.
pub fn downloaded(tab: BrowserTab) -> List<List<Text>> {
  lines = csv.rows(fresh_download(tab).text(), ',')
  expect lines[0] == ["serial", "built", "crop", "lot", "hours", "concern"]
  lines[1..].map(line => [line[0], line[2], line[3], line[4]])
}

// By default, this is the verdict on the augers as they come.
pub fn expect_7b_named(
  tab: BrowserTab,
  run: Str = "K040 to K120",
  failures: Int = 21,
  expected: Str = "7.2",
) {
  expect tab.texts(css(".verdict h2, .reason")) == [
    "Acme’s lot 7B is the bad batch",
    "Machines {run} have had {failures} failures, where hours and crops would explain {expected}. Lot 7B accounts for {failures} of them.",
  ]
}
