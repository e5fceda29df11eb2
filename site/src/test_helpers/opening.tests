// Helpers that open records on the page.
import test_tabs { BrowserTab, becomes_true, css, open_tab }
import ../records/reader { Texts }

pub fn choose(tab: BrowserTab, sheet: Str, bytes: [u8]) {
  tab.add_file("{sheet}.csv", "text/csv", bytes)
  tab.type(css(".sheet-{sheet} input"), "{sheet}.csv")
}

pub fn press_open(tab: BrowserTab) {
  tab.click("Open")
  expect becomes_true(60s, () => not tab.is_visible("Opening…"))
}

// The page has to be asking for the files already.
pub fn give_files(tab: BrowserTab, texts: Texts) {
  choose(tab, "builds", texts.builds)
  choose(tab, "readings", texts.readings)
  choose(tab, "claims", texts.claims)
  press_open(tab)
}

pub fn open_records(tab: BrowserTab, texts: Texts) {
  tab.click("Open records")
  give_files(tab, texts)
}

pub fn tab_with(texts: Texts) -> BrowserTab {
  tab = open_tab("/?fleet=own")
  give_files(tab, texts)
  tab
}
