import test_tabs { css, open_tab }
import ./records/reader { Texts }
import ./test_helpers/opening { open_records }
import ./test_helpers/read_back { fresh_download }

with test_tabs

test "the example in README.md runs as it's shown" {
  set_time_limit(2m)
  tab = open_tab("/")
  tab.click("Sample files")
  [builds, readings, claims] =
    tab.downloads().map(file => file.text()) else panic("there are three")
  open_records(tab, Texts { builds, readings, claims })
  expect tab.count(css(".part .flag")) == 3
  tab.click("Feeder chain")
  expect tab.texts(css(".verdict h2, .reason, .watch-list h3")) == [
    "Teslow’s lot TE-03 is the bad batch",
    "Machines H4389 to H4607 have had 61 failures, where hours and crops would explain 20.5. Lot TE-03 accounts for 52 of them.",
    "158 machines in the run haven’t failed yet",
  ]
  file = fresh_download(tab)
  expect file.name == "inspect-own-feeder-chain-2026-12.csv" and file.text().lines().size == 1 + 158
  expect file.text().lines()[..2]
    == ["serial,built,crop,lot,hours,concern", "H4411,2024-11-08,Wheat,TE-03,424,Bad lot"]
}

test "the selected part survives a reload" {
  tab = open_tab("/")
  tab.click("Drive belt")
  tab.reload()
  expect tab.texts(css(".eyebrow")) == ["Drive belt, at the end of December 2026"]
}

test "a wrong address offers the way back" {
  tab = open_tab("/nowhere")
  tab.click("Open the dashboard")
  expect tab.is_visible("Teslow’s lot TE-03 is the bad batch")
}

test "the page fits a phone, a tablet and a small laptop" {
  tab = open_tab("/?part=pump")
  for width in [360, 768, 1024] {
    tab.resize(width, 800)
    expect not tab.overflows_horizontally(css("html"))
  }
}

test "random use never breaks the page" {
  set_time_limit(2m)
  open_tab("/?month=22").run_random_steps(80)
}

test "at any width, both tables show all of their columns" {
  set_time_limit(2m)
  tab = open_tab(each("/?part=pump", "/?fleet=131&part=pump&month=33"))
  var cut_off = List<(Str, Int)>()
  for width in 360..=1920 by 40 {
    tab.resize(width, 800)
    for panel in [".lots", ".watch-list"] {
      if tab.overflows_horizontally(css("{panel} div:has(> table)")) {
        cut_off.push((panel, width))
      }
    }
  }

  expect cut_off == []
}
