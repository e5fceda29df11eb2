import test_tabs { css, open_tab, wait }

with test_tabs

const belt_line =
  "Lot VE-03 was last named at the end of October 2025. The evidence no longer singles it out."

test "the verdict says when a lot has dropped out, and is otherwise that month's own" {
  tab = open_tab("/?fleet=21&part=belt&month={each(22, 28)}")
  expect tab.texts(css(".verdict .dropped")) == [belt_line]
  expect tab.texts(css(".verdict h2")) == ["A bad run, but no lot stands out"]
  expect tab.texts(css(".part[aria-pressed=true] .flag")) == ["Bad run"]
  expect tab.is_visible("1–10 of 150") and tab.count(css(".is-blamed, .watch-list .danger")) == 0
}

test "a lot that's named hasn't dropped out" {
  tab = open_tab("/?fleet=21&part=belt&month={each(21, 29)}")
  expect tab.texts(css(".verdict h2")) == ["Velmar’s lot VE-03 is the bad batch"]
  expect tab.count(css(".dropped")) == 0
}

test "the line gives the last month that named the lot" {
  expect open_tab("/?fleet=541&part=knife").texts(css(".dropped"))
    == ["Lot SU-03 was last named at the end of July 2026. The evidence no longer singles it out."]
}

test "a link, a replay and the slider give each month the same verdict" {
  set_time_limit(2m)
  tab = open_tab("/")
  var linked = Map<Int, List<Text>>()
  for month in 20..36 {
    tab.visit("/?fleet=21&part=belt&month={month}")
    linked[month] = tab.texts(css(".verdict"))
    expect tab.texts(css(".dropped")).join("") == if 22 <= month <= 28 { belt_line } else { "" }
  }

  tab.visit("/?fleet=21&part=belt&month=20")
  tab.click("Play")
  for month in 21..36 {
    wait(460ms)
    expect linked.get(month) == tab.texts(css(".verdict"))
  }

  expect tab.is_visible("Replay")
  for month in [20, 28, 21, 35, 22, 29] {
    tab.type("Records up to", "{month}")
    expect linked.get(month) == tab.texts(css(".verdict"))
  }
}

test "the line belongs to its own part and fleet" {
  tab = open_tab("/?fleet=21&part=belt&month=22")
  tab.click("Feeder chain")
  expect tab.count(css(".dropped")) == 0
  tab.click("Drive belt")
  expect tab.texts(css(".dropped")) == [belt_line]
  tab.click("Try another fleet")
  expect not tab.is_visible(belt_line)
  expect tab.texts(css(".verdict")) == open_tab(tab.address()).texts(css(".verdict"))
}

test "the line is there even if the run has gone too" {
  tab = open_tab("/?fleet=76&part=belt&month=30")
  expect tab.texts(css(".verdict h2")) == ["No batch stands out from chance"]
  expect tab.texts(css(".dropped"))
    == ["Lot VE-03 was last named at the end of June 2026. The evidence no longer singles it out."]
}
