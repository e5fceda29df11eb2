import test_tabs { css, open_tab }

with test_tabs

test "the selected part survives a reload" {
  tab = open_tab("/")
  tab.click("Drive belt")
  tab.reload()
  expect tab.texts(css(".eyebrow")) == ["Drive belt, at the end of December 2026"]
}

test "a wrong address offers the way back" {
  tab = open_tab("/nowhere")
  tab.click("Open the dashboard")
  expect tab.is_visible("Teslow’s lot TE-03 is the bad batch")
}

test "the page fits a phone, a tablet and a small laptop" {
  tab = open_tab("/?part=pump")
  for width in [360, 768, 1024] {
    tab.resize(width, 800)
    expect not tab.overflows_horizontally(css("html"))
  }
}

test "random use never breaks the page" {
  set_time_limit(2m)
  open_tab("/?month=22").run_random_steps(80)
}

test "at any width, both tables show all of their columns" {
  set_time_limit(2m)
  tab = open_tab(each("/?part=pump", "/?fleet=131&part=pump&month=33"))
  var cut_off = List<(Str, Int)>()
  for width in 360..=1920 by 40 {
    tab.resize(width, 800)
    for panel in [".lots", ".watch-list"] {
      if tab.overflows_horizontally(css("{panel} div:has(> table)")) {
        cut_off.push((panel, width))
      }
    }
  }

  expect cut_off == []
}
