import test_tabs { BrowserTab, css, open_tab }
import ../made_up/seasons { three_years }
import ../test_helpers/by_hand
import ../test_helpers/read_back { percent }

with test_tabs

fn point_at_failure(tab: BrowserTab, index: Int) {
  dot = ".failure:nth-of-type({index + 1})"
  box = tab.bounding_box(css(".probe"))
  x = percent(tab, dot, "left") / 100.0 * box.width
  y = (1.0 - percent(tab, dot, "bottom") / 100.0) * box.height
  tab.point_at(css(".probe"), x + 2.0, y)
}

test "pointing near a failure names it, and a click opens its record" {
  tab = open_tab("/")
  tab.resize(1440, 900)
  row = by_hand.first_failed_chain()
  point_at_failure(tab, 0)
  expect tab.texts(css(".readout b")) == ["H{row.serial}: Failed at {row.hours} h"]

  tab.pointer_down()
  tab.pointer_up()
  month = row.meter.count(reading => reading < row.hours)
  expect tab.texts(css(".record h2")) == ["Machine H{row.serial}"]
  expect tab.texts(css(".record .state"))[1]
    == "Failed at {row.hours} h, {three_years.short_name(month)}"
  expect tab.count(css(".record .claim")) == tab.count(css(".record b.state"))
  tab.press("escape")
  expect tab.count(css(".record")) == 0
}

test "where no machine has been built yet, there's nothing to point at or open" {
  tab = open_tab("/?month=8")
  tab.point_at(css(".probe"), 20.0, 5.0)
  expect tab.count(css(".readout")) == 1
  tab.click(css(".probe"))
  expect tab.count(css(".readout, .record")) == 0
}

test "the arrow keys go from failure to failure, and Enter opens one" {
  tab = open_tab("/")
  second = by_hand.rows(:chain).filter(row => row.has_failed)[1]
  tab.focus(css(".probe"))
  for key in ["enter", "right", "left", "right", "right", "left"] { tab.press(key) }
  expect tab.texts(css(".readout b")) == ["H{second.serial}: Failed at {second.hours} h"]
  tab.press("enter")
  expect tab.texts(css(".record h2")) == ["Machine H{second.serial}"]
}

test "the keyboard can open a machine that has no failure and isn't on the list" {
  tab = open_tab("/")
  expect not by_hand.rows(:chain)[0].has_failed
  tab.press_in(css(".probe"), "down")
  tab.press("space")
  expect tab.texts(css(".record h2")) == ["Machine H4001"]
}

test "after a record is closed, the arrow keys go on from that machine" {
  tab = open_tab("/")
  third = by_hand.rows(:chain).filter(row => row.has_failed)[2]
  tab.focus(css(".probe"))
  for key in ["right", "right", "enter", "escape", "right"] { tab.press(key) }
  expect tab.texts(css(".readout b")) == ["H{third.serial}: Failed at {third.hours} h"]
}

type Key = next_failure | last_failure | next_machine | last_machine | open | leave
type Keys = List<Key> where it.size <= 12

test "the keys reach every machine, and keep their place" (drawn: Keys) {
  set_time_limit(2m)
  rows = by_hand.rows(:chain)
  tab = open_tab("/")
  tab.focus(css(".probe"))
  var at = 0
  for key in [Key.next_machine] + drawn {
    (before, after) = (rows.filter(row => row.serial < at), rows.filter(row => row.serial > at))
    (pressed, reached) = match key {
      :next_failure => ("right", after.first_where(row => row.has_failed)?.serial)
      :last_failure => ("left", before.last_where(row => row.has_failed)?.serial)
      :next_machine => ("down", after.first()?.serial)
      :last_machine => ("up", before.last()?.serial)
      :open => ("enter", none)
      :leave => ("tab", none)
    }

    tab.press(pressed)
    at = reached else at
    if key == :open {
      expect tab.texts(css(".record h2")) == ["Machine H{at}"]
      tab.press("escape")
    } else if key == :leave {
      expect not tab.is_visible(css(".readout"))
      tab.press("shift+tab")
    }

    expect tab.texts(css(".readout b")).map(text => text.first_bytes(5)) == ["H{at}"]
  }
}
