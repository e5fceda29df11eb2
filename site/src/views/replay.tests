import test_tabs { css, open_tab, wait }
import ../made_up/seasons { last_month }
import ../test_helpers/by_hand

with test_tabs

test "an earlier month shows only what was known then" {
  tab = open_tab("/")
  tab.type("Records up to", "21")
  rows = by_hand.rows(:chain, month: 21)
  run = by_hand.worst_stretch(rows)
  expect tab.texts(css(".eyebrow")) == ["Feeder chain, at the end of October 2025"]
  expect tab.texts(css(".run-band")) == ["H{run.first} to H{run.last}"]
  expect tab.texts(css(".ledger .total dd"))[..3]
    == ["{by_hand.failures(rows)}", "880 machines", "{by_hand.hours(rows).with_commas()} h"]
}

test "before the first harvest there's no rate, good or bad" {
  tab = open_tab("/?month=3")
  expect tab.texts(css(".verdict h2")) == ["No failures so far"]
  expect tab.texts(css(".ledger .total dd")) == ["0", "160 machines", "0 h"]
}

test "in no month is a run named on fewer than ten failures, or a claim lost" {
  tab = open_tab("/")
  var months_named = 0
  for month in 0..=last_month {
    tab.type("Records up to", "{month}")
    all = by_hand.failures(by_hand.rows(:chain, month: month))
    claims = tab.texts(css(".ledger .claims")).filter_map(text => text.to_int())
    expect claims[0] + claims[1] == all and claims[2] == all
    if tab.count(css(".run-band, .watch-list, .lots")) > 0 {
      expect claims[0] >= 10
      months_named += 1
    }
  }

  expect 0 < months_named < 36
}

test "a replay starts from the beginning, can be paused, and stops at the end" {
  tab = open_tab("/")
  tab.click("Replay")
  expect tab.value("Records up to") == "0"
  wait(1s)
  tab.click("Pause")
  wait(5s)
  expect tab.texts(css(".replay strong")) == ["March 2024"]
  tab.click("Play")
  wait(20s)
  expect tab.texts(css(".replay strong")) == ["December 2026"] and tab.is_visible("Replay")
}

test "moving the slider takes over from a replay" {
  tab = open_tab("/")
  tab.click("Replay")
  tab.type("Records up to", "12")
  wait(5s)
  expect tab.value("Records up to") == "12" and tab.is_visible("Play")
}

test "going back to a month on the calendar pauses a replay" {
  tab = open_tab("/?month=20")
  tab.click("Play")
  tab.click(css(".by-calendar .column[aria-label^='October 2024']"))
  wait(5s)
  expect tab.texts(css(".replay strong")) == ["October 2024"]
  expect tab.texts(css(".replay button")) == ["Play"]
}

test "a link with a month or a part that doesn't exist still opens the dashboard" {
  tab = open_tab("/?month=99&part=wheel&fleet=x")
  expect tab.texts(css(".eyebrow")) == ["Feeder chain, at the end of December 2026"]
  tab.visit("/?month=36")
  expect tab.texts(css(".eyebrow")) == ["Feeder chain, at the end of December 2026"]
}

type Way = slider | click | enter | space
type Step = press_button | let_a_month_pass | go_back(Way, months: MonthsBack) | look_around
type MonthsBack = Int where 0 <= it <= 3
type Steps = List<Step> where it.size <= 10

test "a month that's picked in any way stays until Play is pressed" (drawn: Steps) {
  set_time_limit(2m)
  tab = open_tab("/?month=3")
  var month = 3, is_playing = false

  // Whatever is drawn, the month that's showing is first picked during a replay, in each way.
  opening = [Way.click, :enter, :space].flat_map(way => [Step.press_button, :go_back(way, 0)])
  for step in opening + drawn + [:let_a_month_pass] {
    match step {
      :press_button => {
        tab.click(css(".replay button"))
        is_playing = not is_playing
      }
      :let_a_month_pass => {
        wait(460ms)
        if is_playing { month += 1 }
      }
      :go_back(way, months) => {
        picked = max(0, month - months)

        // A slider that stays where it is tells the page nothing.
        if way != :slider or picked != month { is_playing = false }
        month = picked
        bar = css(".by-calendar .column:nth-child({month + 1})")
        match way {
          :slider => tab.type("Records up to", "{month}")
          :click => tab.click(bar)
          :enter | :space => tab.press_in(bar, way.name)
        }
      }

      // None of these picks a month, so a replay goes on.
      :look_around => {
        tab.press_in(css(".by-calendar .column:first-child"), "right")
        tab.click(css(".by-build .column:first-child"))
        tab.click("Drive belt")
      }
    }

    expect tab.value("Records up to") == "{month}"
    expect tab.is_visible("Pause") == is_playing
  }
}
