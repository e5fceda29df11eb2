import test_tabs { css, open_tab }
import ./test_helpers/by_hand { Row }

with test_tabs

fn ledger_entry(group: [Row]) -> List<Text> {
  (failures, hours) = (by_hand.failures(group), by_hand.hours(group))
  [
    "{failures}",
    "{group.size.with_commas()} machines",
    "{hours.with_commas()} h",
    "{by_hand.per_100_000(failures, hours)} per 100,000 h",
  ]
}

test "the first screen names the bad batch, and its claims add up" {
  tab = open_tab("/")
  rows = by_hand.rows(:chain)
  run = by_hand.worst_stretch(rows)
  in_lot = by_hand.failures(rows.filter(row => run.has(row) and row.lot == "TE-03"))
  expect tab.texts(css(".verdict h2")) == ["Teslow’s lot TE-03 is the bad batch"]
  expect tab.texts(css(".reason")) == [
    "Machines H{run.first} to H{run.last} have had {run.failures} failures, where hours and crops would explain {run.expected.to_fixed(1)}. Lot TE-03 accounts for {in_lot} of them.",
  ]
  expect tab.texts(css(".ledger .inside dd")) == ledger_entry(rows.filter(row => run.has(row)))
  expect tab.texts(css(".ledger .outside dd")) == ledger_entry(rows.filter(row => not run.has(row)))
  expect tab.texts(css(".ledger .total dd")) == ledger_entry(rows)
  expect tab.texts(css(".ledger .claims")) == ["61", "38", "99"]

  // 61 less 20.5 is 40.5, and the square root of 5 times 99 is 22.2.
  expect tab.texts(css(".checks li"))
    == ["Met: Enough failures 61, needs 10", "Met: Enough excess excess of 40.5, needs over 22.2"]
}

test "each part gets its own verdict" {
  tab = open_tab("/")
  expect tab.texts(css(".part .flag")) == ["Bad run", "Bad lot", "Bad lot"]
  for (part, verdict) in [
    ("Rotor bearing", "A bad run, but no lot stands out"),
    ("Hydraulic pump", "Marnex’s lot MA-04 is the bad batch"),
    ("Drive belt", "Too little excess to name a batch"),
    ("Knife drive", "Too few failures to name a batch"),
  ] {
    tab.click(part)
    expect tab.texts(css(".verdict h2")) == [verdict]
    expect tab.texts(css(".part[aria-pressed=true] .name")) == [part]
  }
}

test "with too few failures, no serial numbers are given" {
  tab = open_tab("/?part=knife")
  stretch = by_hand.worst_stretch(by_hand.rows(:knife))
  expect tab.texts(css(".reason")) == [
    "The worst stretch of serial numbers has {stretch.failures} failures, where hours and crops would explain {stretch.expected.to_fixed(1)}. No batch is named on fewer than 10.",
  ]
  expect tab.texts(css(".ledger .inside dd")) == ["0", "No run is named"]
  expect tab.texts(css(".ledger .outside dd")) == ledger_entry(by_hand.rows(:knife))
  expect tab.texts(css(".checks li"))[0] == "Not met: Enough failures {stretch.failures}, needs 10"
}

test "a run is named without a lot when no one lot has ten of its failures" {
  tab = open_tab("/?fleet=1&part=bearing&month=10")
  rows = by_hand.rows(:bearing, month: 10, fleet: 1)
  run = by_hand.worst_stretch(rows)
  failed = rows.filter(row => run.has(row) and row.has_failed)
  expect failed.size >= 10 and failed.all(row => failed.count(other => other.lot == row.lot) < 10)
  expect tab.texts(css(".verdict h2")) == ["A bad run, but no lot can be named"]
  expect tab.has_text(css(".reason"), "No one lot has 10 of them.")
  expect tab.count(css(".is-blamed, .watch-list .danger")) == 0
}

test "the selected part survives a reload" {
  tab = open_tab("/")
  tab.click("Drive belt")
  tab.reload()
  expect tab.texts(css(".eyebrow")) == ["Drive belt, at the end of December 2026"]
}

test "a wrong address offers the way back" {
  tab = open_tab("/nowhere")
  tab.click("Open the dashboard")
  expect tab.is_visible("Teslow’s lot TE-03 is the bad batch")
}

test "the page fits a phone, a tablet and a small laptop" {
  tab = open_tab("/?part=pump")
  for width in [360, 768, 1024] {
    tab.resize(width, 800)
    expect not tab.overflows_horizontally(css("html"))
  }
}

test "random use never breaks the page" {
  set_time_limit(2m)
  open_tab("/?month=22").run_random_steps(80)
}

test "an excess that only just passes is shown as more than what's needed" {
  // The excess is 12.050, and the square root of 5 times 29 is 12.042.
  expect open_tab("/?month=19").texts(css(".checks li"))[1]
    == "Met: Enough excess excess of 12.05, needs over 12.04"
}

test "in every month, the check on excess is met just when the figures shown say so" {
  tab = open_tab(each("/", "/?fleet=6&part=belt", "/?fleet=16&part=pump"))
  for month in 0..36 {
    tab.type("Records up to", "{month}")
    checks = tab.texts(css(".checks li"))
    check = checks.get(1) else continue
    [excess, needed] = check.replace(",", "").words().list().filter_map(word => word.to_float())
      else panic("the check has two figures")
    expect check.starts_with("Met") == (excess > needed)
  }
}

test "at any width, both tables show all of their columns" {
  set_time_limit(2m)
  tab = open_tab(each("/?part=pump", "/?fleet=131&part=pump&month=33"))
  var cut_off = List<(Str, Int)>()
  for width in 360..=1920 by 40 {
    tab.resize(width, 800)
    for panel in [".lots", ".watch-list"] {
      if tab.overflows_horizontally(css("{panel} div:has(> table)")) {
        cut_off.push((panel, width))
      }
    }
  }

  expect cut_off == []
}
