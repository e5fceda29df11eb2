import test_tabs { BrowserTab, css, open_tab, wait }
import ../rules/catalog { Lot }
import ../test_helpers/augers {
  Auger, Dated, acme_7b, alike, augers, claim_if, crux_9c, files_of, in_july, read_at_each_claim,
  read_each_august, two_bad_lots,
}
import ../test_helpers/by_hand { Row }
import ../test_helpers/opening { open_records, tab_with }
import ../test_helpers/read_back { downloaded, expect_7b_named, record_of }

with test_tabs

// The headline, its reason and the ledger.

fn ledger_entry(group: [Row]) -> List<Text> {
  (failures, hours) = (by_hand.failures(group), by_hand.hours(group))
  [
    "{failures}",
    "{group.size.with_commas()} machines",
    "{hours.with_commas()} h",
    "{by_hand.per_100_000(failures, hours)} per 100,000 h",
  ]
}

test "the first screen names the bad batch, and its claims add up" {
  tab = open_tab("/")
  rows = by_hand.rows(:chain)
  run = by_hand.worst_stretch(rows)
  in_lot = by_hand.failures(rows.filter(row => run.has(row) and row.lot == "TE-03"))
  expect tab.texts(css(".verdict h2")) == ["Teslow’s lot TE-03 is the bad batch"]
  expect tab.texts(css(".reason")) == [
    "Machines H{run.first} to H{run.last} have had {run.failures} failures, where hours and crops would explain {run.expected.to_fixed(1)}. Lot TE-03 accounts for {in_lot} of them.",
  ]
  expect tab.texts(css(".ledger .inside dd")) == ledger_entry(rows.filter(row => run.has(row)))
  expect tab.texts(css(".ledger .outside dd")) == ledger_entry(rows.filter(row => not run.has(row)))
  expect tab.texts(css(".ledger .total dd")) == ledger_entry(rows)
  expect tab.texts(css(".ledger .claims")) == ["61", "38", "99"]

  // 61 less 20.5 is 40.5, and the square root of 5 times 99 is 22.2.
  expect tab.texts(css(".checks li"))
    == ["Met: Enough failures 61, needs 10", "Met: Enough excess excess of 40.5, needs over 22.2"]
}

test "each part gets its own verdict" {
  tab = open_tab("/")
  expect tab.texts(css(".part .flag")) == ["Bad run", "Bad lot", "Bad lot"]
  for (part, verdict) in [
    ("Rotor bearing", "A bad run, but no lot stands out"),
    ("Hydraulic pump", "Marnex’s lot MA-04 is the bad batch"),
    ("Drive belt", "Too little excess to name a batch"),
    ("Knife drive", "Too few failures to name a batch"),
  ] {
    tab.click(part)
    expect tab.texts(css(".verdict h2")) == [verdict]
    expect tab.texts(css(".part[aria-pressed=true] .name")) == [part]
  }
}

test "with too few failures, no serial numbers are given" {
  tab = open_tab("/?part=knife")
  stretch = by_hand.worst_stretch(by_hand.rows(:knife))
  expect tab.texts(css(".reason")) == [
    "The worst stretch of serial numbers has {stretch.failures} failures, where hours and crops would explain {stretch.expected.to_fixed(1)}. No batch is named on fewer than 10.",
  ]
  expect tab.texts(css(".ledger .inside dd")) == ["0", "No run is named"]
  expect tab.texts(css(".ledger .outside dd")) == ledger_entry(by_hand.rows(:knife))
  expect tab.texts(css(".checks li"))[0] == "Not met: Enough failures {stretch.failures}, needs 10"
}

test "a run is named without a lot when no one lot has ten of its failures" {
  tab = open_tab("/?fleet=1&part=bearing&month=10")
  rows = by_hand.rows(:bearing, month: 10, fleet: 1)
  run = by_hand.worst_stretch(rows)
  failed = rows.filter(row => run.has(row) and row.has_failed)
  expect failed.size >= 10 and failed.all(row => failed.count(other => other.lot == row.lot) < 10)
  expect tab.texts(css(".verdict h2")) == ["A bad run, but no lot can be named"]
  expect tab.has_text(css(".reason"), "No one lot has 10 of them.")
  expect tab.count(css(".is-blamed, .watch-list .danger")) == 0
}

fn expect_no_lot_stands_out(tab: BrowserTab, run: Str, failures: Int, expected: Str) {
  expect tab.texts(css(".verdict h2, .reason")) == [
    "A bad run, but no lot stands out",
    "Machines {run} have had {failures} failures, where hours and crops would explain {expected}. The evidence doesn’t single out one lot, so look at the assembly line too.",
  ]
}

test "a lot that's alone in its run isn't named" {
  machines =
    augers().map(it => if 40 <= it.number <= 140 { Auger { ..it, lot: acme_7b } } else { it })
  tab = tab_with(files_of(machines))
  expect_no_lot_stands_out(tab, "K040 to K120", 21, "7.2")
  expect downloaded(tab).size == 20
}

test "two bad lots in a row are put down to the assembly line" {
  tab = tab_with(files_of(alike(1000).map(it => {
    if it.number is not 401..=480 { return it }
    lot = if it.number <= 440 { acme_7b } else { Lot { ..acme_7b, code: "7C" } }
    Auger { ..it, lot, claims: claim_if(it.number % 2 == 0) }
  })))

  expect_no_lot_stands_out(tab, "K0402 to K0480", 40, "2.4")
  expect downloaded(tab).size == 39
}

test "a part that fails alike on every machine has too few failures in any stretch" {
  tab = tab_with(files_of(augers().map(it => Auger { ..it, claims: claim_if(it.number < 200) })))
  expect tab.texts(css(".verdict h2")) == ["Too few failures to name a batch"]
  expect tab.has_text(css(".reason"), "has 0 failures, where hours and crops would explain 0.0.")
  expect tab.texts(css(".ledger .total dd"))[..3] == ["99", "100 machines", "14,850 h"]
}

test "augers that all wear out at 2,050 hours aren't a bad lot" {
  tab = tab_with(files_of(augers().map(it => {
    has_failed = not it.claims.is_empty()
    Auger {
      ..it,
      readings: [Dated { date: "2022-08-31", hours: if has_failed { 2100 } else { 1900 } }],
      claims: claim_if(has_failed, hours: 2050),
    }
  })))

  expect tab.texts(css(".verdict h2")) == ["Too few failures to name a batch"]
  expect tab.texts(css(".ledger .total dd"))[..3] == ["21", "100 machines", "193,150 h"]
  expect tab.count(css(".watch-list")) == 0
}

test "a bad lot has the same figures however late it fails" {
  added = each(2000, 99_700)
  tab = tab_with(files_of(augers().map(it => Auger {
    ..it,
    readings: it.readings.map(reading => Dated { ..reading, hours: reading.hours + added }),
    claims: it.claims.map(made => Dated { ..made, hours: made.hours + added }),
  })))

  expect_7b_named(tab)
}

// The checks on failures and excess.

test "an excess that only just passes is shown as more than what's needed" {
  // The excess is 12.050, and the square root of 5 times 29 is 12.042.
  expect open_tab("/?month=19").texts(css(".checks li"))[1]
    == "Met: Enough excess excess of 12.05, needs over 12.04"
}

test "in every month, the check on excess is met just when the figures shown say so" {
  tab = open_tab(each("/", "/?fleet=6&part=belt", "/?fleet=16&part=pump"))
  for month in 0..36 {
    tab.type("Records up to", "{month}")
    checks = tab.texts(css(".checks li"))
    check = checks.get(1) else continue
    [excess, needed] = check.replace(",", "").words().list().filter_map(word => word.to_float())
      else panic("the check has two figures")
    expect check.starts_with("Met") == (excess > needed)
  }
}

test "a lot that has wholly failed isn't put down to chance, though it's too small to name" {
  with_7b = List.filled_by(30, i => 2001 + 2 * i)
  tab = tab_with(files_of(alike(5000).map(it => if with_7b.has(it.number) {
    Auger { ..it, lot: acme_7b, claims: claim_if(true) }
  } else {
    Auger { ..it, claims: claim_if(it.number % 25 == 0) }
  })))

  expect tab.texts(css(".verdict h2, .reason, .checks li")) == [
    "Too little excess to name a batch",
    "The worst stretch of serial numbers has 33 failures, where hours and crops would explain 2.8. That doesn’t clear the part: a small batch, or a lot spread through the fleet, can hide among its 229 failures.",
    "Met: Enough failures 33, needs 10",
    "Not met: Enough excess excess of 30.2, needs over 33.8",
  ]
  expect tab.count(css(".watch-list")) == 0
}

test "no verdict speaks of chance, and one that lacks only excess doesn't clear the part" {
  set_time_limit(2m)
  var short_of_excess = 0
  for part in ["belt", "chain"] {
    tab = open_tab("/?part={part}")
    for month in 0..36 {
      tab.type("Records up to", "{month}")
      expect not tab.texts(css(".verdict"))[0].lower_ascii().contains("chance")
      is_short =
        tab.texts(css(".checks li")).map(check => check.starts_with("Met")) == [true, false]
      failures = tab.texts(css(".ledger .total .claims"))[0]
      expect tab.has_text(css(".reason"), "That doesn’t clear the part") == is_short
      expect tab.has_text(css(".reason"), "can hide among its {failures} failures.") == is_short
      short_of_excess += Int(is_short)
    }
  }

  expect short_of_excess > 0
}

// Claims that are waiting, repeated or withdrawn.

test "while claims wait for a reading, the verdict doesn't say that nothing has failed" {
  tab = tab_with(files_of(augers()))
  expect tab.count(css(".not-counted")) == 0
  tab.type("Records up to", "16")
  expect tab.texts(css(".eyebrow, .verdict h2, .reason, .not-counted")) == [
    "Auger, at the end of July 2022",
    "No failures counted yet",
    "No auger claim has been counted yet. Only the hours that have been worked count in its favor.",
    "Not counted: 21 claims waiting for a reading.",
  ]
  expect tab.texts(css(".ledger .total dd"))[..3] == ["0", "100 machines", "9,900 h"]

  tab.type("Records up to", "15")
  expect tab.texts(css(".verdict h2")) == ["No failures so far"]
  expect tab.texts(css(".ledger .total dd"))[2] == "9,900 h" and tab.count(css(".not-counted")) == 0
}

test "a late claim counts from its own month, and waiting claims and repeats don't count" {
  tab = tab_with(files_of(augers(), more_claims: [
    "K040,2022-08-20,Auger,190",
    "K124,2022-09-05,Auger,230",
    "K128,2022-09-10,Auger,120",
  ]))
  expect_7b_named(tab, run: "K040 to K128", failures: 22, expected: "8.5")
  expect tab.texts(css(".eyebrow, .not-counted, .watch-list h3")) == [
    "Auger, at the end of September 2022",
    "Not counted: 1 claim waiting for a reading, and 1 repeat.",
    "22 machines in the run haven’t failed yet, nor have 3 with 7B outside it",
  ]
  tab.click("Download CSV")
  expect tab.downloads()[0].text().lines().size == 26
  expect not tab.downloads()[0].text().contains("K124")
  expect tab.count(css(".by-calendar .column[aria-label^='August 2022: 22 claims']")) == 1
  expect tab.count(css(".by-calendar .column[aria-label='September 2022: no hours worked']")) == 1

  tab.type("Records up to", "17")
  expect tab.texts(css(".not-counted")) == ["Not counted: 1 repeat."]
  rest = css(".verdict h2, .reason, .checks, .ledger, .watch-list")
  expect tab.texts(rest) == tab_with(files_of(augers())).texts(rest)
}

test "a claim waits for a reading of another date, and a bad lot is then named" {
  tab = tab_with(files_of(read_at_each_claim(augers())))
  expect_7b_named(tab)
  tab.type("Records up to", "16")
  expect tab.texts(css(".verdict h2, .not-counted"))
    == ["No failures counted yet", "Not counted: 21 claims waiting for a reading."]
}

test "meters that are read at each claim don't make a bad run" {
  // One auger in ten fails throughout, and the last 300 haven't had this year's reading.
  machines = alike(1000).map(it => Auger {
    ..it,
    readings: read_each_august(100, 200)[..if it.number <= 700 { 2 } else { 1 }],
    claims: claim_if(it.number % 10 == 0),
  })

  tab = tab_with(files_of(read_at_each_claim(machines)))

  // Every stretch from one failure to another ties, and rounding favors the longest.
  expect tab.texts(css(".verdict h2, .not-counted"))
    == ["Too little excess to name a batch", "Not counted: 30 claims waiting for a reading."]
  expect tab.has_text(css(".reason"), "70 failures, where hours and crops would explain 69.1.")
  expect tab.texts(css(".ledger .total dd"))[..3] == ["70", "1,000 machines", "166,500 h"]
  expect tab.count(css(".watch-list")) == 0
}

test "a corrected claim is used once the mistyped one is withdrawn" {
  corrected = "K124,2022-08-09,Auger,180,"
  tab = tab_with(files_of(augers(), withdrawals: [], more_claims: [
    "K124,2022-08-02,Auger,1800,2022-08-09",
    corrected,
  ]))
  expect_7b_named(tab, run: "K040 to K124", failures: 22, expected: "8.0")
  expect tab.texts(css(".not-counted")) == ["Not counted: 1 withdrawn claim."]
  expect record_of(tab, "K124").auger
    == ["Failed at 180 h, Aug 2022", "Claim at 1,800 h withdrawn on 2022-08-09"]

  open_records(tab, files_of(augers(), withdrawals: [], more_claims: [
    "K124,2022-08-02,Auger,1800,",
    corrected,
  ]))
  expect_7b_named(tab)
  expect tab.texts(css(".not-counted"))
    == ["Not counted: 1 claim waiting for a reading, and 1 repeat."]
}

test "the verdict gives all three kinds, and withdrawing a repeat leaves the failure" {
  tab = tab_with(files_of(augers(), withdrawals: in_july(2), more_claims: [
    "K048,2022-08-20,Auger,190,",
    "K052,2022-08-20,Auger,190,2022-08-20",
    "K128,2022-08-25,Auger,230,",
  ]))
  expect_7b_named(tab, run: "K048 to K120", failures: 19, expected: "5.8")
  expect tab.texts(css(".not-counted"))
    == ["Not counted: 1 claim waiting for a reading, 1 repeat, and 3 withdrawn claims."]
  serials = downloaded(tab).map(line => line[0])
  expect serials.size == 24 and not serials.has("K052") and not serials.has("K128")
}

test "withdrawn claims don't make up the ten failures that name a batch" {
  tab = tab_with(files_of(augers(), withdrawals: in_july(11)))
  expect tab.texts(css(".verdict h2, .run-band"))
    == ["Acme’s lot 7B is the bad batch", "K084 to K120"]
  expect tab.texts(css(".ledger .claims")) == ["10", "0", "10"]

  open_records(tab, files_of(augers(), withdrawals: in_july(12)))
  expect tab.texts(css(".verdict h2")) == ["Too few failures to name a batch"]
  expect tab.count(css(".watch-list")) == 0

  open_records(tab, files_of(augers(), withdrawals: in_july(21)))
  expect tab.texts(css(".verdict h2, .not-counted"))
    == ["No failures so far", "Not counted: 21 withdrawn claims."]
  expect tab.texts(css(".ledger .total dd"))[..3] == ["0", "100 machines", "19,800 h"]
}

test "a withdrawal changes no earlier month, and the lot that was named then drops out" {
  tab = tab_with(files_of(augers(), withdrawals: List.filled(12, "2022-09-01")))
  expect tab.texts(css(".eyebrow, .verdict h2, .not-counted, .dropped")) == [
    "Auger, at the end of September 2022",
    "Too few failures to name a batch",
    "Not counted: 12 withdrawn claims.",
    "Lot 7B was last named at the end of August 2022. The evidence no longer singles it out.",
  ]

  tab.type("Records up to", "17")
  figures = css(".parts, .verdict, .lots, .watch-list")
  expect tab.texts(figures) == tab_with(files_of(augers())).texts(figures)
  expect record_of(tab, "K040").auger == ["Failed at 150 h, Aug 2022"]
}

// The line about a lot that has dropped out.

const belt_line =
  "Lot VE-03 was last named at the end of October 2025. The evidence no longer singles it out."

test "the verdict says when a lot has dropped out, and is otherwise that month's own" {
  tab = open_tab("/?fleet=21&part=belt&month={each(22, 28)}")
  expect tab.texts(css(".verdict .dropped")) == [belt_line]
  expect tab.texts(css(".verdict h2")) == ["A bad run, but no lot stands out"]
  expect tab.texts(css(".part[aria-pressed=true] .flag")) == ["Bad run"]
  expect tab.is_visible("1–10 of 150") and tab.count(css(".is-blamed, .watch-list .danger")) == 0
}

test "a lot that's named hasn't dropped out" {
  tab = open_tab("/?fleet=21&part=belt&month={each(21, 29)}")
  expect tab.texts(css(".verdict h2")) == ["Velmar’s lot VE-03 is the bad batch"]
  expect tab.count(css(".dropped")) == 0
}

test "the line gives the last month that named the lot" {
  expect open_tab("/?fleet=541&part=knife").texts(css(".dropped"))
    == ["Lot SU-03 was last named at the end of July 2026. The evidence no longer singles it out."]
}

test "a link, a replay and the slider give each month the same verdict" {
  set_time_limit(2m)
  tab = open_tab("/")
  var linked = Map<Int, List<Text>>()
  for month in 20..36 {
    tab.visit("/?fleet=21&part=belt&month={month}")
    linked[month] = tab.texts(css(".verdict"))
    expect tab.texts(css(".dropped")).join("") == if 22 <= month <= 28 { belt_line } else { "" }
  }

  tab.visit("/?fleet=21&part=belt&month=20")
  tab.click("Play")
  for month in 21..36 {
    wait(460ms)
    expect linked.get(month) == tab.texts(css(".verdict"))
  }

  expect tab.is_visible("Replay")
  for month in [20, 28, 21, 35, 22, 29] {
    tab.type("Records up to", "{month}")
    expect linked.get(month) == tab.texts(css(".verdict"))
  }
}

test "the line belongs to its own part and fleet" {
  tab = open_tab("/?fleet=21&part=belt&month=22")
  tab.click("Feeder chain")
  expect tab.count(css(".dropped")) == 0
  tab.click("Drive belt")
  expect tab.texts(css(".dropped")) == [belt_line]
  tab.click("Try another fleet")
  expect not tab.is_visible(belt_line)
  expect tab.texts(css(".verdict")) == open_tab(tab.address()).texts(css(".verdict"))
}

test "the line is there even if the run has gone too" {
  tab = open_tab("/?fleet=76&part=belt&month=30")
  expect tab.texts(css(".verdict h2")) == ["Too little excess to name a batch"]
  expect tab.texts(css(".dropped"))
    == ["Lot VE-03 was last named at the end of June 2026. The evidence no longer singles it out."]
}

test "a lot that's still failing drops out when a worse one is named" {
  tab = tab_with(files_of(alike(1000).map(it => match it.number {
    _ if it.number % 2 == 1 => it
    102..=140 => Auger { ..it, lot: acme_7b, claims: claim_if(true) }
    142..=160 => Auger {
      ..it,
      lot: acme_7b,
      claims: claim_if(it.number <= 150, date: "2022-09-10"),
    }
    702..=800 => Auger {
      ..it,
      lot: crux_9c,
      claims: claim_if(it.number <= 780, date: "2022-09-10"),
    }
    else => it
  })))

  expect tab.texts(css(".verdict h2, .reason, .dropped")) == [
    "Crux’s lot 9C is the bad batch",
    "Machines K0702 to K0780 have had 40 failures, where hours and crops would explain 4.0. Lot 9C accounts for 40 of them.",
    "Lot 7B was last named at the end of August 2022. The evidence no longer singles it out.",
  ]
  lots = downloaded(tab).map(line => line[2])
  expect lots.size == 49 and not lots.has("7B")

  tab.type("Records up to", "17")
  expect_7b_named(tab, run: "K0102 to K0140", failures: 20, expected: "0.6")
}

test "a lot that has dropped out can also be said to stand out" {
  tab = tab_with(files_of(two_bad_lots(claim_7b_on: "2022-09-10")))
  expect tab.texts(css(".verdict h2, .reason, .dropped")) == [
    "Acme’s lot 7B is the bad batch",
    "Machines K0401 to K0700 have had 55 failures, where hours and crops would explain 15.4. Lot 7B accounts for 40 of them.",
    "Lot 9C was last named at the end of August 2022. The evidence no longer singles it out.",
  ]
  expect tab.has_text(css(".lots hgroup p"), "Lot 9C also stands out.")

  tab.type("Records up to", "17")
  expect tab.texts(css(".verdict h2, .reason")) == [
    "Crux’s lot 9C is the bad batch",
    "Machines K0401 to K0681 have had 15 failures, where hours and crops would explain 4.1. Lot 9C accounts for 15 of them.",
  ]
}
