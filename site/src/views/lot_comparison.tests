import random
import test_tabs { BrowserTab, css, open_tab }
import ../records/reader { read_fleet }
import ../rules/blame { blame }
import ../rules/study { study_of }
import ../test_helpers/augers { Auger, acme_7b, alike, augers, claim_if, files_of, two_bad_lots }
import ../test_helpers/by_hand { Row, Stretch, in_chain_run }
import ../test_helpers/opening { tab_with }
import ../test_helpers/read_back { search_list }

with test_tabs

// Returns the lines that the table should have, in order of code, without the suppliers' names.
fn lines_for(rows: [Row], run: Stretch) -> List<List<Text>> {
  expected = by_hand.expected(rows)
  var codes = rows.filter(row => run.has(row)).map(row => row.lot).sorted()
  codes.dedup()
  codes.map(code => {
    inside = rows.filter(row => row.lot == code and run.has(row))
    outside = rows.filter(row => row.lot == code and not run.has(row))
    [
      code,
      "{inside.size}",
      by_hand.hours(inside).with_commas(),
      "{by_hand.failures(inside)}",
      inside.sum(row => expected[row.serial - 4001]).to_fixed(1),
      if outside.is_empty() {
        "Not fitted"
      } else {
        "{by_hand.failures(outside)} failed in {by_hand.hours(outside).with_commas()} h"
      },
    ]
  })
}

fn lines_shown(tab: BrowserTab) -> List<List<Text>> {
  var lines = List<List<Text>>()
  for i, code in tab.texts(css(".lot-name b")) {
    lines.push([code] + tab.texts(css(".lots tbody tr:nth-child({i + 1}) td"))[1..])
  }

  lines
}

// Returns the last step of a lot's curve, or none if too few of its machines have worked.
fn curve_end(lot: [Row]) -> Text? {
  var hour = 0, surviving = 1.0
  while lot.count(row => row.hours > hour) >= 5 {
    hour += 1
    failed = lot.count(row => row.has_failed and row.hours == hour)
    surviving *= 1.0 - F64(failed) / F64(lot.count(row => row.hours >= hour))
  }

  if hour == 0 { none } else { "H{hour}V-{(100.0 - surviving * 100.0).to_fixed(2)}" }
}

fn expect_compared(tab: BrowserTab, rows: [Row]) {
  run = by_hand.worst_stretch(rows)
  expect tab.has_text(css(".lots hgroup p"), "Machines H{run.first} to H{run.last} were")
  expect lines_shown(tab).sorted() == lines_for(rows, run)
  var curves = 0
  for code in tab.texts(css(".lot-name b")) {
    end = curve_end(rows.filter(row => row.lot == code and run.has(row))) else continue
    expect tab.attribute(css("path[data-lot={code}]"), "d")?.ends_with(end) == some(true)
    curves += 1
  }

  expect tab.count(css(".curve")) == curves
}

test "each lot's row has its own machines, and the rows add up to the run" {
  tab = open_tab("/")
  rows = by_hand.rows(:chain)
  expect tab.texts(css(".lot-name"))
    == ["TE-03 Teslow", "BR-03 Brandvold", "BR-04 Brandvold", "TE-02 Teslow"]
  expect lines_shown(tab).sorted() == lines_for(rows, by_hand.worst_stretch(rows))
  expect lines_shown(tab).filter_map(line => line[3].to_int()).sum() == 61
  expect tab.texts(css(".lot-name.is-blamed")) == ["TE-03 Teslow"]
}

test "a lot's curve ends at the share that's worked out an hour at a time" {
  tab = open_tab("/")
  for code in ["TE-03", "BR-03"] {
    lot = by_hand.rows(:chain).filter(row => row.lot == code and in_chain_run(row))
    path = tab.attribute(css("path[data-lot={code}]"), "d") else panic("the lot has a curve")
    expect path.ends_with(curve_end(lot) else panic("the lot has worked"))
  }

  expect tab.attribute(css(".curve.is-blamed"), "data-lot") == some("TE-03")
}

test "a fault of the line blames no lot, and without a run no lots are shown" {
  tab = open_tab("/?part=bearing")
  expect tab.count(css(".lot-name")) >= 2 and tab.count(css(".is-blamed")) == 0
  tab.click("Knife drive")
  expect tab.count(css(".lots")) == 0
}

test "the table and the curves follow the month, as lots enter and leave the run" {
  tab = open_tab("/")
  for month in [19, 20, 32] {
    tab.type("Records up to", "{month}")
    expect_compared(tab, by_hand.rows(:chain, month: month))
  }
}

test "in another fleet, a lot is marked only in the months when it's blamed" {
  tab = open_tab("/?fleet=36&part=injector")
  for (month, is_blamed) in [(21, true), (22, false), (30, true)] {
    tab.type("Records up to", "{month}")
    expect_compared(tab, by_hand.rows(:injector, month: month, fleet: 36))
    expect tab.texts(css(".lot-name.is-blamed b")).join(" ") == if is_blamed { "PE-02" } else { "" }
    expect tab.count(css(".curve.is-blamed")) == Int(is_blamed)
  }
}

test "neither the list's controls nor the charts' filters change the comparison" {
  tab = open_tab("/?part=pump")
  tab.click(css(".watch-list [role=switch]"))
  search_list(tab, "MA-04")
  tab.click(css(".by-crop button:last-child"))
  tab.type("Records up to", "32")
  expect_compared(tab, by_hand.rows(:pump, month: 32))
}

test "a lot with nine failures isn't called the likely cause" {
  tab = open_tab("/?fleet=4&part=pump&month=18")
  expect lines_shown(tab).map(line => line[3])[..2] == ["9", "2"]
  expect tab.texts(css(".verdict h2")) == ["A bad run, but no lot can be named"]
  expect not tab.has_text(css(".lots"), "likely cause")
}

test "a lot that its failing neighbors clear isn't called the likely cause, or no worse" {
  tab = open_tab("/?fleet=81&part=belt&month=30")
  expect lines_shown(tab)[1][..5] == ["DU-03", "31", "6,538", "14", "1.4"]
  expect not tab.has_text(css(".lots"), "likely cause")
  expect tab.has_text(css(".reason"), "The evidence doesn’t single out one lot")
}

test "in every month, the page speaks of a cause or a bad lot just when it names that lot" {
  set_time_limit(2m)
  var kinds = Set<Text>()
  for part in ["bearing", "chain"] {
    tab = open_tab("/?part={part}")
    for month in 0..36 {
      tab.type("Records up to", "{month}")
      named = tab.texts(css(".lot-name.is-blamed b")).first()
      kinds.add(if named is none { tab.texts(css(".verdict h2"))[0] } else { "named" })
      accusations = tab.texts(css("main h2, main p"))
        .filter(text => ["cause", "bad batch", "bad lot"].any(words => text.contains(words)))
      if named is some(code) {
        expect accusations.size == 2 and accusations.all(text => text.contains(code))
      } else {
        expect accusations == []
      }
    }
  }

  expect ["named", "A bad run, but no lot can be named", "A bad run, but no lot stands out"].all(
    kind => kinds.has(kind)
  )
}

test "the named lot isn't said to fail more than one that has wholly failed" {
  tab = tab_with(files_of(two_bad_lots()))
  expect tab.texts(css(".lots hgroup p")) == [
    "Machines K0401 to K0700 were built together. Lot 7B has far more than its share of the failures here, and is the likely cause. Lot 9C also stands out.",
  ]
  expect tab.texts(css(".verdict h2, .lot-name.is-blamed b"))
    == ["Acme’s lot 7B is the bad batch", "7B"]
  expect tab.is_visible("1–10 of 245")

  expect tab_with(files_of(augers())).texts(css(".lots hgroup p")) == [
    "Machines K040 to K120 were built together. Lot 7B has far more than its share of the failures here, and is the likely cause.",
  ]
}

test "every other lot that could be named is said to stand out, in order of code, and no more are" {
  set_time_limit(2m)

  // As text, these are in order. The run uses them in the opposite one, each on 30 machines.
  codes: List<Text> = ["10A", "7B", "9C", "b2"]
  var counts = Set<Int>()
  for seed in 0..12 {
    var rng = random.new(seed)
    chances = codes.map(_ => rng.float())
    texts = files_of(alike(1500).map(it => {
      if it.number is not 400..1000 or it.number % 5 != 0 { return it }
      i = 3 - it.number / 5 % 4
      Auger {
        ..it,
        lot: Lot { ..acme_7b, code: codes[i] },
        claims: claim_if(rng.chance(chances[i])),
      }
    }))

    study = study_of(read_fleet(texts), 0, 17)
    (some(batch), some(named)) = (study.batch, study.blamed_lot()) else continue
    others = codes.filter(
      code => code != named.code
        and batch.lots.any(
          it => it.lot.code == code and blame([it], study.finding.inside) is :lot(_)
        )
    )
    counts.add(others.size)
    expect tab_with(texts).texts(css(".lots hgroup p"))[0].cut_text("likely cause.").1
      == some(others.map(code => " Lot {code} also stands out.").join(""))
  }

  expect [0, 1, 2].all(count => counts.has(count))
}

// Returns the color and the dashes of a line.
fn look(tab: BrowserTab, selector: Str) -> (Text?, Text?) {
  classes = (tab.attribute(css(selector), "class") else panic("a line has a class")).words().list()
  color = classes.last_where(class => class.starts_with("color-") or class == "is-blamed")
  (color.map(class => "{class}"), tab.attribute(css(selector), "stroke-dasharray"))
}

test "the sixth lot's curve doesn't look like the first's" {
  tab = open_tab("/?fleet=4&part=pump&month=18")
  expect tab.texts(css(".lots .key"))[..6] == ["MA-01", "OS-01", "MA-02", "OS-02", "MA-03", "OS-03"]
  expect look(tab, "path[data-lot=OS-03]") != look(tab, "path[data-lot=MA-01]")
}

test "no two curves look alike, and each looks like its key" {
  // No run in fleets 1 to 9,999 has more than these twelve lots.
  tab = open_tab("/?fleet=131&part=pump&month=33")
  expect tab.count(css(".lot-name")) == 12
  for month in reverse 18..=33 {
    tab.type("Records up to", "{month}")
    codes = tab.texts(css(".lots .key"))
    looks = codes.map(code => look(tab, "path[data-lot={code}]"))
    expect Set.of(looks).size == tab.count(css(".curve"))
    expect List.filled_by(codes.size, i => look(tab, ".lots .key:nth-child({i + 1}) path")) == looks
  }
}

test "on a laptop, the table's last column isn't cut off" {
  tab = open_tab("/")
  tab.resize(1366, 768)
  expect not tab.overflows_horizontally(css(".lots div:has(> table)"))
}
