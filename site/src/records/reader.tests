import ../rules/study { study_of }
import ../test_helpers/augers { augers, files_of }
import ./sheets { Sheet }

fn reasons(texts: Texts) -> List<Text> {
  _ = read_fleet(texts) catch refusal { return refusal.problems.map(it => it.text()) }
  []
}

test "the augers make a fleet, from the first build to the latest date" {
  fleet = read_fleet(files_of(augers()))
  expect fleet.calendar.name(0) == "March 2021" and fleet.calendar.last_month == 17
  expect fleet.machines[0].label == "K002"
    and "{fleet.machines[0].built_on(fleet.calendar)}" == "2021-03-15"
  expect [4, 5, 16, 17].map(month => fleet.machines[0].meter[month]) == [0, 100, 100, 200]
  expect [4, 5, 17].map(month => fleet.unread_count(month)) == [100, 1, 1]
  expect study_of(fleet, 0, 17).blamed_lot()?.code == some("7B")
}

test "the latest date may be in any file" {
  texts = each(
    files_of(augers(), more_builds: ["K1,2022-10-01,Rye,Auger,Bolt,A1"]),
    files_of(augers(), more_readings: ["K002,2022-10-01,200"]),
    files_of(augers(), more_claims: ["K002,2022-10-01,Auger,1"]),
  )
  expect read_fleet(texts).calendar.last_month == 19
}

test "machines go by their serials' numbers, and not by their spelling" {
  more: List<Text> = ["K1000,2021-03-01,Rye,Auger,Bolt,A1", "K9,2021-04-01,Rye,Auger,Bolt,A1"]
  labels = read_fleet(files_of(augers(), more_builds: more)).machines.map(it => it.label)
  expect labels[3..6] == ["K008", "K9", "K010"] and labels[101] == "K1000"
}

test "a reading or a claim has to be for a known machine and part, from its build on" {
  texts = files_of(
    augers(),
    more_readings: ["K2,2022-09-01,300", "K002,2021-03-14,500", "K002,2021-03-15,0"],
    more_claims: ["K002,2022-07-20,Belt,5", "K002,2021-03-14,Auger,5", "K002,2021-03-15,Auger,0"],
  )
  expect reasons(texts) == [
    "Readings, line 200: The machine “K2” is unknown, since it isn’t in the builds.",
    "Readings, line 201: This is dated 2021-03-14, before K002 was built on 2021-03-15.",
    "Claims, line 23: The part “Belt” is unknown, since it isn’t in the builds.",
    "Claims, line 24: This is dated 2021-03-14, before K002 was built on 2021-03-15.",
    "Claims, line 25: A claim can’t be at no hours.",
  ]
}

test "a meter can't be below any reading of an earlier date, though one day's may differ" {
  expect reasons(files_of(augers(), more_readings: ["K002,2022-08-31,150", "K002,2022-09-01,200"]))
    == []
  expect reasons(files_of(augers(), more_readings: ["K002,2022-09-02,190", "K002,2022-09-01,180"]))
    == [
      "Readings, line 200: The meter runs backward: K002 shows 190 h, after 200 h on 2022-08-31 (line 3).",
      "Readings, line 201: The meter runs backward: K002 shows 180 h, after 200 h on 2022-08-31 (line 3).",
    ]
  expect reasons(files_of(augers(), more_readings: ["K002,2022-08-30,201"])) == [
    "Readings, line 3: The meter runs backward: K002 shows 200 h, after 201 h on 2022-08-30 (line 200).",
  ]
}

test "a reading on a claim's date is checked like any other" {
  rows: List<Text> = ["K040,2022-07-20,99", "K044,2022-07-20,201", "K048,2022-07-20,x"]
  expect reasons(files_of(augers(), more_readings: rows)) == [
    "Readings, line 45: The meter runs backward: K044 shows 200 h, after 201 h on 2022-07-20 (line 201).",
    "Readings, line 200: The meter runs backward: K040 shows 99 h, after 100 h on 2021-08-31 (line 40).",
    "Readings, line 202: “x” isn’t a whole number of hours up to 99,999, in digits alone.",
  ]
}

test "60 months are allowed, and no more" {
  expect reasons(files_of(augers(), more_readings: ["K002,2026-02-28,200"])) == []
  expect reasons(files_of(augers(), more_readings: ["K002,2026-03-01,200"])) == [
    "Readings, line 200: The records cover 61 months, from the build on 2021-03-15 (line 2 of the builds) to 2026-03-01, and the limit is 60 months.",
  ]
  expect reasons(files_of(augers(), more_claims: ["K002,9999-12-31,Auger,1"])).size == 1
}

test "an empty column for withdrawals gives the same fleet as none" {
  expect read_fleet(files_of(augers(), withdrawals: [])) == read_fleet(files_of(augers()))
}

test "a withdrawal has to be a date, on the day of its claim or later" {
  dates: List<Text> = ["2022-07-19", "yes", "2022-07-20", "2022-02-30", "2019-01-01"]
  expect reasons(files_of(augers(), withdrawals: dates)) == [
    "Claims, line 2: This is withdrawn on 2022-07-19, before it was claimed on 2022-07-20.",
    "Claims, line 3: “yes” isn’t a date like 2025-10-31.",
    "Claims, line 5: “2022-02-30” isn’t a date like 2025-10-31.",
    "Claims, line 6: This is withdrawn on 2019-01-01, before it was claimed on 2022-07-20.",
  ]
}

test "a withdrawn row is checked like any other" {
  rows = [
    "K003,2022-07-20,Auger,5",
    "K002,2022-07-20,Belt,5",
    "K002,2021-03-14,Auger,5",
    "K002,2022-07-20,Auger,0",
    "K002,2022-07-20,Auger,100000",
    "K002,,Auger,5",
  ]
  found =
    reasons(files_of(augers(), withdrawals: [], more_claims: rows.map(row => "{row},2022-07-28")))
  expect found.size == 6
    and found == reasons(files_of(augers(), more_claims: rows.map(row => "{row}")))
}

test "a withdrawal's date counts toward the months and their limit" {
  // The claim that's withdrawn last isn't the last to be made.
  later: List<Text> = ["K040,2022-09-01,Auger,190,"]
  at_limit = files_of(augers(), withdrawals: ["2026-02-28"], more_claims: later)
  expect read_fleet(at_limit).calendar.last_month == 59
  expect reasons(files_of(augers(), withdrawals: ["2026-03-01"], more_claims: later)) == [
    "Claims, line 2: The records cover 61 months, from the build on 2021-03-15 (line 2 of the builds) to 2026-03-01, and the limit is 60 months.",
  ]
}

test "builds that can't be read don't make every reading and claim a problem" {
  builds = each("serial,built,crop,part,supplier", "serial,built,crop,part,supplier,lot")
  expect reasons(Texts { ..files_of(augers()), builds }).size == 1
}

test "readings and claims may have no rows" {
  fleet = read_fleet(Texts {
    ..files_of(augers()),
    readings: "serial,date,hours",
    claims: "serial,date,part,hours",
  })

  expect fleet.calendar.last_month == 0 and fleet.unread_count(0) == 100
}

type Cell = Int where 0 <= it <= 9
data Slip { sheet: Sheet, line: u8, column: Cell, value: Cell }

const slips = [
  "", "K002", "K2", "0", "99999", "0000-01-01", "9999-12-31", "2021-03-15", "Auger", "\"",
]

test "whatever is in the wrong cell, the files are opened or refused" (
  made: List<Slip>,
  has_withdrawals: Bool,
) {
  texts = files_of(
    augers(),
    withdrawals: if has_withdrawals { List.filled(10, "2022-08-09") } else { none },
  )
  [builds, readings, claims] = Sheet.all.map(sheet => {
    text = [texts.builds, texts.readings, texts.claims][Int(sheet)]
    var rows = text.lines().map(line => line.split(',').list().map(cell => "{cell}"))
    for slip in made[..min(made.size, 3)] {
      if slip.sheet != sheet { continue }
      edit row = rows[Int(slip.line) % rows.size]
      row[slip.column % row.size] = slips[slip.value]
    }

    rows.map(row => row.join(",")).join("\n")
  }) else panic("there are three files")

  fleet = read_fleet(Texts { builds, readings, claims }) catch refusal {
    expect not refusal.problems.is_empty()
    return
  }

  expect fleet.machines.size == 100
  expect fleet.machines.sum(it => it.fittings[0].claims.size) == 21
}
