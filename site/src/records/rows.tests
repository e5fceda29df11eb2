fn reasons(text: Str) -> List<Text> { read_readings(text).problems.map(it => it.text()) }

fn values(text: Str) -> List<Text> {
  expect reasons(text) == []
  read_readings(text).rows
    .filter_map(row => "{row.line} {try row.serial} {try row.date} {try row.hours}")
}

test "columns come in any order, and others are ignored" {
  expect values("note,hours,date,note,serial\n\"a, \"\"b\"\"\",7,2025-10-31,5\" pipe,K02\n")
    == ["2 K02 2025-10-31 7"]
}

test "a file is read as any spreadsheet saves it" {
  plain = "Serial, Date ,HOURS,\nK1,2025-10-31, 0,\n,,,\n\n K2 ,2024-02-29,99999"
  saved = plain.replace(",", each(",", ";", "\t")).replace("\n", each("\n", "\r\n", "\r"))
  expect values(each("", "\u{feff}") + saved) == ["2 K1 2025-10-31 0", "5 K2 2024-02-29 99999"]
}

test "a line is counted as an editor counts it, after a value that has a line break" {
  expect reasons("serial,date,hours,note\nK1,2025-10-31,1,\"a\nb\"\nK1,,2,")
    == ["Readings, line 4: The value for “date” is empty."]
}

test "a missing or doubled column is reported, and its rows aren't" {
  expect reasons("serial,day,hours\nK1,x,y") == ["Readings, line 1: The column “date” is missing."]
  expect reasons("serial,date,hours,Hours\nK1,x,y,z")
    == ["Readings, line 1: Two columns are called “hours”."]
  expect reasons("").size == 3 and not read_readings("").is_whole
}

test "hours are whole numbers up to 99,999" {
  cell = each("100000", "-1", "+1", "1.5", "1e3", "1,200", "12 h", "99999999999999999999")
  expect reasons("serial,date,hours\nK1,2025-10-31,\"{cell}\"")
    == ["Readings, line 2: “{cell}” isn’t a whole number of hours up to 99,999, in digits alone."]
}

test "a date has to be a real one, with the year first" {
  cell = each("2025-02-29", "31/10/2025", "2025-1-5", "2025-10-31 12:00", "45961")
  expect reasons("serial,date,hours\nK1,{cell},1")
    == ["Readings, line 2: “{cell}” isn’t a date like 2025-10-31."]
}

test "a row that's too long, too short or not CSV is reported" {
  expect reasons("serial,date,hours\nK1,2025-10-31,1,200\nK1,2025-10-31\nK1,\"2025,3\n") == [
    "Readings, line 2: This row has more values than the header.",
    "Readings, line 3: The value for “hours” is empty.",
    "Readings, line 4: This isn’t valid CSV, since a quote isn't closed. The rest wasn’t read.",
  ]
}

table sound_row(sheet: Sheet) -> Str {
  :builds   => "K12,2025-10-31,Rye,Fan,Acme,7B"
  :readings => "K12,2025-10-31,1200"
  :claims   => "K12,2025-10-31,Fan,1200"
}

fn lines_with_problems(sheet: Sheet, text: Str) -> Set<Int> {
  problems = match sheet {
    :builds => read_builds(text).problems
    :readings => read_readings(text).problems
    :claims => read_claims(text).problems
  }

  Set.of(problems.map(it => it.line))
}

test "a stray separator anywhere in a row is refused, whatever its last columns hold" {
  (sheet, separator) = (each(Sheet.all), each(",", ";", "\t"))
  (more_columns, note) = (each(0..3), each("", " ", "\"\"", "oiled"))
  header = sheet.header() + ",notes".repeat(more_columns)
  (values, notes) = (sound_row(sheet), ",{note}".repeat(more_columns))
  for at in 0..=values.size {
    split = "{values[..at]},{values[at..]}"
    text = "{header}\n{values}{notes}\n{",".repeat(9)}\n{split}{notes}\n{values}\n"
    expect lines_with_problems(sheet, text.replace(",", separator)) == Set.of([4])
  }
}

test "a serial is a number after letters, if it has any" {
  expect parse_serial("KÅ002") == some(Serial { label: "KÅ002", letters: "KÅ", number: 2 })
  expect parse_serial("0")?.number == some(0)
  expect parse_serial(each("K", "K-2", "K 2", "K2B", "2K", "K2.5", "K99999999999999999999")) is none
}

test "a claim's withdrawal may be anywhere in its row, empty or left out" {
  read = read_claims(
    "serial, Withdrawn ,date,part,hours\nK1, 2025-11-02 ,2025-10-31,Fan,7\nK2, ,2025-10-31,Fan,7"
  )
  expect read.problems == [] and read.rows.map(row => row.withdrawn?.day) == [2, none]

  short = read_claims("serial,date,part,hours{each("", ",withdrawn")}\nK1,2025-10-31,Fan,7")
  expect short.problems == [] and short.rows[0].withdrawn is none
}

test "the column for withdrawals can't be doubled, and means nothing in another file" {
  expect read_claims("serial,date,part,hours,withdrawn,withdrawn").problems.map(it => it.text())
    == ["Claims, line 1: Two columns are called “withdrawn”."]
  expect reasons("serial,date,hours,withdrawn,withdrawn\nK1,2025-10-31,7,yes,no") == []
}
