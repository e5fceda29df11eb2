// Reads each file's rows by themselves. A value that can't be read is reported, and is then none,
// so that the rest of its row can still be checked.
import csv
import time
import unicode
import ../rules/machine { Hours }
import ./problems { Problem, quoted }
import ./sheets { Column, Sheet }

pub const max_hours = 99_999

pub data Serial { label: Text, letters: Text, number: Int }

pub data BuildRow {
  line: Int,
  serial: Serial?,
  built: time.Date?,
  crop: Text?,
  part: Text?,
  supplier: Text?,
  lot: Text?,
}

pub data ReadingRow { line: Int, serial: Text?, date: time.Date?, hours: Hours? }

pub data ClaimRow {
  line: Int,
  serial: Text?,
  date: time.Date?,
  part: Text?,
  hours: Hours?,
  withdrawn: time.Date?,
}

// `is_whole` is false if some rows couldn't be read at all.
pub data Rows<T> { rows: List<T>, problems: List<Problem>, is_whole: Bool }

pub fn read_builds(text: Str) -> Rows<BuildRow> {
  read_rows(:builds, text, (edit cells) => BuildRow {
    line: cells.reader.line,
    serial: cells.serial(:serial),
    built: cells.date(:built),
    crop: cells.text(:crop),
    part: cells.text(:part),
    supplier: cells.text(:supplier),
    lot: cells.text(:lot),
  })
}

pub fn read_readings(text: Str) -> Rows<ReadingRow> {
  read_rows(:readings, text, (edit cells) => ReadingRow {
    line: cells.reader.line,
    serial: cells.text(:serial),
    date: cells.date(:date),
    hours: cells.hours(:hours),
  })
}

pub fn read_claims(text: Str) -> Rows<ClaimRow> {
  read_rows(:claims, text, (edit cells) => ClaimRow {
    line: cells.reader.line,
    serial: cells.text(:serial),
    date: cells.date(:date),
    part: cells.text(:part),
    hours: cells.hours(:hours),
    withdrawn: cells.date(:withdrawn),
  })
}

// The row that's being read. `positions` says where this file has each of `Column.all`, if it does.
type Cells {
  sheet: Sheet,
  reader: csv.Reader,
  positions: List<Int?> = Column.all.map(_ => none),
  width: Int? = none,
  is_whole: Bool = true,
  problems: List<Problem> = [],
}

fn read_rows<T: Owned>(sheet: Sheet, text: Str, read_row: fn(edit Cells) -> T) -> Rows<T> {
  separator = csv.guess_separator(text)
  leniency = csv.Leniency { quotes: :allow_bare, trim_around_quotes: true }
  strict = csv.repair(text, separator, leniency)
  var cells = Cells { sheet, reader: csv.reader(strict, separator) }, rows = List<T>()
  if cells.read_header() {
    while cells.next() { rows.push(read_row(edit cells)) }
  }

  Rows { rows, problems: cells.problems, is_whole: cells.is_whole }
}

fn Cells.report(edit self, take reason: Text) {
  @problems.push(Problem { sheet: @sheet, line: @reader.line, reason })
}

// Returns false if a column is missing, or it isn't clear which is meant.
fn Cells.read_header(edit self) -> Bool {
  has_header = @next()
  if not @is_whole { return false }
  names = if has_header { @reader.row.map(name => unicode.trim(name).lower_ascii()) } else { [] }
  @width = names.size
  for column in @sheet.columns {
    @positions[Int(column)] = names.find(column.name)
    found = names.count(name => name == column.name)
    if found == 0 and not column.is_optional { @report("The column “{column.name}” is missing.") }
    if found > 1 { @report("Two columns are called “{column.name}”.") }
  }

  @is_whole = @problems.is_empty()
  @is_whole
}

// Moves to the next row that has something in it. A spreadsheet saves an empty one as commas.
fn Cells.next(edit self) -> Bool {
  loop {
    has_row = @reader.next() catch error {
      reason = "This isn’t valid CSV, since {error.kind.message()}. The rest wasn’t read."
      @problems.push(Problem { sheet: @sheet, line: error.line, reason })
      @is_whole = false
      return false
    }

    if not has_row { return false }
    if @reader.row.all(cell => unicode.trim(cell).is_empty()) { continue }

    // Hours written as 1,200 would otherwise be read as 1, even if the value pushed out is empty.
    if @width is some(width) and @reader.row.size > width {
      @report("This row has more values than the header.")
    }

    return true
  }
}

fn Cells.text(edit self, column: Column) -> Text? {
  cell = unicode.trim(@reader.row.get(try @positions[Int(column)]) else "")
  if not cell.is_empty() { return cell }
  if not column.is_optional { @report("The value for “{column.name}” is empty.") }
  none
}

fn Cells.date(edit self, column: Column) -> time.Date? {
  cell = try @text(column)
  date = time.Date.parse(cell)
  if date is none { @report("{quoted(cell)} isn’t a date like 2025-10-31.") }
  date
}

fn Cells.hours(edit self, column: Column) -> Hours? {
  cell = try @text(column)
  if cell.bytes.parse_digits(10) is some(hours) and hours <= max_hours { return hours }
  @report(
    "{quoted(cell)} isn’t a whole number of hours up to {max_hours.with_commas()}, in digits alone."
  )
  none
}

fn Cells.serial(edit self, column: Column) -> Serial? {
  cell = try @text(column)
  serial = parse_serial(cell)
  if serial is none {
    @report("{quoted(cell)} isn’t a serial like K002, with a number after letters.")
  }

  serial
}

fn parse_serial(label: Str) -> Serial? {
  var letters = ""
  for letter in label.chars {
    if not unicode.is_letter(letter) { break }
    letters.push_char(letter)
  }

  number = try label.bytes[letters.size..].parse_digits(10)
  Serial { label, letters, number }
}
