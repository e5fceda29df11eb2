// Checks the readings and the claims against the builds, and against each other.
import time
import ../rules/machine { Hours }
import ../rules/months { Calendar, Month, max_months }
import ./builds { Builds }
import ./problems { Problem, Refusal, quoted }
import ./rows { ClaimRow, ReadingRow, Rows }
import ./sheets { Sheet }

// These are rows in which every value could be read.
pub data FiledReading { line: Int, date: time.Date, hours: Hours }
pub data FiledClaim { line: Int, date: time.Date, hours: Hours, withdrawn: time.Date? }

// Readings are kept by serial, and claims by serial and part.
pub type Readings = Map<Text, List<FiledReading>>
pub type Claims = Map<(Text, Text), List<FiledClaim>>

// Records in which no problem was found. Only this module can make them.
pub type SoundRecords {
  pub readonly builds: Builds,
  pub readonly readings: Readings,
  pub readonly claims: Claims,
  pub readonly calendar: Calendar,
}

pub fn cross_check(
  take builds: Builds,
  read: Rows<ReadingRow>,
  claimed: Rows<ClaimRow>,
) -> SoundRecords fails Refusal {
  var checker = Checker { problems: builds.problems + read.problems + claimed.problems, builds }
  for row in read.rows { checker.add_reading(row) }
  for row in claimed.rows { checker.add_claim(row) }
  checker.check_meters()
  calendar = checker.check_months()
  if not checker.problems.is_empty() {
    fail Refusal { problems: checker.problems.sorted_by(it => (Int(it.sheet), it.line)) }
  }

  SoundRecords {
    builds: take checker.builds,
    readings: take checker.readings,
    claims: take checker.claims,
    calendar: calendar else panic("sound records have a machine, and few enough months"),
  }
}

type Checker {
  builds: Builds,
  readings: Readings = Map(),
  claims: Claims = Map(),
  problems: List<Problem>,
}

fn Checker.report(edit self, sheet: Sheet, line: Int, take reason: Text) {
  @problems.push(Problem { sheet, line, reason })
}

// Returns false if the row can't be about one of the machines, and so isn't worth checking further.
fn Checker.check_machine(
  edit self,
  sheet: Sheet,
  line: Int,
  serial: Str,
  date: time.Date?,
) -> Bool {
  // With incomplete builds, a machine that isn't in them gets the benefit of the doubt. Otherwise
  // one fault in that file would make a problem of every row in the others.
  if @builds.is_complete and not @builds.machines.has(serial) {
    @report(sheet, line, "The machine {quoted(serial)} is unknown, since it isn’t in the builds.")
    return false
  }

  if date is some(dated)
      and @builds.machines.get(serial)?.built?.value is some(built)
      and dated < built {
    @report(sheet, line, "This is dated {dated}, before {serial} was built on {built}.")
    return false
  }

  true
}

fn Checker.add_reading(edit self, row: ReadingRow) {
  serial = row.serial else return
  if not @check_machine(:readings, row.line, serial, row.date) { return }
  (some(date), some(hours)) = (row.date, row.hours) else return
  @readings.get_or_insert(serial, []).push(FiledReading { line: row.line, date, hours })
}

fn Checker.add_claim(edit self, row: ClaimRow) {
  if @builds.is_complete and row.part is some(part) and not @builds.parts.has(part) {
    @report(:claims, row.line, "The part {quoted(part)} is unknown, since it isn’t in the builds.")
  }

  if row.hours == some(0) { @report(:claims, row.line, "A claim can’t be at no hours.") }
  if row.withdrawn is some(withdrawn) and row.date is some(date) and withdrawn < date {
    @report(:claims, row.line, "This is withdrawn on {withdrawn}, before it was claimed on {date}.")
  }

  serial = row.serial else return
  if not @check_machine(:claims, row.line, serial, row.date) { return }
  (some(date), some(part), some(hours)) = (row.date, row.part, row.hours) else return
  @claims.get_or_insert((serial, part), [])
    .push(FiledClaim { line: row.line, date, hours, withdrawn: row.withdrawn })
}

fn Checker.check_meters(edit self) {
  for serial, edit readings in @readings {
    // One day's readings may differ. With its lowest first, any higher one so far is from before.
    readings.sort_by(it => (it.date, it.hours))
    var highest = readings[0]
    for reading in readings {
      if reading.hours > highest.hours { highest = reading }
      if reading.hours == highest.hours { continue }
      reason = "The meter runs backward: {serial} shows {reading.hours.with_commas()} h, after {highest.hours.with_commas()} h on {highest.date} (line {highest.line})."
      @problems.push(Problem { sheet: :readings, line: reading.line, reason })
    }
  }
}

// A date, and where it's written.
data Mention { sheet: Sheet, line: Int, date: time.Date }

fn FiledClaim.last_date(self) -> time.Date {
  if @withdrawn is some(date) and date > @date { date } else { @date }
}

// The months run from the first build to the latest date in any file. Returns none if there's no
// build date, or if the months are too many.
fn Checker.check_months(edit self) -> Calendar? {
  var dates = List<Mention>()
  for _, build in @builds.machines {
    if build.built is some(it) {
      dates.push(Mention { sheet: :builds, line: it.line, date: it.value })
    }
  }

  first = copy try dates.min_by(it => it.date)
  for _, readings in @readings {
    last = readings.max_by(it => it.date) else continue
    dates.push(Mention { sheet: :readings, line: last.line, date: last.date })
  }

  for _, claims in @claims {
    last = claims.max_by(it => it.last_date()) else continue
    dates.push(Mention { sheet: :claims, line: last.line, date: last.last_date() })
  }

  latest = try dates.max_by(it => it.date)
  start = first.date.year_month()
  months = start.months_until(latest.date.year_month())
  if Month.of(months) is some(last_month) { return Calendar { start, last_month } }
  @report(
    latest.sheet,
    latest.line,
    "The records cover {(months + 1).with_commas()} months, from the build on {first.date} (line {first.line} of the builds) to {latest.date}, and the limit is {max_months} months.",
  )
  none
}
